// These tests run the real main on a simulated machine.
import random
import server/scenarios { CommandResult, read_file_bytes, run_command, start_command, write_file }
import ./model { Settings }
import ./plain_processor
import ./plain_run
import ./workloads { pick }

fn with_tool(scene: fn()) { scenarios.run(main, autostart: false, scene) }

fn refusal(exit_code: u8, message: Str) -> CommandResult {
  CommandResult { exit_code, stderr: "fetchahead: {message}\n" }
}

// One routine, f, which is `set r1, 7` and then `halt`.
const tiny_program = concat([
  "FTCH",
  [1, 0, 0, 0, 'f', 2, 0, 0, 0],
  [1, 1, 0, 0, 7, 0, 0, 0],
  [0, 0, 0, 0, 0, 0, 0, 0],
])

test "list prints a byte program" with scenarios {
  with_tool(() => {
    write_file("tiny", tiny_program)
    expect run_command("list tiny").stdout == """
      f:
        set r1, 7                       ; 0, f+0
        halt                            ; 1, f+1

      """
  })
}

test "assemble saves a byte program, and a .asm file can stand for one" with scenarios {
  with_tool(() => {
    write_file("tiny.asm", "f: set r1, 7\nhalt\n")
    expect run_command("assemble tiny.asm -o tiny") == CommandResult {}
    expect read_file_bytes("tiny") == tiny_program
    expect run_command("list tiny.asm") == run_command("list tiny")
  })
}

test "assemble refuses a mistake, and won't overwrite its source" with scenarios {
  with_tool(() => {
    write_file("bad.asm", "f:\njump g\n")
    expect run_command("assemble bad.asm -o bad") == refusal(2, "bad.asm:2: 'g' isn't defined")
    expect read_file_bytes("bad") is none

    write_file("a.asm", "f: halt\n")
    expect run_command("assemble a.asm -o ./a.asm")
      == refusal(2, "--out would overwrite the source")
  })
}

test "a missing or damaged program is refused" with scenarios {
  with_tool(() => {
    write_file("cut", tiny_program[..20])
    expect run_command("list cut") == refusal(2, "cut: it ends in the middle of a routine")
    expect run_command("list absent") == refusal(2, "absent: no such file or folder")
  })
}

test "lost output is reported" with scenarios {
  with_tool(() => {
    write_file("tiny", tiny_program)
    process = start_command("list tiny")
    process.close_output()
    expect process.wait_for_exit(1m) == 3
  })
}

const echo_source = """
  main:
    set r2, -1
  .next:
    load r1, [input]
    beq r1, r2, .done
    store r1, [output]
    jump .next
  .done:
    halt
  """

// What a successful run printed before its report.
fn output_of(ended: CommandResult) -> Text {
  expect ended.exit_code == 0 and ended.stderr == ""
  ended.stdout.cut_text("Cycles in each routine").0
}

test "a program reads a file, standard input or nothing" with scenarios {
  with_tool(() => {
    write_file("echo.asm", echo_source)
    write_file("in", "file\n")
    expect output_of(run_command("run echo.asm --input in")) == "file\n\n"
    expect output_of(run_command("run echo.asm --input -", input: "pipe")) == "pipe\n\n"
    expect output_of(run_command("run echo.asm", input: "pipe\n")) == ""
  })
}

test "a program that doesn't halt exits with 1, and says where it was" with scenarios {
  with_tool(() => {
    (source, message) = each(
      ("f: set r1, 1\ndiv r1, r1, 0", "fault at f+1: division by zero"),
      ("f: jump 9", "fault at instruction 9: it's past the end of the program"),
      ("", "fault at instruction 0: it's past the end of the program"),
      ("f: jump f", "stopped at f+0 by --max-steps"),
    )
    write_file("a.asm", source)
    ended = run_command("run a.asm --max-steps 20000")
    expect ended.exit_code == 1 and ended.stderr == "fetchahead: {message}\n"
    expect ended.stdout.contains("Guesses made by each load")
  })
}

// Reads six lines in a row, and writes one line that's far away after each.
const stream_source = """
  main:
    set r2, 384
    call stream
    halt
  stream:
  .next:
    load r3, [r1]
    store r3, [0x8000]
    add r1, r1, 64
    blt r1, r2, .next
    ret
  """

test "the report, worked by hand" with scenarios {
  // Lines 0 to 2 miss. Lines 3 to 5 are each guessed one load ahead, and stall for 6, 90 and 6.
  with_tool(() => {
    write_file("a.asm", stream_source)
    expect run_command("run a.asm --reach 1").stdout == """
      Cycles in each routine
      routine  instructions  no guesses  - saved  + crowding  + bus  = cycles  change
      main                3           3        0           0      0         3      0%
      stream             25         725      198           0      0       527  -27.3%
      (all)              28         728      198           0      0       530  -27.2%

      Guesses made by each load
      load      issued  timely  late  unused  harmful  dropped  reach  back-offs  pattern
      stream+0       4       0     3       1        0        0      1          0  +64

      Misses, and cycles saved or lost, at each load and store
      access    instruction         runs  misses  no guesses  saved  crowding  bus
      stream+0  load r3, [r1]          6       6           6    198         0    0
      stream+1  store r3, [0x8000]     6       1           1      0         0    0

      """
  })
}

test "a trace lists a stretch of events" with scenarios {
  with_tool(() => {
    write_file("a.asm", stream_source)
    ended = run_command("run a.asm --reach 1 --trace 8 --trace-from 310")
    expect ended.stdout.cut_text("Events\n").1 == """
      cycle  line      access    event
        310  0x000080  stream+0  miss
        310  0x0000c0  stream+0  guess waits for the bus
        310  0x000080            real request starts
        320  0x0000c0  stream+0  guess is issued
        410  0x000080            line arrives
        414  0x0000c0  stream+0  miss
        414  0x0000c0  stream+0  guess is late
        414  0x000100  stream+0  guess waits for the bus

      """
  })
}

test "hardware that makes no sense is refused" with scenarios {
  with_tool(() => {
    write_file("a.asm", stream_source)
    (options, message) = each(
      ("--sets 48", "has to be a power of two"),
      ("--ways 0", "--ways"),
      ("--latency 5", "--interval can't be longer than --latency"),
      ("--sets 262144 --ways 2", "the cache can't be larger than RAM"),
    )
    ended = run_command("run a.asm {options}")
    expect ended.exit_code == 2 and ended.stdout == "" and ended.stderr.contains(message)
  })
}

// Either adds the option to the command with one of the choices, or leaves it at README's default.
fn option(
  edit rng: random.Rng,
  edit command: Text,
  name: Str,
  default: Int,
  choices: [Int],
) -> Int {
  if rng.below(5) == 0 { return default }
  value = pick(edit rng, choices)
  command.add(" {name} {value}")
  value
}

fn random_options(edit rng: random.Rng, edit command: Text) -> plain_run.Options {
  interval = option(edit rng, edit command, "--interval", default: 10, [1, 3, 7, 25])
  settings = Settings {
    sets: option(edit rng, edit command, "--sets", default: 64, [1, 2, 4, 8]),
    ways: option(edit rng, edit command, "--ways", default: 4, [1, 2, 3]),
    latency: option(edit rng, edit command, "--latency", default: 100, [interval, interval + 20]),
    interval,
    queue_size: option(edit rng, edit command, "--queue", default: 16, [0, 1, 4, 30]),
    max_reach: option(edit rng, edit command, "--reach", default: 16, [0, 1, 3, 8, 40]),
    is_fixed: rng.below(4) == 0,
  }

  if settings.is_fixed { command.add(" --fixed") }
  max_steps: Int? = if rng.below(4) == 0 { 1 + rng.below(1500) } else { none }
  if max_steps is some(steps) { command.add(" --max-steps {steps}") }
  trace = option(edit rng, edit command, "--trace", default: 0, [1, 50, 400])
  trace_from = option(edit rng, edit command, "--trace-from", default: 0, [1, 500, 3000])
  plain_run.Options { settings, max_steps, trace, trace_from }
}

// Columns are at least two spaces apart.
fn cells_of(line: Str) -> List<Text> {
  line.split_text("  ").filter(cell => not cell.is_empty()).map(cell => "{cell.trim()}")
}

// Runs a random program with random options, and returns the cells of its report.
fn compare_with_plain_run(seed: Int) -> List<List<Text>> {
  var rng = random.new(seed), command = "run a.asm --input -"
  routines = workloads.routines(edit rng)
  expected = plain_run.expected(routines, "!", random_options(edit rng, edit command))
  write_file("a.asm", plain_processor.source_of(routines))
  ended = run_command(command, input: "!")

  expect ended.exit_code == Int(expected.complaint is not none)
  expect ended.stderr == (expected.complaint.map(text => "fetchahead: {text}\n") else "")

  (output, report) = ended.stdout.cut_text("Cycles in each routine")
  expect output.bytes.trim_end() == expected.output.trim_end()
  rows = "Cycles in each routine{report else ""}".lines().map(cells_of)
  for at, row in expected.report { expect rows.get(at) == row }
  expect rows.size == expected.report.size
  rows
}

test "all that a run prints matches a plain model, whatever the options" (seed: Int)
    with scenarios {
  set_time_limit(120s)
  with_tool(() => _ = compare_with_plain_run(seed))
}

// A column that was always 0 in those runs could be wrong unnoticed.
test "the compared runs have something in every column, and every kind of event" with scenarios {
  set_time_limit(120s)
  with_tool(() => {
    var rows = List<List<Text>>()
    for seed in 0..30 { rows += compare_with_plain_run(seed) }

    routines = rows.filter(row => row.size == 8 and row[0].starts_with("walk") and row[7].has('%'))
    loads = rows.filter(row => row.size == 10 and row[0].starts_with("walk"))
    accesses = rows.filter(row => row.size == 8 and row[0].has('+'))
    for body in [routines, loads, accesses] {
      for column in 1..body[0].size {
        expect body.any(row => row[column] != "0")
        for other in 0..column { expect body.any(row => row[column] != row[other]) }
      }
    }

    expect routines.any(row => row[7].starts_with("+")) and routines.any(row => row[7].has('-'))
    expect loads.any(row => row[9].words().count() == 3)
    events = [
      "miss",
      "miss, crowded out by guesses",
      "real request starts",
      "guess waits for the bus",
      "guess is dropped",
      "guess is issued",
      "line arrives",
      "guess is timely",
      "guess is late",
      "guess is unused",
      "guess is harmful",
      "reach becomes 0",
      "reach becomes 4",
    ]
    for event in events { expect rows.any(row => row.last() == event) }
  })
}
