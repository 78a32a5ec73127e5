// These tests run the real main on a simulated machine.
import server/scenarios { CommandResult, read_file_bytes, run_command, start_command, write_file }

fn with_tool(scene: fn()) { scenarios.run(main, autostart: false, scene) }

fn refusal(exit_code: u8, message: Str) -> CommandResult {
  CommandResult { exit_code, stderr: "fetchahead: {message}\n" }
}

// One routine, f, which is `set r1, 7` and then `halt`.
const tiny_program = concat([
  "FTCH",
  [1, 0, 0, 0, 'f', 2, 0, 0, 0],
  [1, 1, 0, 0, 7, 0, 0, 0],
  [0, 0, 0, 0, 0, 0, 0, 0],
])

test "list prints a byte program" with scenarios {
  with_tool(() => {
    write_file("tiny", tiny_program)
    expect run_command("list tiny").stdout == """
      f:
        set r1, 7                       ; 0, f+0
        halt                            ; 1, f+1

      """
  })
}

test "assemble saves a byte program, and a .asm file can stand for one" with scenarios {
  with_tool(() => {
    write_file("tiny.asm", "f: set r1, 7\nhalt\n")
    expect run_command("assemble tiny.asm -o tiny") == CommandResult {}
    expect read_file_bytes("tiny") == tiny_program
    expect run_command("list tiny.asm") == run_command("list tiny")
  })
}

test "assemble refuses a mistake, and won't overwrite its source" with scenarios {
  with_tool(() => {
    write_file("bad.asm", "f:\njump g\n")
    expect run_command("assemble bad.asm -o bad") == refusal(2, "bad.asm:2: 'g' isn't defined")
    expect read_file_bytes("bad") is none

    write_file("a.asm", "f: halt\n")
    expect run_command("assemble a.asm -o ./a.asm")
      == refusal(2, "--out would overwrite the source")
  })
}

test "a missing or damaged program is refused" with scenarios {
  with_tool(() => {
    write_file("cut", tiny_program[..20])
    expect run_command("list cut") == refusal(2, "cut: it ends in the middle of a routine")
    expect run_command("list absent") == refusal(2, "absent: no such file or folder")
  })
}

test "lost output is reported" with scenarios {
  with_tool(() => {
    write_file("tiny", tiny_program)
    process = start_command("list tiny")
    process.close_output()
    expect process.wait_for_exit(1m) == 3
  })
}

const echo_source = """
  main:
    set r2, -1
  .next:
    load r1, [input]
    beq r1, r2, .done
    store r1, [output]
    jump .next
  .done:
    halt
  """

// What a successful run printed before its report.
fn output_of(ended: CommandResult) -> Text {
  expect ended.exit_code == 0 and ended.stderr == ""
  ended.stdout.cut_text("Cycles in each routine").0
}

test "a program reads a file, standard input or nothing" with scenarios {
  with_tool(() => {
    write_file("echo.asm", echo_source)
    write_file("in", "file\n")
    expect output_of(run_command("run echo.asm --input in")) == "file\n\n"
    expect output_of(run_command("run echo.asm --input -", input: "pipe")) == "pipe\n\n"
    expect output_of(run_command("run echo.asm", input: "pipe\n")) == ""
  })
}

test "a program that doesn't halt exits with 1, and says where it was" with scenarios {
  with_tool(() => {
    (source, message) = each(
      ("f: set r1, 1\ndiv r1, r1, 0", "fault at f+1: division by zero"),
      ("f: jump 9", "fault at instruction 9: it's past the end of the program"),
      ("", "fault at instruction 0: it's past the end of the program"),
      ("f: jump f", "stopped at f+0 by --max-steps"),
    )
    write_file("a.asm", source)
    ended = run_command("run a.asm --max-steps 20000")
    expect ended.exit_code == 1 and ended.stderr == "fetchahead: {message}\n"
    expect ended.stdout.contains("Guesses made by each load")
  })
}

// Reads six lines in a row, and writes one line that's far away after each.
const stream_source = """
  main:
    set r2, 384
    call stream
    halt
  stream:
  .next:
    load r3, [r1]
    store r3, [0x8000]
    add r1, r1, 64
    blt r1, r2, .next
    ret
  """

test "the report, worked by hand" with scenarios {
  // Lines 0 to 2 miss. Lines 3 to 5 are each guessed one load ahead, and stall for 6, 90 and 6.
  with_tool(() => {
    write_file("a.asm", stream_source)
    expect run_command("run a.asm --reach 1").stdout == """
      Cycles in each routine
      routine  instructions  no guesses  - saved  + crowding  + bus  = cycles  change
      main                3           3        0           0      0         3      0%
      stream             25         725      198           0      0       527  -27.3%
      (all)              28         728      198           0      0       530  -27.2%

      Guesses made by each load
      load      issued  timely  late  unused  harmful  dropped  reach  back-offs  pattern
      stream+0       4       0     3       1        0        0      1          0  +64

      Misses, and cycles saved or lost, at each load and store
      access    instruction         runs  misses  no guesses  saved  crowding  bus
      stream+0  load r3, [r1]          6       6           6    198         0    0
      stream+1  store r3, [0x8000]     6       1           1      0         0    0

      """
  })
}

test "a trace lists a stretch of events" with scenarios {
  with_tool(() => {
    write_file("a.asm", stream_source)
    ended = run_command("run a.asm --reach 1 --trace 8 --trace-from 310")
    expect ended.stdout.cut_text("Events\n").1 == """
      cycle  line      access    event
        310  0x000080  stream+0  miss
        310  0x0000c0  stream+0  guess waits for the bus
        310  0x000080            real request starts
        320  0x0000c0  stream+0  guess is issued
        410  0x000080            line arrives
        414  0x0000c0  stream+0  miss
        414  0x0000c0  stream+0  guess is late
        414  0x000100  stream+0  guess waits for the bus

      """
  })
}

test "hardware that makes no sense is refused" with scenarios {
  with_tool(() => {
    write_file("a.asm", stream_source)
    (options, message) = each(
      ("--sets 48", "has to be a power of two"),
      ("--ways 0", "--ways"),
      ("--latency 5", "--interval can't be longer than --latency"),
      ("--sets 262144 --ways 2", "the cache can't be larger than RAM"),
    )
    ended = run_command("run a.asm {options}")
    expect ended.exit_code == 2 and ended.stdout == "" and ended.stderr.contains(message)
  })
}
