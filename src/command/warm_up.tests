// What `--warm-up` leaves out of the report, and that it changes nothing else.
import random
import server/scenarios { CommandResult, run_command, write_file }
import ../main { with_tool }
import ../plain_processor
import ../workloads
import ./charges { bus_victim_source }
import ./printed { Row, expect_all_charged, number_in, rows_of, text_before, text_of, total_row }
import ./random_runs { random_options, random_warm_up }
import ./tables { crowding_source }

// One routine writes a line, and the next reads that and another.
const setup_source = """
  main:
    call setup
    call work
    halt
  setup:
    set r1, 7
    store r1, [0x1000]
    store r1, [print]
    ret
  work:
    load r2, [0x1000]
    load r3, [0x2000]
    add r2, r2, 1
    store r2, [print]
    ret
  """

test "a warm-up's output is printed and its lines stay cached, but it isn't counted"
    with scenarios {
  with_tool(() => {
    write_file("a.asm", setup_source)
    ended = run_command("run a.asm --warm-up 5")
    expect ended.exit_code == 0 and ended.stdout == """
      7
      8

      Warm-up: 5 instructions, 105 cycles

      Cycles in each routine
      routine  instructions  no guesses  - saved  + crowding  + bus  = cycles  change
      main                2           2        0           0      0         2      0%
      setup               0           0        0           0      0         0      0%
      work                5         105        0           0      0       105      0%
      (all)               7         107        0           0      0       107      0%

      Guesses made by each load
      load    issued  timely  late  unused  harmful  dropped  reach  back-offs  pattern
      work+0       0       0     0       0        0        0      2          0  none
      work+1       0       0     0       0        0        0      2          0  none

      Misses, and cycles saved or lost, at each load and store
      access   instruction            runs  misses  no guesses  saved  crowding  bus
      setup+1  store r1, [0x1000]        0       0           0      0         0    0
      setup+2  store r1, [0x1000008]     0       0           0      0         0    0
      work+0   load r2, [0x1000]         1       0           0      0         0    0
      work+1   load r3, [0x2000]         1       1           1      0         0    0
      work+3   store r2, [0x1000008]     1       0           0      0         0    0

      """
  })
}

test "if the run ends within the warm-up, every count is 0" with scenarios {
  with_tool(() => {
    write_file("a.asm", setup_source)
    ended = run_command("run a.asm --warm-up 1000 --blame")
    expect ended.exit_code == 0 and ended.stdout == """
      7
      8

      Warm-up: 12 instructions, 212 cycles

      Cycles in each routine
      routine  instructions  no guesses  - saved  + crowding  + bus  = cycles  change
      main                0           0        0           0      0         0      0%
      setup               0           0        0           0      0         0      0%
      work                0           0        0           0      0         0      0%
      (all)               0           0        0           0      0         0      0%

      Guesses made by each load
      load    issued  timely  late  unused  harmful  dropped  reach  back-offs  pattern
      work+0       0       0     0       0        0        0      2          0  none
      work+1       0       0     0       0        0        0      2          0  none

      Misses, and cycles saved or lost, at each load and store
      access   instruction            runs  misses  no guesses  saved  crowding  bus
      setup+1  store r1, [0x1000]        0       0           0      0         0    0
      setup+2  store r1, [0x1000008]     0       0           0      0         0    0
      work+0   load r2, [0x1000]         0       0           0      0         0    0
      work+1   load r3, [0x2000]         0       0           0      0         0    0
      work+3   store r2, [0x1000008]     0       0           0      0         0    0

      Whose guesses saved or cost cycles
      load  access  saved  crowding  bus  net

      """
  })
}

test "--max-steps and --trace count from the start of the run, warm-up and all" with scenarios {
  with_tool(() => {
    write_file("a.asm", setup_source)
    ended = run_command("run a.asm --warm-up 3 --max-steps 8 --trace 4")
    expect ended.exit_code == 1 and ended.stdout == """
      7

      Warm-up: 3 instructions, 103 cycles

      Cycles in each routine
      routine  instructions  no guesses  - saved  + crowding  + bus  = cycles  change
      main                1           1        0           0      0         1      0%
      setup               2           2        0           0      0         2      0%
      work                2         102        0           0      0       102      0%
      (all)               5         105        0           0      0       105      0%

      Guesses made by each load
      load    issued  timely  late  unused  harmful  dropped  reach  back-offs  pattern
      work+0       0       0     0       0        0        0      2          0  none
      work+1       0       0     0       0        0        0      2          0  none

      Misses, and cycles saved or lost, at each load and store
      access   instruction            runs  misses  no guesses  saved  crowding  bus
      setup+1  store r1, [0x1000]        0       0           0      0         0    0
      setup+2  store r1, [0x1000008]     1       0           0      0         0    0
      work+0   load r2, [0x1000]         1       0           0      0         0    0
      work+1   load r3, [0x2000]         1       1           1      0         0    0
      work+3   store r2, [0x1000008]     0       0           0      0         0    0

      Events
      cycle  line      access   event
          2  0x001000  setup+1  miss
          2  0x001000           real request starts
        102  0x001000           line arrives
        107  0x002000  work+1   miss

      """
  })
}

test "a negative or malformed --warm-up is refused" with scenarios {
  value = each("-1", "x", "1.5", "1,200", "5x", "")
  with_tool(() => {
    write_file("a.asm", setup_source)
    ended = run_command("run a.asm --warm-up {value}")
    expect ended.exit_code == 2 and ended.stdout == "" and ended.stderr.contains("--warm-up")
  })
}

const eight_lines_source = """
  main:
    set r2, 512
  .next:
    load r3, [r1 + 0x1000]
    add r1, r1, 64
    blt r1, r2, .next
    halt
  """

test "a load keeps what it learned in the warm-up" with scenarios {
  with_tool(() => {
    write_file("a.asm", eight_lines_source)
    ended = run_command("run a.asm --warm-up 5")
    expect ended.exit_code == 0 and ended.stdout == """
      Warm-up: 5 instructions, 205 cycles

      Cycles in each routine
      routine  instructions  no guesses  - saved  + crowding  + bus  = cycles  change
      main               21         621      392           0      0       229  -63.1%
      (all)              21         621      392           0      0       229  -63.1%

      Guesses made by each load
      load    issued  timely  late  unused  harmful  dropped  reach  back-offs  pattern
      main+1       7       0     5       2        0        0      2          0  +64

      Misses, and cycles saved or lost, at each load and store
      access  instruction             runs  misses  no guesses  saved  crowding  bus
      main+1  load r3, [r1 + 0x1000]     6       6           6    392         0    0

      """
  })
}

test "a warm-up of 0 prints no line, and leaves nothing out" with scenarios {
  with_tool(() => {
    write_file("a.asm", eight_lines_source)
    ended = run_command("run a.asm --warm-up 0")
    expect ended.exit_code == 0 and ended.stdout == """
      Cycles in each routine
      routine  instructions  no guesses  - saved  + crowding  + bus  = cycles  change
      main               26         826      392           0      0       434  -47.5%
      (all)              26         826      392           0      0       434  -47.5%

      Guesses made by each load
      load    issued  timely  late  unused  harmful  dropped  reach  back-offs  pattern
      main+1       7       0     5       2        0        0      2          0  +64

      Misses, and cycles saved or lost, at each load and store
      access  instruction             runs  misses  no guesses  saved  crowding  bus
      main+1  load r3, [r1 + 0x1000]     8       8           8    392         0    0

      """
  })
}

// The first descent ends at the bottom of RAM, and so leaves no guess behind.
const two_descents_source = """
  main:
    set r1, 0x2000
    set r2, 0
    call down
    set r1, 0x11000
    set r2, 0x10000
    call down
    halt
  down:
    sub r1, r1, 64
    load r3, [r1]
    bne r1, r2, down
    ret
  """

test "a load keeps its reach from the warm-up, and --blame leaves the warm-up out" with scenarios {
  with_tool(() => {
    write_file("a.asm", two_descents_source)
    ended = run_command("run a.asm --warm-up 388 --blame")
    expect ended.exit_code == 0 and ended.stdout == """
      Warm-up: 388 instructions, 2,252 cycles

      Cycles in each routine
      routine  instructions  no guesses  - saved  + crowding  + bus  = cycles  change
      main                4           4        0           0      0         4      0%
      down              193       6,593    5,660           0      0       933  -85.8%
      (all)             197       6,597    5,660           0      0       937  -85.8%

      Guesses made by each load
      load    issued  timely  late  unused  harmful  dropped  reach  back-offs  pattern
      down+1      71       0    61      10        0        6     16          0  -64

      Misses, and cycles saved or lost, at each load and store
      access  instruction    runs  misses  no guesses  saved  crowding  bus
      down+1  load r3, [r1]    64      64          64  5,660         0    0

      Whose guesses saved or cost cycles
      load    access  saved  crowding  bus     net
      down+1  (all)   5,660         0    0  -5,660
      down+1  down+1  5,660         0    0  -5,660

      """
  })
}

// Reads faster than a slow bus can bring its guesses.
const sixteen_lines_source = """
  main:
    set r2, 1024
  .next:
    load r3, [r1 + 0x1000]
    add r1, r1, 64
    blt r1, r2, .next
    halt
  """

test "a warm-up may end with guesses waiting and on their way" with scenarios {
  with_tool(() => {
    write_file("a.asm", sixteen_lines_source)
    ended = run_command("run a.asm --interval 40 --reach 8 --fixed --warm-up 14 --blame")
    expect ended.exit_code == 0 and ended.stdout == """
      Warm-up: 14 instructions, 388 cycles

      Cycles in each routine
      routine  instructions  no guesses  - saved  + crowding  + bus  = cycles  change
      main               36       1,136      693           0      0       443  -61.0%
      (all)              36       1,136      693           0      0       443  -61.0%

      Guesses made by each load
      load    issued  timely  late  unused  harmful  dropped  reach  back-offs  pattern
      main+1      11       0     9       2        0        6      8          0  +64

      Misses, and cycles saved or lost, at each load and store
      access  instruction             runs  misses  no guesses  saved  crowding  bus
      main+1  load r3, [r1 + 0x1000]    11      11          11    693         0    0

      Whose guesses saved or cost cycles
      load    access  saved  crowding  bus   net
      main+1  (all)     693         0    0  -693
      main+1  main+1    693         0    0  -693

      """
  })
}

// `scan` makes one guess, which crowds out the first line and is then used.
const early_guess_source = """
  warm:
    load r1, [0x1000]
    set r3, 192
  scan:
    load r1, [r2 + 0x4000]
    add r2, r2, 64
    blt r2, r3, scan
  again:
    store r1, [0x8000]
    load r1, [0x1000]
    load r1, [0x4000 + 192]
    halt
  """

test "--blame charges a guess from the warm-up to a load that shows none issued" with scenarios {
  with_tool(() => {
    write_file("a.asm", early_guess_source)
    ended = run_command("run a.asm --sets 1 --ways 5 --reach 1 --warm-up 11 --blame")
    expect ended.exit_code == 0 and ended.stdout == """
      Warm-up: 11 instructions, 411 cycles

      Cycles in each routine
      routine  instructions  no guesses  - saved  + crowding  + bus  = cycles  change
      warm                0           0        0           0      0         0      0%
      scan                0           0        0           0      0         0      0%
      again               4         204      100         100      0       204      0%
      (all)               4         204      100         100      0       204      0%

      Guesses made by each load
      load     issued  timely  late  unused  harmful  dropped  reach  back-offs  pattern
      warm+0        0       0     0       0        0        0      1          0  none
      scan+0        0       0     0       0        0        0      1          0  +64
      again+1       0       0     0       0        0        0      1          0  none
      again+2       0       0     0       0        0        0      1          0  none

      Misses, and cycles saved or lost, at each load and store
      access   instruction             runs  misses  no guesses  saved  crowding  bus
      warm+0   load r1, [0x1000]          0       0           0      0         0    0
      scan+0   load r1, [r2 + 0x4000]     0       0           0      0         0    0
      again+0  store r1, [0x8000]         1       1           1      0         0    0
      again+1  load r1, [0x1000]          1       1           0      0       100    0
      again+2  load r1, [0x40c0]          1       0           1    100         0    0

      Whose guesses saved or cost cycles
      load    access   saved  crowding  bus   net
      scan+0  (all)      100       100    0     0
      scan+0  again+1      0       100    0  +100
      scan+0  again+2    100         0    0  -100

      """
  })
}

// Reads three fields from each of 12 random records, so every guess is wrong.
const records_source = """
  main:
    set r5, 1
    set r6, 12
  .record:
    mul r5, r5, 1664525
    add r5, r5, 1013904223
    shr r2, r5, 14
    and r2, r2, 0x3ff00
    add r3, r2, 192
  .field:
    load r4, [r2]
    add r2, r2, 64
    blt r2, r3, .field
    sub r6, r6, 1
    bne r6, r0, .record
    halt
  """

test "a back-off in the warm-up isn't counted, but the reach stays halved" with scenarios {
  with_tool(() => {
    write_file("a.asm", records_source)
    ended = run_command("run a.asm --sets 1 --ways 2 --warm-up 157")
    expect ended.exit_code == 0 and ended.stdout == """
      Warm-up: 157 instructions, 3,057 cycles

      Cycles in each routine
      routine  instructions  no guesses  - saved  + crowding  + bus  = cycles  change
      main               38         738        0           0      0       738      0%
      (all)              38         738        0           0      0       738      0%

      Guesses made by each load
      load    issued  timely  late  unused  harmful  dropped  reach  back-offs  pattern
      main+7       3       0     0       3        0        0      1          0  +64

      Misses, and cycles saved or lost, at each load and store
      access  instruction    runs  misses  no guesses  saved  crowding  bus
      main+7  load r4, [r2]     7       7           7      0         0    0

      """
  })
}

fn final_reaches_and_patterns(ended: CommandResult) -> List<List<Text>> {
  rows_of(ended, :loads).map(row => [row.cell("load"), row.cell("reach"), row.cell("pattern")])
}

fn expect_zeros(rows: [Row], except: [Str]) {
  for row in rows {
    for heading in row.headings {
      if not except.has(heading) { expect row.cell(heading) == "0" }
    }
  }
}

// Runs a command with a warm-up and without. This reads only what's printed, and so doesn't depend
// on the rules for what belongs to the warm-up.
fn compare_with_whole_run(command: Str, warm_up: Int) {
  whole = run_command(command)
  warmed = run_command("{command} --warm-up {warm_up}")
  (output, some(report)) = warmed.stdout.cut_text("Warm-up: ") else panic("there's no such line")
  expect output == text_before(whole, :routines)
  expect warmed.exit_code == whole.exit_code and warmed.stderr == whole.stderr
  expect text_of(warmed, :events) == text_of(whole, :events)
  expect final_reaches_and_patterns(warmed) == final_reaches_and_patterns(whole)

  line = report.cut('\n').0.words().list()
  [instructions, "instructions,", cycles, "cycles"] = line else panic("it has other words")
  (rest, all) = (total_row(warmed), total_row(whole))
  steps = all.number("instructions")
  expect number_in(instructions) == min(warm_up, steps)
  expect number_in(instructions) + rest.number("instructions") == steps
  expect number_in(cycles) + rest.number("= cycles") == all.number("= cycles")

  loads = rows_of(warmed, :loads)
  for load in loads {
    expect load.number("issued")
      == ["timely", "late", "unused", "harmful"].sum(outcome => load.number(outcome))
  }

  is_blamed = command.contains("--blame")
  expect (text_of(warmed, :charges) is not none) == is_blamed
  if is_blamed { expect_all_charged(warmed) }
  if warm_up < steps { return }

  expect_zeros(rows_of(warmed, :routines), except: ["routine", "change"])
  expect_zeros(loads, except: ["load", "reach", "pattern"])
  expect_zeros(rows_of(warmed, :accesses), except: ["access", "instruction"])
  if is_blamed { expect rows_of(warmed, :charges).is_empty() }
}

test "a warm-up changes only what's reported, and adds up with the rest to the whole run" (
  seed: Int,
) with scenarios {
  set_time_limit(120s)
  var rng = random.new(seed), command = "run a.asm"
  routines = workloads.routines(edit rng)
  _ = random_options(edit rng, edit command, routines)
  warm_up = random_warm_up(edit rng)
  with_tool(() => {
    write_file("a.asm", plain_processor.source_of(routines))
    compare_with_whole_run(command, warm_up)
  })
}

test "a warm-up may end at any instruction, of a run that halts, faults or is stopped"
    with scenarios {
  set_time_limit(120s)

  // Each of these ends with guesses that are waiting, on their way or unused.
  (source, options, steps) = each(
    (crowding_source, "--sets 1 --ways 2 --interval 60 --queue 2 --reach 3 --fixed", 29),
    (bus_victim_source, "--interval 100 --reach 8 --fixed", 12),
    (eight_lines_source, "--interval 100 --reach 8 --fixed --max-steps 14", 14),
    ("", "--fixed", 0),
  )
  with_tool(() => {
    write_file("a.asm", source)
    for warm_up in 1..=steps + 1 {
      compare_with_whole_run("run a.asm {options} --blame --trace 100", warm_up)
    }
  })
}

test "a warm-up may end around the end of a slice, or be as long as a number can" with scenarios {
  set_time_limit(120s)
  warm_up = each(16_383, 16_384, 16_385, 32_768, 39_999, 40_000, Int.max_value())
  with_tool(() => {
    write_file("a.asm", "f: load r2, [r1]\nadd r1, r1, 64\nstore r1, [print]\njump f")
    compare_with_whole_run("run a.asm --max-steps 40000 --blame", warm_up)
  })
}
