// The report and the trace of small programs, and the hardware that they may run on.
import server/scenarios { run_command, write_file }
import ../main { with_tool }
import ./printed { text_before }

// Reads six lines in a row, and writes one line that's far away after each.
const stream_source = """
  main:
    set r2, 384
    call stream
    halt
  stream:
  .next:
    load r3, [r1]
    store r3, [0x8000]
    add r1, r1, 64
    blt r1, r2, .next
    ret
  """

test "the report, worked by hand" with scenarios {
  // Lines 0 to 2 miss. Lines 3 to 5 are each guessed one load ahead, and stall for 6, 90 and 6.
  with_tool(() => {
    write_file("a.asm", stream_source)
    expect run_command("run a.asm --reach 1").stdout == """
      Cycles in each routine
      routine  instructions  no guesses  - saved  + crowding  + bus  = cycles  change
      main                3           3        0           0      0         3      0%
      stream             25         725      198           0      0       527  -27.3%
      (all)              28         728      198           0      0       530  -27.2%

      Guesses made by each load
      load      issued  timely  late  unused  harmful  dropped  reach  back-offs  pattern
      stream+0       4       0     3       1        0        0      1          0  +64

      Misses, and cycles saved or lost, at each load and store
      access    instruction         runs  misses  no guesses  saved  crowding  bus
      stream+0  load r3, [r1]          6       6           6    198         0    0
      stream+1  store r3, [0x8000]     6       1           1      0         0    0

      """
  })
}

test "a trace lists a stretch of events" with scenarios {
  with_tool(() => {
    write_file("a.asm", stream_source)
    ended = run_command("run a.asm --reach 1 --trace 8 --trace-from 310")
    expect ended.stdout.strip_prefix(text_before(ended, :events)) == """
      Events
      cycle  line      access    event
        310  0x000080  stream+0  miss
        310  0x0000c0  stream+0  guess waits for the bus
        310  0x000080            real request starts
        320  0x0000c0  stream+0  guess is issued
        410  0x000080            line arrives
        414  0x0000c0  stream+0  miss
        414  0x0000c0  stream+0  guess is late
        414  0x000100  stream+0  guess waits for the bus

      """
  })
}

test "hardware that makes no sense is refused" with scenarios {
  with_tool(() => {
    write_file("a.asm", stream_source)
    (options, message) = each(
      ("--sets 48", "has to be a power of two"),
      ("--ways 0", "--ways"),
      ("--interval 0", "--interval"),
      ("--max-steps 0", "--max-steps"),
      ("--latency 5", "--interval can't be longer than --latency"),
      ("--sets 262144 --ways 2", "the cache can't be larger than RAM"),
    )
    ended = run_command("run a.asm {options}")
    expect ended.exit_code == 2 and ended.stdout == "" and ended.stderr.contains(message)
  })
}

// Reads lines 0, 2, 3, 5 and 6, which repeat +128 +64, and then stores to a far line and line 6.
pub const crowding_source = """
  main:
    set r2, 128
  .next:
    load r3, [r1]
    add r1, r1, r2
    xor r2, r2, 192
    set r4, 512
    blt r1, r4, .next
  victim:
    store r3, [0x8000]
    store r3, [384]
    halt
  """

test "a routine that guessing slows, worked by hand" with scenarios {
  // The pattern is learned at line 6, in cycle 421. Lines 8 and 9 are guessed, and 11 finds the
  // queue full. Line 8 starts at 481 and line 9 would at 541, but a store has waited since 526.
  // So that store loses 15 cycles. Line 8 evicts line 5, and the store's line evicts line 6, which
  // would have been a hit. Line 9 started at 601, so the second store waits 19 cycles for the bus.
  with_tool(() => {
    write_file("a.asm", crowding_source)
    options = "--sets 1 --ways 2 --interval 60 --queue 2 --reach 3 --fixed"
    expect run_command("run a.asm {options} --trace 20 --trace-from 421").stdout == """
      Cycles in each routine
      routine  instructions  no guesses  - saved  + crowding  + bus  = cycles   change
      main               26         526        0           0      0       526       0%
      victim              3         103        0         119     15       237  +130.1%
      (all)              29         629        0         119     15       763   +21.3%

      Guesses made by each load
      load    issued  timely  late  unused  harmful  dropped  reach  back-offs  pattern
      main+1       2       0     0       1        1        1      3          0  +128 +64

      Misses, and cycles saved or lost, at each load and store
      access    instruction         runs  misses  no guesses  saved  crowding  bus
      main+1    load r3, [r1]          5       5           5      0         0    0
      victim+0  store r3, [0x8000]     1       1           1      0         0   15
      victim+1  store r3, [384]        1       1           0      0       119    0

      Events
      cycle  line      access    event
        421  0x000180  main+1    miss
        421  0x000200  main+1    guess waits for the bus
        421  0x000240  main+1    guess waits for the bus
        421  0x0002c0  main+1    guess is dropped
        421  0x000180            real request starts
        481  0x000200  main+1    guess is issued
        521  0x000180            line arrives
        526  0x008000  victim+0  miss
        541  0x008000            real request starts
        581  0x000200  main+1    line arrives
        601  0x000240  main+1    guess is issued
        641  0x008000            line arrives
        642  0x000180  victim+1  miss, crowded out by guesses
        642  0x000200  main+1    guess is harmful
        661  0x000180            real request starts
        701  0x000240  main+1    line arrives
        761  0x000180            line arrives
        763  0x000240  main+1    guess is unused

      """
  })
}
