// Whom `--blame` charges, and for what.
import random
import server/scenarios { run_command, write_file }
import ../main { with_tool }
import ../plain_processor
import ../workloads
import ./printed { expect_all_charged, row_of, rows_of, text_of }
import ./random_runs { random_options }

// Reads three lines, and then uses the two that were guessed from them.
const head_start_source = """
  main:
    set r3, 192
  .next:
    load r1, [r2]
    add r2, r2, 64
    blt r2, r3, .next
    store r1, [192]
    load r1, [256]
    halt
  """

test "--blame credits a load with what its guesses saved other accesses" with scenarios {
  with_tool(() => {
    write_file("a.asm", head_start_source)
    ended = run_command("run a.asm --blame")
    expect ended.exit_code == 0 and ended.stdout == """
      Cycles in each routine
      routine  instructions  no guesses  - saved  + crowding  + bus  = cycles  change
      main               13         513      184           0      0       329  -35.9%
      (all)              13         513      184           0      0       329  -35.9%

      Guesses made by each load
      load    issued  timely  late  unused  harmful  dropped  reach  back-offs  pattern
      main+1       2       0     2       0        0        0      2          0  +64
      main+5       0       0     0       0        0        0      2          0  none

      Misses, and cycles saved or lost, at each load and store
      access  instruction      runs  misses  no guesses  saved  crowding  bus
      main+1  load r1, [r2]       3       3           3      0         0    0
      main+4  store r1, [192]     1       1           1     93         0    0
      main+5  load r1, [256]      1       1           1     91         0    0

      Whose guesses saved or cost cycles
      load    access  saved  crowding  bus   net
      main+1  (all)     184         0    0  -184
      main+1  main+5     91         0    0   -91
      main+1  main+4     93         0    0   -93

      """
  })
}

test "a load whose limit is 0 is charged nothing, and the headings stand alone" with scenarios {
  with_tool(() => {
    write_file("a.asm", head_start_source)
    ended = run_command("run a.asm --reach-for main+1=0 --blame")
    expect ended.exit_code == 0 and ended.stdout == """
      Cycles in each routine
      routine  instructions  no guesses  - saved  + crowding  + bus  = cycles  change
      main               13         513        0           0      0       513      0%
      (all)              13         513        0           0      0       513      0%

      Guesses made by each load
      load    issued  timely  late  unused  harmful  dropped  reach  back-offs  pattern
      main+1       0       0     0       0        0        0      0          0  +64
      main+5       0       0     0       0        0        0      2          0  none

      Misses, and cycles saved or lost, at each load and store
      access  instruction      runs  misses  no guesses  saved  crowding  bus
      main+1  load r1, [r2]       3       3           3      0         0    0
      main+4  store r1, [192]     1       1           1      0         0    0
      main+5  load r1, [256]      1       1           1      0         0    0

      Whose guesses saved or cost cycles
      load  access  saved  crowding  bus  net

      """
  })
}

// Two guesses crowd out three lines, and are both used afterwards.
const two_culprits_source = """
  warm:
    load r1, [0x1000]
    load r1, [0x2000]
    load r1, [0x3000]
    set r3, 192
  first:
    load r1, [r2 + 0x4000]
    add r2, r2, 64
    blt r2, r3, first
  second:
    load r1, [r4 + 0x5000]
    add r4, r4, 64
    blt r4, r3, second
  again:
    load r1, [0x1000]
    load r1, [0x2000]
    load r1, [0x3000]
    load r1, [0x4000 + 192]
    store r1, [0x5000 + 192]
    halt
  """

test "--blame charges a harmful guess for later crowding, and credits it when it's used"
    with scenarios {
  with_tool(() => {
    write_file("a.asm", two_culprits_source)
    ended = run_command("run a.asm --blame --sets 1 --ways 9 --reach 1")
    expect ended.exit_code == 0 and ended.stdout == """
      Cycles in each routine
      routine  instructions  no guesses  - saved  + crowding  + bus  = cycles  change
      warm                4         304        0           0      0       304      0%
      first               9         309        0           0      0       309      0%
      second              9         309        0           0      0       309      0%
      again               6         206      200         300      0       306  +48.5%
      (all)              28       1,128      200         300      0     1,228   +8.9%

      Guesses made by each load
      load      issued  timely  late  unused  harmful  dropped  reach  back-offs  pattern
      warm+0         0       0     0       0        0        0      1          0  none
      warm+1         0       0     0       0        0        0      1          0  none
      warm+2         0       0     0       0        0        0      1          0  none
      first+0        1       0     0       0        1        0      1          0  +64
      second+0       1       0     0       0        1        0      1          0  +64
      again+0        0       0     0       0        0        0      1          0  none
      again+1        0       0     0       0        0        0      1          0  none
      again+2        0       0     0       0        0        0      1          0  none
      again+3        0       0     0       0        0        0      1          0  none

      Misses, and cycles saved or lost, at each load and store
      access    instruction             runs  misses  no guesses  saved  crowding  bus
      warm+0    load r1, [0x1000]          1       1           1      0         0    0
      warm+1    load r1, [0x2000]          1       1           1      0         0    0
      warm+2    load r1, [0x3000]          1       1           1      0         0    0
      first+0   load r1, [r2 + 0x4000]     3       3           3      0         0    0
      second+0  load r1, [r4 + 0x5000]     3       3           3      0         0    0
      again+0   load r1, [0x1000]          1       1           0      0       100    0
      again+1   load r1, [0x2000]          1       1           0      0       100    0
      again+2   load r1, [0x3000]          1       1           0      0       100    0
      again+3   load r1, [0x40c0]          1       0           1    100         0    0
      again+4   store r1, [0x50c0]         1       0           1    100         0    0

      Whose guesses saved or cost cycles
      load      access   saved  crowding  bus   net
      first+0   (all)      100       200    0  +100
      first+0   again+0      0       100    0  +100
      first+0   again+2      0       100    0  +100
      first+0   again+3    100         0    0  -100
      second+0  (all)      100       100    0     0
      second+0  again+1      0       100    0  +100
      second+0  again+4    100         0    0  -100

      """
  })
}

pub const bus_victim_source = """
  main:
    set r3, 192
  .next:
    load r1, [r2]
    add r2, r2, 64
    blt r2, r3, .next
  victim:
    store r1, [0x8000]
    load r1, [0x9000]
    div r1, r1, r0
    halt
  """

test "--blame charges waits for the bus, comes before the events, and outlasts a fault"
    with scenarios {
  with_tool(() => {
    write_file("a.asm", bus_victim_source)
    ended = run_command("run a.asm --blame --interval 100 --trace 2")
    expect ended.exit_code == 1 and ended.stdout == """
      Cycles in each routine
      routine  instructions  no guesses  - saved  + crowding  + bus  = cycles  change
      main               10         310        0           0      0       310      0%
      victim              2         202        0           0    196       398  +97.0%
      (all)              12         512        0           0    196       708  +38.3%

      Guesses made by each load
      load      issued  timely  late  unused  harmful  dropped  reach  back-offs  pattern
      main+1         2       0     0       2        0        0      2          0  +64
      victim+1       0       0     0       0        0        0      2          0  none

      Misses, and cycles saved or lost, at each load and store
      access    instruction         runs  misses  no guesses  saved  crowding  bus
      main+1    load r1, [r2]          3       3           3      0         0    0
      victim+0  store r1, [0x8000]     1       1           1      0         0   97
      victim+1  load r1, [0x9000]      1       1           1      0         0   99

      Whose guesses saved or cost cycles
      load    access    saved  crowding  bus   net
      main+1  (all)         0         0  196  +196
      main+1  victim+1      0         0   99   +99
      main+1  victim+0      0         0   97   +97

      Events
      cycle  line      access  event
          1  0x000000  main+1  miss
          1  0x000000          real request starts

      """
  })
}

// Follows a pattern of two differences, and then a stride that runs into the input device.
const edge_source = """
  zigzag:
    set r1, 0x1000
    set r2, 640
    set r4, 24
  .next:
    load r3, [r1]
    add r1, r1, r2
    xor r2, r2, 0xfffffd00
    sub r4, r4, 1
    bne r4, r0, .next
  edge:
    set r1, input - 384
  .next:
    load r3, [r1]
    add r1, r1, 64
    set r2, input
    blt r1, r2, .next
    load r3, [r1]
    store r3, [print]
    store r3, [r1]
    halt
  """

test "guesses stop at the end of RAM, and --blame lists loads by their net" with scenarios {
  with_tool(() => {
    write_file("a.asm", edge_source)
    ended = run_command("run a.asm --input - --blame", input: "A")
    expect ended.stderr.contains("fault at edge+7")
    expect ended.exit_code == 1 and ended.stdout == """
      65

      Cycles in each routine
      routine  instructions  no guesses  - saved  + crowding  + bus  = cycles  change
      zigzag            123       2,523    1,355           0      0     1,168  -53.7%
      edge               27         627      208           0      0       419  -33.2%
      (all)             150       3,150    1,563           0      0     1,587  -49.6%

      Guesses made by each load
      load      issued  timely  late  unused  harmful  dropped  reach  back-offs  pattern
      zigzag+3      23       0    19       4        0        0      4          0  -128 +640
      edge+1         3       0     3       0        0        0      2          0  +64
      edge+5         0       0     0       0        0        0      2          0  none

      Misses, and cycles saved or lost, at each load and store
      access    instruction            runs  misses  no guesses  saved  crowding  bus
      zigzag+3  load r3, [r1]            24      24          24  1,355         0    0
      edge+1    load r3, [r1]             6       6           6    208         0    0
      edge+5    load r3, [r1]             1       0           0      0         0    0
      edge+6    store r3, [0x1000008]     1       0           0      0         0    0
      edge+7    store r3, [r1]            0       0           0      0         0    0

      Whose guesses saved or cost cycles
      load      access    saved  crowding  bus     net
      edge+1    (all)       208         0    0    -208
      edge+1    edge+1      208         0    0    -208
      zigzag+3  (all)     1,355         0    0  -1,355
      zigzag+3  zigzag+3  1,355         0    0  -1,355

      """
  })
}

test "once one load stops guessing, another may take over its lines" with scenarios {
  (options, guesser) = each(("", "f+1"), (" --reach-for f+1=0", "f+2"))
  with_tool(() => {
    write_file(
      "a.asm",
      """
        f: set r3, 8192
        .next:
          load r1, [r2]
          load r1, [r2 + 4]
          add r2, r2, 64
          blt r2, r3, .next
          halt
        """,
    )
    charges = rows_of(run_command("run a.asm --blame{options}"), :charges)
    expect charges.map(row => "{row.cell("load")} {row.cell("access")}")
      == ["{guesser} (all)", "{guesser} f+1"]
    expect charges[0].number("saved") > 10_000
  })
}

// This reads only what's printed, and so doesn't depend on the rules for whom to charge.
test "--blame only adds its table, which charges each cycle once and only to a load that guessed" (
  seed: Int,
) with scenarios {
  set_time_limit(120s)
  var rng = random.new(seed), command = "run a.asm"
  routines = workloads.routines(edit rng)
  _ = random_options(edit rng, edit command, routines)
  with_tool(() => {
    write_file("a.asm", plain_processor.source_of(routines))
    without = run_command(command.replace(" --blame", ""))
    blamed = run_command("{command} --blame")
    expect blamed.exit_code == without.exit_code and blamed.stderr == without.stderr

    added = text_of(blamed, :charges) else panic("it was asked for")
    accesses = text_of(without, :accesses) else panic("every report has it")
    expect blamed.stdout == without.stdout.replace(accesses, "{accesses}\n{added}")
    expect_all_charged(blamed)
    for charge in rows_of(blamed, :charges) {
      expect row_of(blamed, :loads, charge.cell("load")).number("issued") > 0
    }
  })
}
