// How far loads guess: `--reach-for`, pauses, and a queue that overflows.
import server/scenarios { run_command, write_file }
import ../main { refusal, with_tool }
import ./printed { row_of }

// Two loads that take turns, and then one by itself.
const pair_source = """
  main:
    call pair
    call single
    store r2, [print]
    halt
  pair:
    set r2, 0
    set r3, 8192
  .next:
    load r1, [r2 + 0x10000]
    load r1, [r2 + 0x20400]
    add r2, r2, 64
    blt r2, r3, .next
    ret
  single:
    set r2, 0
  .next:
    load r1, [r2 + 0x30000]
    add r2, r2, 64
    blt r2, r3, .next
    ret
  """

test "--reach-for lets one routine guess when --reach is 0, and --fixed holds it there"
    with scenarios {
  with_tool(() => {
    write_file("a.asm", pair_source)
    ended = run_command("run a.asm --reach 0 --fixed --reach-for single=3")
    expect ended.exit_code == 0 and ended.stdout == """
      8192

      Cycles in each routine
      routine  instructions  no guesses  - saved  + crowding  + bus  = cycles  change
      main                4           4        0           0      0         4      0%
      pair              515      26,115        0           0      0    26,115      0%
      single            386      13,186    9,672           0      0     3,514  -73.4%
      (all)             905      39,305    9,672           0      0    29,633  -24.6%

      Guesses made by each load
      load      issued  timely  late  unused  harmful  dropped  reach  back-offs  pattern
      pair+2         0       0     0       0        0        0      0          0  +64
      pair+3         0       0     0       0        0        0      0          0  +64
      single+1     128       0   125       3        0        0      3          0  +64

      Misses, and cycles saved or lost, at each load and store
      access    instruction              runs  misses  no guesses  saved  crowding  bus
      main+2    store r2, [0x1000008]       1       0           0      0         0    0
      pair+2    load r1, [r2 + 0x10000]   128     128         128      0         0    0
      pair+3    load r1, [r2 + 0x20400]   128     128         128      0         0    0
      single+1  load r1, [r2 + 0x30000]   128     128         128  9,672         0    0

      """
  })
}

test "a load's own limit wins over its routine's, and --blame shows who still guesses"
    with scenarios {
  with_tool(() => {
    write_file("a.asm", pair_source)
    ended =
      run_command("run a.asm --reach-for pair+3=1 --reach-for pair=0 --reach-for single=5 --blame")
    expect ended.exit_code == 0 and ended.stdout == """
      8192

      Cycles in each routine
      routine  instructions  no guesses  - saved  + crowding  + bus  = cycles  change
      main                4           4        0           0      0         4      0%
      pair              515      26,115   12,500           0    868    14,483  -44.5%
      single            386      13,186   10,373           0      4     2,817  -78.6%
      (all)             905      39,305   22,873           0    872    17,304  -56.0%

      Guesses made by each load
      load      issued  timely  late  unused  harmful  dropped  reach  back-offs  pattern
      pair+2         0       0     0       0        0        0      0          0  +64
      pair+3       126     125     0       1        0        0      1          0  +64
      single+1     130       0   125       5        0        0      5          0  +64

      Misses, and cycles saved or lost, at each load and store
      access    instruction              runs  misses  no guesses   saved  crowding  bus
      main+2    store r2, [0x1000008]       1       0           0       0         0    0
      pair+2    load r1, [r2 + 0x10000]   128     128         128       0         0  868
      pair+3    load r1, [r2 + 0x20400]   128       3         128  12,500         0    0
      single+1  load r1, [r2 + 0x30000]   128     128         128  10,373         0    4

      Whose guesses saved or cost cycles
      load      access     saved  crowding  bus      net
      single+1  (all)     10,373         0    0  -10,373
      single+1  single+1  10,373         0    0  -10,373
      pair+3    (all)     12,500         0  872  -11,628
      pair+3    pair+2         0         0  868     +868
      pair+3    single+1       0         0    4       +4
      pair+3    pair+3    12,500         0    0  -12,500

      """
  })
}

test "a bad --reach-for is refused by its name, before the program runs" with scenarios {
  (options, message) = each(
    ("main+2=0", "'main+2' matches no load"),
    ("main=0", "'main' matches no load"),
    ("-x=0", "'-x' matches no load"),
    ("single=1 --reach-for single=2", "'single' is given twice"),
    ("single", "'single' needs =N after it, with N from 0 to 262144"),
    ("pair+2=262145", "'pair+2' needs =N after it, with N from 0 to 262144"),
  )
  with_tool(() => {
    write_file("a.asm", pair_source)
    expect run_command("run a.asm --reach-for {options}") == refusal(2, "--reach-for: {message}")
  })
}

// Reads three fields from each of 110 random records, so every guess is wrong.
const wrong_guesses_source = """
  main:
    set r5, 1
    set r6, 110
  .record:
    mul r5, r5, 1664525
    add r5, r5, 1013904223
    shr r2, r5, 14
    and r2, r2, 0x3ff00
    add r3, r2, 192
  .field:
    load r4, [r2]
    add r2, r2, 64
    blt r2, r3, .field
    sub r6, r6, 1
    bne r6, r0, .record
    halt
  """

test "a load whose guesses go unused pauses, and starts again with a reach of 1" with scenarios {
  with_tool(() => {
    write_file("a.asm", wrong_guesses_source)
    ended = run_command("run a.asm --sets 1 --ways 2 --reach 1")
    expect ended.exit_code == 0 and ended.stdout == """
      Cycles in each routine
      routine  instructions  no guesses  - saved  + crowding  + bus  = cycles  change
      main            1,763      34,763        0           0      0    34,763      0%
      (all)           1,763      34,763        0           0      0    34,763      0%

      Guesses made by each load
      load    issued  timely  late  unused  harmful  dropped  reach  back-offs  pattern
      main+7      25       0     0      25        0        0      1          1  +64

      Misses, and cycles saved or lost, at each load and store
      access  instruction    runs  misses  no guesses  saved  crowding  bus
      main+7  load r4, [r2]   330     330         330      0         0    0

      """
  })
}

test "a pause counts a load's reads of RAM, and not its reads of input" with scenarios {
  (address, reach) = each(("0", "1"), ("input", "0"))

  // The wrong guesses in 20 random records pause the load, which then reads one address 300 times.
  source = """
    main:
      set r5, 1
      set r6, 20
    .record:
      mul r5, r5, 1664525
      add r5, r5, 1013904223
      shr r2, r5, 14
      and r2, r2, 0x3ff00
      add r3, r2, 192
    .field:
      call get
      add r2, r2, 64
      blt r2, r3, .field
      sub r6, r6, 1
      bne r6, r0, .record
      set r2, {address}
      set r6, 300
    .again:
      call get
      sub r6, r6, 1
      bne r6, r0, .again
      halt
    get:
      load r4, [r2]
      ret
    """

  with_tool(() => {
    write_file("a.asm", source)
    load = row_of(run_command("run a.asm --sets 1 --ways 2 --reach 1"), :loads, "get+0")
    expect load.cell("reach") == reach and load.cell("back-offs") == "1"
  })
}

// Together, these loads can guess further ahead than the queue has room for.
const four_arrays_source = """
  main:
    load r2, [r1]
    load r2, [r1 + 0x100200]
    load r2, [r1 + 0x200400]
    load r2, [r1 + 0x300600]
    add r1, r1, 64
    and r1, r1, 0xfffff
    jump main
  """

test "loads that overflow the queue back off, even for a drop in the warm-up" with scenarios {
  with_tool(() => {
    write_file("a.asm", four_arrays_source)
    ended = run_command("run a.asm --max-steps 3500 --warm-up 1400 --blame")
    expect ended.exit_code == 1 and ended.stdout == """
      Warm-up: 1,400 instructions, 12,510 cycles

      Cycles in each routine
      routine  instructions  no guesses  - saved  + crowding  + bus  = cycles  change
      main            2,100     122,100  105,884           0    294    16,510  -86.5%
      (all)           2,100     122,100  105,884           0    294    16,510  -86.5%

      Guesses made by each load
      load    issued  timely  late  unused  harmful  dropped  reach  back-offs  pattern
      main+0     278     153   119       6        0       16      8          7  +64
      main+1     279     131   146       2        0       23      4          7  +64
      main+2     301     281     6      14        0        9     16          0  +64
      main+3     278     139   133       6        0       24      8          7  +64

      Misses, and cycles saved or lost, at each load and store
      access  instruction               runs  misses  no guesses   saved  crowding  bus
      main+0  load r2, [r1]              300     133         300  27,420         0   12
      main+1  load r2, [r1 + 0x100200]   300     169         300  24,612         0   59
      main+2  load r2, [r1 + 0x200400]   300      13         300  29,246         0   32
      main+3  load r2, [r1 + 0x300600]   300     155         300  24,606         0  191

      Whose guesses saved or cost cycles
      load    access   saved  crowding  bus      net
      main+3  (all)   24,606         0   40  -24,566
      main+3  main+2       0         0   20      +20
      main+3  main+0       0         0   12      +12
      main+3  main+3  24,606         0    8  -24,598
      main+1  (all)   24,612         0   22  -24,590
      main+1  main+2       0         0    9       +9
      main+1  main+3       0         0    8       +8
      main+1  main+1  24,612         0    5  -24,607
      main+0  (all)   27,420         0    7  -27,413
      main+0  main+3       0         0    7       +7
      main+0  main+0  27,420         0    0  -27,420
      main+2  (all)   29,246         0  225  -29,021
      main+2  main+3       0         0  168     +168
      main+2  main+1       0         0   54      +54
      main+2  main+2  29,246         0    3  -29,243

      """
  })
}

test "loads that overflow the queue stop at a reach of 1, and never pause" with scenarios {
  with_tool(() => {
    write_file("a.asm", four_arrays_source)
    ended = run_command("run a.asm --max-steps 700 --queue 1")
    expect ended.exit_code == 1 and ended.stdout == """
      Cycles in each routine
      routine  instructions  no guesses  - saved  + crowding  + bus  = cycles  change
      main              700      40,700   21,953           0    102    18,849  -53.7%
      (all)             700      40,700   21,953           0    102    18,849  -53.7%

      Guesses made by each load
      load    issued  timely  late  unused  harmful  dropped  reach  back-offs  pattern
      main+0      65      41    24       0        0       33      1          1  +64
      main+1      65      40    24       1        0       33      1          1  +64
      main+2      61      38    22       1        0       37      1          1  +64
      main+3      63      37    25       1        0       35      1          1  +64

      Misses, and cycles saved or lost, at each load and store
      access  instruction               runs  misses  no guesses  saved  crowding  bus
      main+0  load r2, [r1]              100      59         100  5,621         0   17
      main+1  load r2, [r1 + 0x100200]   100      60         100  5,665         0   37
      main+2  load r2, [r1 + 0x200400]   100      62         100  5,283         0   29
      main+3  load r2, [r1 + 0x300600]   100      63         100  5,384         0   19

      """
  })
}

const one_array_source = """
  main:
    set r2, 12800
  .next:
    load r3, [r1]
    add r1, r1, 64
    blt r1, r2, .next
    halt
  """

test "a drop just after a rise isn't held against a load" with scenarios {
  with_tool(() => {
    write_file("a.asm", one_array_source)
    ended = run_command("run a.asm --queue 4 --interval 4")
    expect ended.exit_code == 0 and ended.stdout == """
      Cycles in each routine
      routine  instructions  no guesses  - saved  + crowding  + bus  = cycles  change
      main              602      20,602   16,121           0      9     4,490  -78.2%
      (all)             602      20,602   16,121           0      9     4,490  -78.2%

      Guesses made by each load
      load    issued  timely  late  unused  harmful  dropped  reach  back-offs  pattern
      main+1     191      68   107      16        0       22     16          2  +64

      Misses, and cycles saved or lost, at each load and store
      access  instruction    runs  misses  no guesses   saved  crowding  bus
      main+1  load r3, [r1]   200     132         200  16,121         0    9

      """
  })
}
