#!/bin/sh
# Runs long loops that fill the queue through the built program, $PROGRAM, in an empty folder.
set -eu

# Four loads that overflow the default queue have to settle on a reach that fits it.
cat > four_arrays.asm <<'SOURCE'
main:
  load r2, [r1]
  load r2, [r1 + 0x100200]
  load r2, [r1 + 0x200400]
  load r2, [r1 + 0x300600]
  add r1, r1, 64
  and r1, r1, 0xfffff
  jump main
SOURCE
code=0
"$PROGRAM" run four_arrays.asm --max-steps 2000000 > out 2> err || code=$?
[ "$code" = 1 ]
diff - out <<'REPORT'
Cycles in each routine
routine  instructions   no guesses      - saved  + crowding    + bus    = cycles  change
main        2,000,000  116,285,800  101,559,755           0  260,576  14,986,621  -87.1%
(all)       2,000,000  116,285,800  101,559,755           0  260,576  14,986,621  -87.1%

Guesses made by each load
load     issued   timely    late  unused  harmful  dropped  reach  back-offs  pattern
main+0  271,844  185,671  86,064     109        0   13,975      4      4,793  +64
main+1  270,953  180,000  90,830     123        0   14,854      4      5,008  +64
main+2  271,680  182,203  89,370     107        0   14,090      4      4,931  +64
main+3  271,118  179,994  90,977     147        0   14,683      8      4,994  +64

Misses, and cycles saved or lost, at each load and store
access  instruction                  runs   misses  no guesses       saved  crowding     bus
main+0  load r2, [r1]             285,715  100,083     285,715  25,604,001         0  49,011
main+1  load r2, [r1 + 0x100200]  285,715  105,715     285,715  25,344,689         0  68,359
main+2  load r2, [r1 + 0x200400]  285,714  103,488     285,714  25,379,982         0  68,479
main+3  load r2, [r1 + 0x300600]  285,714  105,704     285,714  25,231,083         0  74,727
REPORT

# Each of the runs below takes under a second, but would take minutes if the queue were searched.
run_quickly() {
  timeout 20 "$PROGRAM" run "$@" > out || { echo "run $*: it failed, or took too long"; exit 1; }
}

# Reads all of RAM ten times.
cat > ten_passes.asm <<'SOURCE'
main:
  set r2, input
  set r4, 10
.pass:
  set r1, 0
.line:
  load r3, [r1]
  add r1, r1, 64
  blt r1, r2, .line
  sub r4, r4, 1
  bne r4, r0, .pass
  halt
SOURCE
run_quickly ten_passes.asm --reach 262144 --queue 262144
diff - out <<'REPORT'
Cycles in each routine
routine  instructions   no guesses      - saved  + crowding  + bus    = cycles  change
main        7,864,353  270,008,353  243,790,324           0      0  26,218,029  -90.3%
(all)       7,864,353  270,008,353  243,790,324           0      0  26,218,029  -90.3%

Guesses made by each load
load       issued  timely       late  unused  harmful  dropped    reach  back-offs  pattern
main+3  2,621,410       0  2,621,410       0        0        0  262,144          0  +64

Misses, and cycles saved or lost, at each load and store
access  instruction         runs     misses  no guesses        saved  crowding  bus
main+3  load r3, [r1]  2,621,440  2,621,440   2,621,440  243,790,324         0    0
REPORT

# A shorter reach and queue still keep the bus busy, so only the final reach is different.
run_quickly ten_passes.asm --reach 32768 --queue 32768
diff - out <<'REPORT'
Cycles in each routine
routine  instructions   no guesses      - saved  + crowding  + bus    = cycles  change
main        7,864,353  270,008,353  243,790,324           0      0  26,218,029  -90.3%
(all)       7,864,353  270,008,353  243,790,324           0      0  26,218,029  -90.3%

Guesses made by each load
load       issued  timely       late  unused  harmful  dropped   reach  back-offs  pattern
main+3  2,621,410       0  2,621,410       0        0        0  32,768          0  +64

Misses, and cycles saved or lost, at each load and store
access  instruction         runs     misses  no guesses        saved  crowding  bus
main+3  load r3, [r1]  2,621,440  2,621,440   2,621,440  243,790,324         0    0
REPORT

# The first load keeps the queue long, so the second's guesses are wanted while they're deep in it.
cat > overtaken.asm <<'SOURCE'
main:
  set r2, 0x800000
  set r4, 5
.pass:
  set r1, 0
.line:
  load r3, [r1]
  load r3, [r1 + 0x800000]
  add r1, r1, 64
  blt r1, r2, .line
  sub r4, r4, 1
  bne r4, r0, .pass
  halt
SOURCE
run_quickly overtaken.asm --fixed --interval 100 --queue 262144 --reach 131072 \
  --reach-for main+4=4096
diff - out <<'REPORT'
Cycles in each routine
routine  instructions   no guesses     - saved  + crowding       + bus     = cycles  change
main        2,621,458  133,693,458  65,480,927           0  62,859,586  131,072,117   -2.0%
(all)       2,621,458  133,693,458  65,480,927           0  62,859,586  131,072,117   -2.0%

Guesses made by each load
load     issued   timely  late  unused  harmful  dropped    reach  back-offs  pattern
main+3  655,363  654,768   593       2        0   92,882  131,072          0  +64
main+4      585        0   585       0        0  580,452    4,096          0  +64

Misses, and cycles saved or lost, at each load and store
access  instruction                  runs   misses  no guesses       saved  crowding         bus
main+3  load r3, [r1]             655,360   74,912     655,360  58,046,587         0   7,134,328
main+4  load r3, [r1 + 0x800000]  655,360  581,040     655,360   7,434,340         0  55,725,258
REPORT
