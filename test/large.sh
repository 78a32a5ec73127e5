#!/bin/sh
# Runs large inputs through the built program, $PROGRAM. It runs in an empty folder.
set -eu

# In every row of the guesses' table, the four outcomes have to add up to the guesses issued.
expect_balanced() {
  tr -d , < "$1" | awk -v loads="$2" '
    /^load +issued / { inside = 1; next }
    /^$/ { inside = 0 }
    inside { rows += 1; if ($2 != $3 + $4 + $5 + $6) wrong = 1 }
    END { exit wrong || rows != loads }'
}

# Writes every word of RAM, and then adds them all up.
cat > fill_and_sum.asm <<'SOURCE'
fill:
  set r3, input
.next:
  store r2, [r2]
  add r2, r2, 4
  blt r2, r3, .next
sum:
  set r2, 0
.next:
  load r4, [r2]
  add r1, r1, r4
  add r2, r2, 4
  blt r2, r3, .next
  store r1, [print]
  halt
SOURCE

# The sum of 0, 4, 8... up to 2^24 is 2^45 - 2^23, which wraps to 2^32 - 2^23.
for options in '' '--reach 0' '--sets 262144 --ways 1' '--sets 1 --ways 1 --fixed' \
  '--latency 1000000 --interval 1000000' '--latency 1000000 --interval 1 --reach 256 --queue 256'
do
  "$PROGRAM" run fill_and_sum.asm $options > out
  [ "$(head -n 1 out)" = 4286578688 ]
  expect_balanced out 1
done

# A program with 100,000 loads, each of which runs four times with a stride.
awk 'BEGIN {
  print "main: set r2, 256\n.again:"
  for (n = 0; n < 100000; n++) print "load r3, [r1 + " n * 128 "]"
  print "add r1, r1, 64\nblt r1, r2, .again\nhalt"
}' > many_loads.asm
"$PROGRAM" assemble many_loads.asm -o many_loads.bin
"$PROGRAM" run many_loads.bin > out
expect_balanced out 100000
"$PROGRAM" list many_loads.bin > listed.asm
"$PROGRAM" assemble listed.asm -o listed.bin
cmp many_loads.bin listed.bin

# Each of 200,000 routines' names is checked against those before it.
awk 'BEGIN { for (n = 0; n < 200000; n++) print "f" n ": halt" }' > many_routines.asm
"$PROGRAM" assemble many_routines.asm -o many_routines.bin
timeout 20 "$PROGRAM" list many_routines.bin > listed.asm
"$PROGRAM" assemble listed.asm -o listed.bin
cmp many_routines.bin listed.bin

# Skips 40,000 bytes of input at one for each instruction, and then echoes the next 50,000. Nearly
# all of the 100 MB that it's offered has to be left in the pipe, and so not held in memory.
awk 'BEGIN {
  print "main:"
  for (n = 0; n < 40000; n++) print "load r1, [input]"
  print "set r2, 50000\n.next: load r1, [input]\nstore r1, [output]"
  print "sub r2, r2, 1\nbne r2, r0, .next\nhalt"
}' > echo.asm
seq 100000 > numbers
{ cat numbers; head -c 100000000 /dev/zero; } | {
  "$PROGRAM" run echo.asm --input - > out
  [ "$(wc -c)" -ge 100000000 ]
}
head -c 90000 numbers | tail -c 50000 | cmp -n 50000 - out

# Each access's rows in the --blame table have to add up to its saved, crowding and bus.
expect_all_charged() {
  tr -d , < "$1" | awk '
    /^access / { table = "costs"; next }
    /^load +access / { table = "blame"; next }
    /^$/ { table = "" }
    table == "costs" { for (n = 0; n < 3; n++) left[$1, n] = $(NF - n) }
    table == "blame" && $2 != "(all)" { rows += 1; for (n = 0; n < 3; n++) left[$2, n] -= $(5 - n) }
    END { for (key in left) if (left[key] != 0) exit 1; exit rows == 0 }'
}

for options in '' '--sets 1 --ways 1 --fixed' '--latency 1000000 --interval 1000000' \
  '--reach 0 --reach-for sum=262144 --fixed'
do
  "$PROGRAM" run fill_and_sum.asm --blame $options > out
  expect_all_charged out
done

# Every tenth of the 100,000 loads gets a limit of 0, and then is never charged.
limits=$(awk 'BEGIN { for (n = 10; n <= 100000; n += 10) print "--reach-for main+" n "=0" }')
"$PROGRAM" run many_loads.bin --blame --interval 100 --reach-for main=262144 $limits > out
expect_all_charged out
sed -n '/^Whose/,$p' out | awk '$1 ~ /0$/ { exit 1 }'

# A warm-up's instructions and cycles, added to those of the rest, have to be the whole run's.
totals() {
  tr -d , < "$1" | awk '
    /^Warm-up: / { steps = $2; cycles = $4 }
    /^\(all\) / { printf "%.0f %.0f\n", steps + $2, cycles + $7 }'
}

# Takes the number of loads, the warm-up, and then the rest of the command.
expect_warm_up_adds_up() {
  loads=$1 warm_up=$2
  shift 2
  "$PROGRAM" run "$@" > whole
  "$PROGRAM" run "$@" --blame --warm-up "$warm_up" > out
  grep -q '^Warm-up: ' out
  [ "$(totals out)" = "$(totals whole)" ]
  expect_balanced out "$loads"
}

for options in '--sets 131072 --ways 1' '--latency 1000000 --interval 1 --reach 256 --fixed'
do
  expect_warm_up_adds_up 1 20000000 fill_and_sum.asm $options
  expect_all_charged out
done

expect_warm_up_adds_up 100000 250000 many_loads.bin --interval 100
expect_all_charged out

# If the cache holds all of RAM, there's nothing left to guess, and so nothing to charge.
expect_warm_up_adds_up 1 20000000 fill_and_sum.asm --sets 262144 --ways 1
tail -n 1 out | grep -q '^load  *access '
