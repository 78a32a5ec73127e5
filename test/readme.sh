#!/bin/sh
# Checks README.md's figures for long runs against the built program, $PROGRAM.
set -eu
project=$(dirname "$0")/..

# Takes the change in all cycles, README.md's words for it, an example, and then the options.
expect_change() {
  change=$1 words=$2 example=$3
  shift 3
  "$PROGRAM" run "$project/examples/$example" "$@" > out 2> err || grep -q 'by --max-steps' err
  [ "$(awk '/^\(all\) / { print $NF }' out)" = "$change" ]
  grep -F "examples/$example" "$project/README.md" | grep -qF -- "$words"
}

expect_change +41.3% 'loses 41%' lasting_loss.asm --max-steps 20000000 --warm-up 10000000
expect_change -80.0% 'gains 80% with `--reach 4`' evicted_later.asm --max-steps 2000000 --reach 4
expect_change -0.0% 'issues 83 guesses, misses 285,687 times' evicted_later.asm --max-steps 2000000
grep -q '^main+0  *83 ' out
grep -q '^main+0  *load .* 285,715  *285,687 ' out

expect_change -84.6% 'leaves 39% of its guesses unused, and ends with a reach of 128' \
  long_reach.asm --max-steps 2000000 --reach 256 --queue 256
tr -d , < out | awk '
  /^load +issued / { getline; issued = $2; unused = $5; reach = $8 }
  END { exit sprintf("%.0f", 100 * unused / issued) != "39" || reach != 128 }'
