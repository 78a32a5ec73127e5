#!/bin/sh
# Tests the output and exit codes of the built program, $PROGRAM. It runs in an empty folder.
set -eu

# Runs a command, saves what it prints in the files out and err, and checks its exit code.
expect_exit() {
  expected_code=$1
  shift
  code=0
  "$@" > out 2> err || code=$?
  if [ "$code" != "$expected_code" ]; then
    echo "$*: expected exit code $expected_code, but got $code: $(cat err)"
    exit 1
  fi
}

expect_text() {
  grep -qF -- "$2" "$1" || { echo "expected '$2' in $1, but got: $(cat "$1")"; exit 1; }
}

expect_exit 2 "$PROGRAM" list missing
expect_text err 'no such file or folder'

expect_exit 0 "$PROGRAM" --help
expect_text out usage

cat > greet.asm <<'SOURCE'
main:
  load r1, [input]
  store r1, [print]
  load r1, [0x2000000]
SOURCE
expect_exit 0 "$PROGRAM" assemble greet.asm -o greet.bin
printf A | expect_exit 1 "$PROGRAM" run greet.bin --input -
[ "$(head -n 1 out)" = 65 ]
expect_text out 'Guesses made by each load'
expect_text err "fault at main+2: there's nothing to read at 0x2000000"

# A byte program can be saved to a pipe.
mkfifo pipe
timeout 20 cat pipe > piped.bin &
expect_exit 0 "$PROGRAM" assemble greet.asm -o pipe
wait
cmp greet.bin piped.bin

# A prompt comes before the wait, and one byte answers it, though the pipe stays open.
cat > ask.asm <<'SOURCE'
main:
  set r1, 7
  store r1, [print]
  load r1, [input]
  store r1, [print]
  halt
SOURCE
mkfifo answers
timeout 20 "$PROGRAM" run ask.asm --input - 0<> answers | {
  read -r prompt
  [ "$prompt" = 7 ]
  printf A > answers
  cat > out
}
[ "$(head -n 1 out)" = 65 ]
expect_text out 'Guesses made by each load'

# This input is only open for writing, so its first read fails.
expect_exit 2 "$PROGRAM" run ask.asm --input - 0> unreadable
[ "$(cat out)" = 7 ]
expect_text err 'standard input'
