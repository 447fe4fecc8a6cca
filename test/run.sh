#!/bin/sh
# Tests the output and exit codes of the built program, $PROGRAM. It runs in an empty folder.
set -eu

# Runs a command, saves what it prints in the files out and err, and checks its exit code.
expect_exit() {
  expected_code=$1
  shift
  code=0
  "$@" > out 2> err || code=$?
  if [ "$code" != "$expected_code" ]; then
    echo "$*: expected exit code $expected_code, but got $code: $(cat err)"
    exit 1
  fi
}

expect_text() {
  grep -qF -- "$2" "$1" || { echo "expected '$2' in $1, but got: $(cat "$1")"; exit 1; }
}

expect_exit 0 "$PROGRAM" --motor 1rph --period '12 hours' 10 12 36 40
expect_text out 'the train is exact'

expect_exit 2 "$PROGRAM" --motor 1rph --period moon 10 1626
expect_text err 'would overflow'

# A box file can be a pipe, but not a folder.
expect_exit 0 sh -c 'echo "@M1 10 20" | "$PROGRAM" --motor 1h --period 2h --box /dev/stdin'
expect_text out '(pitch m1)'
mkdir drawer
expect_exit 2 "$PROGRAM" --motor 1h --period 2h --box drawer 10 20
expect_text err "can't read drawer"

# The program's limits let it read every box file, and not just the last.
echo 15 > one
echo 60 > drawer/two
expect_exit 0 sh -c 'echo 7 | "$PROGRAM" --motor 1h --period 4h -b one -b /dev/stdin -b drawer/two'
expect_text out 'the train is exact'

# A report that can't be written has its own exit code.
if [ -w /dev/full ]; then
  expect_exit 3 sh -c '"$PROGRAM" --motor 1h --period 2h 10 20 > /dev/full'
  expect_text err 'the output is incomplete'
fi

expect_exit 0 "$PROGRAM" --help
expect_text out usage
expect_text out TEETH@PITCH
expect_text out --box
expect_text out 'Every --box adds'
expect_text out '--turn WAY'
