#!/bin/sh
# Tests the output and exit codes of the built program, $PROGRAM. It runs in an empty folder.
set -eu

# Runs a command, saves what it prints in the files out and err, and checks its exit code.
expect_exit() {
  expected_code=$1
  shift
  code=0
  "$@" > out 2> err || code=$?
  if [ "$code" != "$expected_code" ]; then
    echo "$*: expected exit code $expected_code, but got $code: $(cat err)"
    exit 1
  fi
}

expect_text() {
  grep -qF -- "$2" "$1" || { echo "expected '$2' in $1, but got: $(cat "$1")"; exit 1; }
}

printf 'routine 8 Drill\nurgent 1234567/1 Barn fire\n' > pages
expect_exit 0 "$PROGRAM" encode pages
expect_text out 'slot 7 address 1234567/1'
mv out recording

expect_exit 0 "$PROGRAM" decode recording
expect_text out '2 pages heard, 2 ok'

sed '/address 8/s/^00/11/' recording > damaged
expect_exit 1 "$PROGRAM" decode damaged
expect_text out 'no address  Drill'

expect_exit 2 "$PROGRAM" encode missing
expect_text err 'no such file or folder'

expect_exit 0 "$PROGRAM" --help
expect_text out usage

if [ -w /dev/full ]; then
  expect_exit 3 sh -c '"$PROGRAM" encode pages > /dev/full'
  expect_text err 'output was lost'
fi
