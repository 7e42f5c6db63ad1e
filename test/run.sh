#!/bin/sh
# Tests the output and exit codes of the built program, $PROGRAM. It runs in an empty folder.
set -eu

# Runs a command, saves what it prints in the files out and err, and checks its exit code.
expect_exit() {
  expected_code=$1
  shift
  code=0
  "$@" > out 2> err || code=$?
  if [ "$code" != "$expected_code" ]; then
    echo "$*: expected exit code $expected_code, but got $code: $(cat err)"
    exit 1
  fi
}

expect_text() {
  grep -qF -- "$2" "$1" || { echo "expected '$2' in $1, but got: $(cat "$1")"; exit 1; }
}

expect_exit 0 "$PROGRAM" --radius 10 --min-metal 0.2 3 3 3 3 3 3
expect_text out 'Gap: 7.000 mm'

expect_exit 1 "$PROGRAM" --radius 10 --min-metal 7.5 3 3 3 3 3 3
expect_text err '0.500 mm short'
test ! -s out

expect_exit 2 "$PROGRAM" --radius 10 3 3
expect_text err 'min-metal is needed'

expect_exit 0 "$PROGRAM" --help
expect_text out usage
expect_text out 'or fit for the smallest'
expect_text out 'or fit for the shortest'
expect_text out 'A refusal offers'
expect_text out '-s, --surface MM'

if [ -w /dev/full ]; then
  expect_exit 3 sh -c '"$PROGRAM" --radius 10 --min-metal 0.2 3 3 > /dev/full'
  expect_text err 'output was lost'

  for option in --help -h; do
    expect_exit 3 sh -c '"$PROGRAM" "$0" > /dev/full' "$option"
    expect_text err 'output was lost'
  done
fi
