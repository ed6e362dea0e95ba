#!/bin/sh
# Tests the output and exit codes of the built program, $PROGRAM. It runs in an empty folder.
set -eu

# Runs the program, saves what it prints in the files out and err, and checks its exit code.
expect_exit() {
  expected_code=$1
  shift
  code=0
  "$PROGRAM" "$@" > out 2> err || code=$?
  if [ "$code" != "$expected_code" ]; then
    echo "$*: expected exit code $expected_code, but got $code: $(cat err)"
    exit 1
  fi
}

expect_text() {
  grep -qF -- "$2" "$1" || { echo "expected '$2' in $1, but got: $(cat "$1")"; exit 1; }
}

expect_exit 0 --help
expect_text out usage
expect_text out --fewest
expect_text out --max-steps

expect_exit 1 --bits 1 --send-window 2 --replay 'send send data resend data ack data'
expect_text out 'delivers A IN PLACE OF C'

expect_exit 0 --bits 2 --send-window 3 --loss --duplication
expect_text out SAFE

expect_exit 1 --bits 2 --send-window 4 --loss
expect_text out 'WRONG DELIVERY in 13 steps'

expect_exit 2 --bits 9
expect_text err '--bits must be 1 to 8'

expect_exit 3 --bits 2 --send-window 3 --max-states 10
expect_text out UNFINISHED

# Lost output has an exit code of its own, so that it isn't passed off as safe.
if [ -w /dev/full ]; then
  for options in '--bits 1' '--bits 1 --replay send' '--bits 1 --fewest' --help; do
    code=0
    "$PROGRAM" $options > /dev/full 2> err || code=$?
    [ "$code" = 4 ] || { echo "$options: expected exit code 4, but got $code"; exit 1; }
    expect_text err 'output was lost'
  done
fi
