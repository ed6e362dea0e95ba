#!/bin/sh
# Tests the output and exit codes of the built program, $PROGRAM. It runs in an empty folder.
set -eu
. "$(dirname "$0")/helpers.sh"

expect_exit 0 "$PROGRAM" --help
expect_text usage
expect_text --fewest
expect_text --max-steps

expect_exit 1 "$PROGRAM" --bits 1 --send-window 2 --replay 'send send data resend data ack data'
expect_text 'delivers A IN PLACE OF C'

expect_exit 0 "$PROGRAM" --bits 2 --send-window 3 --loss --duplication
expect_text SAFE

expect_exit 1 "$PROGRAM" --bits 2 --send-window 4 --loss
expect_text 'WRONG DELIVERY in 13 steps'

expect_exit 2 "$PROGRAM" --bits 9
expect_error '--bits must be 1 to 8'

expect_exit 3 "$PROGRAM" --bits 2 --send-window 3 --max-states 10
expect_text UNFINISHED

to_full_disk() { "$@" > /dev/full; }

# Lost output has an exit code of its own, so that it isn't passed off as safe.
if [ -w /dev/full ]; then
  for options in '--bits 1' '--bits 1 --replay send' '--bits 1 --fewest' --help; do
    expect_exit 4 to_full_disk "$PROGRAM" $options
    expect_error 'output was lost'
  done
fi
