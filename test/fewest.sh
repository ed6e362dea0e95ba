#!/bin/sh
# Runs --fewest on the largest inputs, in limited memory, and with a reader that doesn't wait.
set -eu

# Checks the exit code and the last line of a run, and leaves its output in the file out.
expect() {
  expected_code=$1
  expected_line=$2
  shift 2
  code=0
  "$@" > out || code=$?
  if [ "$code" != "$expected_code" ] || [ "$(tail -n 1 out)" != "$expected_line" ]; then
    echo "$*: expected exit code $expected_code and '$expected_line', but got $code: $(cat out)"
    exit 1
  fi
}

expect_line() {
  grep -qxF -- "$1" out || { echo "expected the line '$1', but got: $(cat out)"; exit 1; }
}

# Every width is flawed once a packet can be overtaken, and none is searched on a third wire.
expect 1 'NONE: nothing up to 256 numbers is safe, on a wire that holds 8.' \
  "$PROGRAM" --fewest --numbers 256 --capacity 8 --reordering any
expect_line 'Wire holds 1: safe with 2 numbers'
expect_line 'Without --fewest, and with --numbers 256 --capacity 2:'
expect_line 'WRONG DELIVERY in 769 steps'

# Try after try fills the memory, and each gives it back.
largest='--bits 8 --send-window 32 --receive-window 32 --acks selective --capacity 8 --loss
  --duplication --reordering 15'
expect 3 'It takes at least 4 bits, on a wire that holds 8.' \
  env STET_MEMORY=32M "$PROGRAM" --fewest $largest
expect_line 'Wire holds 8: flawed with 1 to 3 bits, unfinished with 4 to 8 bits'
expect_line 'UNFINISHED: there are more states than fit in memory.'

# With a limit on steps, a wire's tries end long before the widths do.
expect 0 'It takes at least 7 numbers, on a wire that holds 8.' \
  "$PROGRAM" --fewest --numbers 256 ${largest#--bits 8} --max-steps 8
expect_line 'Wire holds 8: flawed with 2 to 6 numbers, no flaw in up to 8 steps with 7 numbers'

# If that limit is too long to fit, the room isn't filled again for each wider width.
expect 3 'It takes at least 9 numbers, on a wire that holds 4.' \
  "$PROGRAM" --fewest --numbers 158 --acks selective --capacity 4 --reordering 13 --duplication \
  --restarts receiver --max-steps 24 --max-states 20000000
expect_line 'Wire holds 3: flawed with 2 to 8 numbers, no flaw in up to 24 steps with 9 numbers'
expect_line 'Wire holds 4: flawed with 2 to 8 numbers, unfinished with 9 numbers'
expect_line 'Without --fewest, and with --numbers 8 --capacity 2:'
expect_line 'WRONG DELIVERY in 24 steps'
expect_line 'No story of up to 19 steps has a flaw with 9 numbers, but a longer one may.'

# Nor is the memory, in the largest design with the longest limit.
expect 3 'It takes at least 4 bits, on a wire that holds 8.' \
  env STET_MEMORY=32M "$PROGRAM" --fewest $largest --max-steps 1000000
[ "$(grep -c '^Wire holds .: flawed with 1 to 3 bits, unfinished with 4 bits$' out)" = 8 ]

# The answer stands, whether or not there's room to draw the story.
deep='--numbers 18 --send-window 8 --receive-window 8 --reordering 2 --loss'
none='NONE: nothing up to 18 numbers is safe, on a wire that holds 2.'
expect 1 "$none" env STET_MEMORY=64M "$PROGRAM" --fewest $deep
expect_line 'Without --fewest, and with --numbers 18 --capacity 2:'
expect_line "A dead end was seen after 44 steps, but there's no room to draw it."
expect 1 "$none" env STET_MEMORY=128M "$PROGRAM" --fewest $deep
expect_line 'DEAD END in 44 steps'

# A wire's line comes as soon as it's known, so the reader has gone before the later ones are done.
{
  code=0
  STET_MEMORY=128M "$PROGRAM" --fewest $largest 2> err || code=$?
  echo "$code" > code
} | head -n 5 > out
expect_line 'Wire holds 1: flawed with 1 to 3 bits, unfinished with 4 to 8 bits'
[ "$(cat code)" = 4 ] || { echo "expected exit code 4 for lost output, but got $(cat code)"; exit 1; }
