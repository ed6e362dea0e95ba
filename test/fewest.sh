#!/bin/sh
# Runs --fewest on the largest inputs, in limited memory, and with a reader that doesn't wait.
set -eu
. "$(dirname "$0")/helpers.sh"

# Every width is flawed once a packet can be overtaken, and none is searched on a third wire.
expect_exit 1 "$PROGRAM" --fewest --numbers 256 --capacity 8 --reordering any
expect_last_line 'NONE: nothing up to 256 numbers is safe, on a wire that holds 8.'
expect_line 'Wire holds 1: safe with 2 numbers'
expect_line 'Without --fewest, and with --numbers 256 --capacity 2:'
expect_line 'WRONG DELIVERY in 769 steps'

# Try after try fills the memory, and each gives it back.
expect_exit 3 env STET_MEMORY=32M "$PROGRAM" --fewest --bits 8 $largest
expect_last_line 'It takes at least 4 bits, on a wire that holds 8.'
expect_line 'Wire holds 8: flawed with 1 to 3 bits, unfinished with 4 to 8 bits'
expect_line 'UNFINISHED: there are more states than fit in memory.'

# With a limit on steps, a wire's tries end long before the widths do.
expect_exit 0 "$PROGRAM" --fewest --numbers 256 $largest --max-steps 8
expect_last_line 'It takes at least 7 numbers, on a wire that holds 8.'
expect_line 'Wire holds 8: flawed with 2 to 6 numbers, no flaw in up to 8 steps with 7 numbers'

# If that limit is too long to fit, the room isn't filled again for each wider width.
expect_exit 3 "$PROGRAM" --fewest --numbers 158 --acks selective --capacity 4 --reordering 13 \
  --duplication --restarts receiver --max-steps 24 --max-states 20000000
expect_last_line 'It takes at least 9 numbers, on a wire that holds 4.'
expect_line 'Wire holds 3: flawed with 2 to 8 numbers, no flaw in up to 24 steps with 9 numbers'
expect_line 'Wire holds 4: flawed with 2 to 8 numbers, unfinished with 9 numbers'
expect_line 'Without --fewest, and with --numbers 8 --capacity 2:'
expect_line 'WRONG DELIVERY in 24 steps'
expect_line 'No story of up to 19 steps has a flaw with 9 numbers, but a longer one may.'

# Nor is the memory, in the largest design with the longest limit.
expect_exit 3 env STET_MEMORY=32M "$PROGRAM" --fewest --bits 8 $largest --max-steps 1000000
expect_last_line 'It takes at least 4 bits, on a wire that holds 8.'
[ "$(grep -c '^Wire holds .: flawed with 1 to 3 bits, unfinished with 4 bits$' out)" = 8 ]

# The answer stands, whether or not there's room to draw the story.
none='NONE: nothing up to 18 numbers is safe, on a wire that holds 2.'
expect_exit 1 env STET_MEMORY=64M "$PROGRAM" --fewest $deep
expect_last_line "$none"
expect_line 'Without --fewest, and with --numbers 18 --capacity 2:'
expect_line "A dead end was seen after 44 steps, but there's no room to draw it."
expect_exit 1 env STET_MEMORY=128M "$PROGRAM" --fewest $deep
expect_last_line "$none"
expect_line 'DEAD END in 44 steps'

# Runs a command whose reader leaves after five lines, and returns that command's exit code.
first_five_lines() {
  {
    "$@" && echo 0 > code || echo $? > code
  } | head -n 5
  return "$(cat code)"
}

# A wire's line comes as soon as it's known, so the reader has gone before the later ones are done.
expect_exit 4 first_five_lines env STET_MEMORY=128M "$PROGRAM" --fewest --bits 8 $largest
expect_line 'Wire holds 1: flawed with 1 to 3 bits, unfinished with 4 to 8 bits'
