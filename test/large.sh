#!/bin/sh
# Runs searches that are too large for the other tests, on real threads and in limited memory.
set -eu
. "$(dirname "$0")/helpers.sh"

faults='--loss --duplication'

# Three bits are enough for selective repeat with windows of four.
expect_exit 0 "$PROGRAM" --bits 3 --send-window 4 --receive-window 4 --acks selective --capacity 4 \
  $faults
expect_text 'Explored 14,031,052 states'

# These answers are from an earlier version, which tried every step from one state at a time.
expect_exit 0 "$PROGRAM" --bits 4 --send-window 8 --receive-window 8 --acks selective $faults
expect_text 'Explored 20,389,364 states of 2 words, 53 steps deep'
expect_exit 1 "$PROGRAM" --bits 4 --send-window 9 --receive-window 8 --capacity 3 $faults
expect_text 'Explored 39,081,868 states of 2 words, 47 steps deep'
[ "$(grep -o 'lose-\|dup-' out | wc -l)" -eq 4 ]
expect_exit 3 "$PROGRAM" --bits 4 --send-window 4 --receive-window 4 --acks selective --capacity 3 \
  --reordering 2 $faults
expect_text 'Explored 48,990,453 states of 2 words, 24 steps deep'
expect_exit 0 "$PROGRAM" --bits 4 --send-window 4 --receive-window 4 --capacity 4 --restarts both \
  --recovery handshake $faults
expect_text 'Explored 4,192,368 states of 2 words, 72 steps deep'
expect_exit 1 "$PROGRAM" --bits 4 --send-window 6 --receive-window 6 --acks selective \
  --restarts receiver --loss
expect_text 'Explored 4,945,534 states of 1 word, 86 steps deep'
grep -q 'DEAD END in 6 steps' out

# So are these, whose wires have too many cargoes for a grid's near tiles, or for the tables.
expect_exit 0 "$PROGRAM" --bits 3 --send-window 3 --receive-window 2 --capacity 7 --loss
expect_text 'Explored 4,356,424 states of 2 words, 36 steps deep'
expect_exit 3 "$PROGRAM" --bits 5 --capacity 8 --reordering 15 --max-states 10000000 $faults
expect_text 'Explored 8,961,459 states of 3 words, 14 steps deep'

# This loses a block far from the start.
expect_exit 1 "$PROGRAM" --bits 4 --send-window 7 --receive-window 7 --reordering 2 --loss
expect_text 'DEAD END in 39 steps'

# The story is the same on one core as on all of them.
broken="--bits 3 --send-window 5 --receive-window 4 --capacity 3 $faults"
expect_exit 1 "$PROGRAM" $broken
expect_text 'WRONG DELIVERY'
mv out on-all-cores
expect_exit 1 env STET_CORES=1 "$PROGRAM" $broken
expect_text 'WRONG DELIVERY'
diff on-all-cores out

# A long story, for the widest numbers, plays again from its words.
expect_exit 1 "$PROGRAM" --bits 8 --reordering any
expect_text 'WRONG DELIVERY in 769 steps'
words=$(sed -n "s/.*--replay '\(.*\)'/\1/p" out)
expect_exit 1 "$PROGRAM" --bits 8 --reordering any --replay "$words"
expect_text 'WRONG DELIVERY in 769 steps'

# The largest design runs out of room, whichever limit it meets first.
expect_exit 3 "$PROGRAM" --bits 8 $largest --max-states 2000000
expect_text 'more states than --max-states'
expect_exit 3 env STET_MEMORY=64M "$PROGRAM" --bits 8 $largest
expect_text 'more states than fit in memory'

# It passes in few enough steps, and the most steps are as good as no limit.
expect_exit 0 "$PROGRAM" --bits 8 $largest --max-steps 8
expect_text 'NO FLAW in any story of up to 8 steps.'
expect_exit 3 env STET_MEMORY=64M "$PROGRAM" --bits 8 $largest --max-steps 1000000
expect_text 'more states than fit in memory'

# A long story is found just if it's within the limit.
expect_exit 0 "$PROGRAM" --bits 8 --reordering any --max-steps 768
expect_text 'NO FLAW in any story of up to 768 steps.'
expect_exit 1 "$PROGRAM" --bits 8 --reordering any --max-steps 769
expect_text 'WRONG DELIVERY in 769 steps'

# A dead end at the limit is a flaw, whether or not there's room to draw it.
expect_exit 0 env STET_MEMORY=40M "$PROGRAM" $deep --max-steps 43
expect_text 'NO FLAW in any story of up to 43 steps.'
expect_exit 1 env STET_MEMORY=40M "$PROGRAM" $deep --max-steps 44
expect_text 'A dead end was seen after 44 steps'
expect_exit 1 "$PROGRAM" $deep --max-steps 44
expect_text 'No story of up to 44 steps has a wrong delivery.'
