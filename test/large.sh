#!/bin/sh
# Runs searches that are too large for the other tests, on real threads and in limited memory.
set -eu

# Checks the exit code and one line of a run, and leaves its output in the file out.
expect() {
  expected_code=$1
  expected_text=$2
  shift 2
  code=0
  "$@" > out || code=$?
  if [ "$code" != "$expected_code" ] || ! grep -qF -- "$expected_text" out; then
    echo "$*: expected exit code $expected_code and '$expected_text', but got $code: $(cat out)"
    exit 1
  fi
}

faults='--loss --duplication'
largest="--bits 8 --send-window 32 --receive-window 32 --acks selective --capacity 8 $faults"

# Three bits are enough for selective repeat with windows of four.
expect 0 'Explored 14,031,052 states' "$PROGRAM" --bits 3 --send-window 4 --receive-window 4 \
  --acks selective --capacity 4 $faults

# These answers are from an earlier version, which tried every step from one state at a time.
expect 0 'Explored 20,389,364 states of 2 words, 53 steps deep' "$PROGRAM" --bits 4 \
  --send-window 8 --receive-window 8 --acks selective $faults
expect 1 'Explored 39,081,868 states of 2 words, 47 steps deep' "$PROGRAM" --bits 4 \
  --send-window 9 --receive-window 8 --capacity 3 $faults
[ "$(grep -o 'lose-\|dup-' out | wc -l)" -eq 4 ]
expect 3 'Explored 48,990,453 states of 2 words, 24 steps deep' "$PROGRAM" --bits 4 \
  --send-window 4 --receive-window 4 --acks selective --capacity 3 --reordering 2 $faults
expect 0 'Explored 4,192,368 states of 2 words, 72 steps deep' "$PROGRAM" --bits 4 \
  --send-window 4 --receive-window 4 --capacity 4 --restarts both --recovery handshake $faults
expect 1 'Explored 4,945,534 states of 1 word, 86 steps deep' "$PROGRAM" --bits 4 \
  --send-window 6 --receive-window 6 --acks selective --restarts receiver --loss
grep -q 'DEAD END in 6 steps' out

# So are these, whose wires have too many cargoes for a grid's near tiles, or for the tables.
expect 0 'Explored 4,356,424 states of 2 words, 36 steps deep' "$PROGRAM" --bits 3 \
  --send-window 3 --receive-window 2 --capacity 7 --loss
expect 3 'Explored 8,961,459 states of 3 words, 14 steps deep' "$PROGRAM" --bits 5 \
  --capacity 8 --reordering 15 --max-states 10000000 $faults

# This loses a block far from the start.
expect 1 'DEAD END in 39 steps' "$PROGRAM" --bits 4 --send-window 7 --receive-window 7 \
  --reordering 2 --loss

# The story is the same on one core as on all of them.
broken="--bits 3 --send-window 5 --receive-window 4 --capacity 3 $faults"
expect 1 'WRONG DELIVERY' "$PROGRAM" $broken
mv out on-all-cores
expect 1 'WRONG DELIVERY' env STET_CORES=1 "$PROGRAM" $broken
diff on-all-cores out

# A long story, for the widest numbers, plays again from its words.
expect 1 'WRONG DELIVERY in 769 steps' "$PROGRAM" --bits 8 --reordering any
words=$(sed -n "s/.*--replay '\(.*\)'/\1/p" out)
expect 1 'WRONG DELIVERY in 769 steps' "$PROGRAM" --bits 8 --reordering any --replay "$words"

# The largest design runs out of room, whichever limit it meets first.
expect 3 'more states than --max-states' "$PROGRAM" $largest --reordering 15 --max-states 2000000
expect 3 'more states than fit in memory' env STET_MEMORY=64M "$PROGRAM" $largest --reordering 15

# It passes in few enough steps, and the most steps are as good as no limit.
expect 0 'NO FLAW in any story of up to 8 steps.' "$PROGRAM" $largest --reordering 15 --max-steps 8
expect 3 'more states than fit in memory' env STET_MEMORY=64M "$PROGRAM" $largest --reordering 15 \
  --max-steps 1000000

# A long story is found just if it's within the limit.
expect 0 'NO FLAW in any story of up to 768 steps.' "$PROGRAM" --bits 8 --reordering any --max-steps 768
expect 1 'WRONG DELIVERY in 769 steps' "$PROGRAM" --bits 8 --reordering any --max-steps 769

# A dead end at the limit is a flaw, whether or not there's room to draw it.
deep='--numbers 18 --send-window 8 --receive-window 8 --reordering 2 --loss'
expect 0 'NO FLAW in any story of up to 43 steps.' env STET_MEMORY=40M "$PROGRAM" $deep --max-steps 43
expect 1 'A dead end was seen after 44 steps' env STET_MEMORY=40M "$PROGRAM" $deep --max-steps 44
expect 1 'No story of up to 44 steps has a wrong delivery.' "$PROGRAM" $deep --max-steps 44
