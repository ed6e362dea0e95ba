#!/bin/sh
# Runs searches that are too large for the other tests, on real threads and in limited memory.
set -eu

# Checks the exit code and one line of a run, and leaves its output in the file out.
expect() {
  expected_code=$1
  expected_text=$2
  shift 2
  code=0
  "$@" > out || code=$?
  if [ "$code" != "$expected_code" ] || ! grep -qF -- "$expected_text" out; then
    echo "$*: expected exit code $expected_code and '$expected_text', but got $code: $(cat out)"
    exit 1
  fi
}

faults='--loss --duplication'
largest="--bits 8 --send-window 32 --receive-window 32 --acks selective --capacity 8 $faults"

# Three bits are enough for selective repeat with windows of four.
expect 0 'Explored 14,031,052 states' "$PROGRAM" --bits 3 --send-window 4 --receive-window 4 \
  --acks selective --capacity 4 $faults

# The story is the same on one core as on all of them.
broken="--bits 3 --send-window 5 --receive-window 4 --capacity 3 $faults"
expect 1 'WRONG DELIVERY' "$PROGRAM" $broken
mv out on-all-cores
expect 1 'WRONG DELIVERY' env STET_CORES=1 "$PROGRAM" $broken
diff on-all-cores out

# A long story, for the widest numbers, plays again from its words.
expect 1 'WRONG DELIVERY in 769 steps' "$PROGRAM" --bits 8 --reordering any
words=$(sed -n "s/.*--replay '\(.*\)'/\1/p" out)
expect 1 'WRONG DELIVERY in 769 steps' "$PROGRAM" --bits 8 --reordering any --replay "$words"

# The largest design runs out of room, whichever limit it meets first.
expect 3 'more states than --max-states' "$PROGRAM" $largest --reordering 15 --max-states 2000000
expect 3 'more states than fit in memory' env STET_MEMORY=64M "$PROGRAM" $largest --reordering 15
