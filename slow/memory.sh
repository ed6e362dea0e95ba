#!/bin/sh
# Checks that a search ends with a verdict, and stays within its memory limit. What's resident depends
# on the machine, so run this by hand, with GNU time: `PROGRAM=tmp/seqcheck slow/memory.sh`. It
# takes a few minutes.
set -eu

runs=0
failures=0

# Takes a limit in megabytes, and then the options.
check() {
  limit=$1
  shift
  code=0
  peak=$(env STET_MEMORY="${limit}M" time -q -f %M "$PROGRAM" "$@" 2>&1 > /dev/null) || code=$?
  runs=$((runs + 1))
  case $code in
    0 | 1 | 3) if [ "$peak" -le $((limit * 1024)) ]; then return; fi ;;
  esac

  echo "$*: exit code $code, and $peak KB in a limit of $limit MB"
  failures=$((failures + 1))
}

# Each level is in a few shards, and they aren't the same ones each time.
check 128 --numbers 58 --acks selective --capacity 4 --duplication --reordering any

# One batch leads to a great many cargoes that have no id yet.
check 64 --numbers 179 --send-window 4 --capacity 8 --duplication --reordering 4
check 128 --numbers 197 --receive-window 3 --capacity 8 --loss --duplication --reordering any

# A great many states are on some shortest story.
check 128 --numbers 36 --send-window 2 --receive-window 2 --capacity 3 --duplication --reordering any

# What one try leaves behind mustn't add up over hundreds of them.
check 32 --fewest --numbers 60 --send-window 4 --capacity 8 --duplication --reordering 4
for megabytes in 32 64 128; do
  check $megabytes --fewest --bits 8 --send-window 32 --receive-window 32 --acks selective \
    --capacity 8 --loss --duplication --reordering 15
  check $megabytes --fewest --numbers 18 --send-window 8 --receive-window 8 --reordering 2 --loss
done

# Between them, these end in every way, and fill memory with stems, cargoes, levels or stories.
for protocol in \
  '--numbers 12 --send-window 3 --receive-window 3' \
  '--numbers 18' \
  '--numbers 200 --send-window 2 --receive-window 2' \
  '--bits 8 --send-window 3 --acks selective' \
  '--bits 4 --send-window 6 --receive-window 6 --acks selective --restarts receiver' \
  '--bits 6 --send-window 4 --receive-window 3 --restarts both --recovery handshake' \
  '--bits 6 --send-window 32 --receive-window 32'; do
  for capacity in 2 4 8; do
    for faults in '--loss' '--duplication' '--loss --duplication'; do
      for reordering in 0 15 any; do
        for megabytes in 32 64 128; do
          check $megabytes $protocol --capacity $capacity $faults --reordering $reordering
        done
      done
    done
  done
done

echo "$failures of $runs searches failed."
[ "$failures" = 0 ]
