#!/bin/sh
# In more and more memory, a flaw is first unseen, then seen with no room to draw it, and then drawn.
set -eu

# Takes the flaw's name, its length, the depth at which it's seen, and then the options.
check() {
  flaw=$1
  length=$2
  seen_at=$3
  shift 3
  heading="$(echo "$flaw" | tr a-z A-Z) in $length steps"
  sighting="A $flaw was seen after $length steps, but there's no room to draw it."
  outcomes=
  for megabytes in 16 24 28 30 32 34 40 64 96 128; do
    code=0
    STET_MEMORY="${megabytes}M" "$PROGRAM" "$@" > out || code=$?
    depth=$(sed -n 's/^Explored .*, \([0-9]*\) steps deep.*/\1/p' out)
    outlook=$(sed -n '/^UNFINISHED: there are more states than fit in memory.$/{n;p;}' out)
    if [ "$code" = 3 ] && [ "$depth" -lt "$seen_at" ] &&
      [ "$outlook" = "No story of up to $depth steps has a flaw, but a longer one may." ]; then
      outcomes="$outcomes unseen"
    elif [ "$code" = 1 ] && [ "$depth" = "$seen_at" ] && [ "$outlook" = "$sighting" ]; then
      outcomes="$outcomes seen"
    elif [ "$code" = 1 ] && [ "$depth" -ge "$seen_at" ] && grep -qx "$heading" out; then
      outcomes="$outcomes drawn"
    else
      echo "$*: exit code $code in $megabytes MB: $(cat out)"
      exit 1
    fi
  done

  if [ "$(printf '%s\n' $outcomes | uniq | tr '\n' ' ')" != 'unseen seen drawn ' ]; then
    echo "$*: in more and more memory, its flaw is$outcomes"
    exit 1
  fi
}

# This sees its flaw without keeping levels, and runs out of room as it starts again.
check 'dead end' 44 44 --numbers 18 --send-window 8 --receive-window 8 --reordering 2 --loss

# This keeps its levels from the start.
check 'wrong delivery' 77 76 --numbers 26 --send-window 2 --receive-window 2 --capacity 3 \
  --duplication --reordering any
