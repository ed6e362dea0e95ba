# What the scripts in this folder share. They run in an empty folder, and $PROGRAM is the built
# program.

# Takes an exit code and a command. Leaves what that prints in the files out and err.
expect_exit() {
  expected_code=$1
  shift
  command="$*"
  code=0
  "$@" > out 2> err || code=$?
  [ "$code" = "$expected_code" ] || fail "exit code $expected_code, not $code"
}

# These check what the last command printed.
expect_text() { grep -qF -- "$1" out || fail "'$1'"; }
expect_line() { grep -qxF -- "$1" out || fail "the line '$1'"; }
expect_last_line() { [ "$(tail -n 1 out)" = "$1" ] || fail "'$1' as the last line"; }
expect_error() { grep -qF -- "$1" err || fail "the error '$1'"; }

fail() {
  echo "$command: expected $1. It printed:"
  cat out err
  exit 1
}

# Every size but the width is as large as the options allow.
largest='--send-window 32 --receive-window 32 --acks selective --capacity 8 --loss --duplication
  --reordering 15'

# Its dead end is 44 steps long, and takes far more memory to draw than to see.
deep='--numbers 18 --send-window 8 --receive-window 8 --reordering 2 --loss'
