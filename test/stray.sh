#!/bin/sh
# Gives the built program, $PROGRAM, a large input that isn't a replay. It runs in an empty folder.
set -eu
. "$(dirname "$0")/helpers.sh"

# Writes 20 MB with no line ending, and leaves the file "drained" if all of that was read.
stray() {
  printf '# a comment\n'
  if head -c 20000000 /dev/zero 2> /dev/null; then : > drained; fi
}

# Passes if the command refuses the input that's named $1, having read only a part of it.
refuses() {
  name=$1
  shift
  expect_exit 2 "$PROGRAM" "$@"
  wait
  echo "linger: $name:2: expected \`seed\` and a number from 0 to 4294967295" | diff - err
  [ ! -e drained ] || { echo "$*: it read the whole input"; exit 1; }
}

mkfifo video
for command in check cut patch; do
  stray | refuses - "$command" -
  stray > video &
  refuses video "$command" video
done

printf 'seed 1\ntrack ......\nrunners hare\n.\n' > calm
stray > video &
refuses video check --brief calm video calm
diff - out <<'END'
calm: the same after 1 turn
calm: the same after 1 turn
checked 3: same 2, outcome holds 0, outcome changes 0, unreadable 1
END
