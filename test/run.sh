#!/bin/sh
# Tests the output and exit codes of the built program, $PROGRAM. It runs in an empty folder.
set -eu
. "$(dirname "$0")/helpers.sh"

printf 'seed 1\ntrack ..>>>>>>>>....\nrunners hare\ndrink\n' > calm
expect_exit 0 "$PROGRAM" check calm
expect_text out 'calm: the same after 1 turn'

{ cat calm; echo drink; } > hasty
expect_exit 1 "$PROGRAM" check hasty
expect_text out 'a fourth stack of haste'

expect_exit 2 "$PROGRAM" check missing
expect_text err 'no such file or folder'

# A line break in a file's name doesn't give it a second line.
odd_name=$(printf 'two\nlines')
cp calm "$odd_name"
expect_exit 0 "$PROGRAM" check --brief "$odd_name"
[ "$(wc -l < out)" -eq 2 ]

# A report that couldn't be written mustn't pass for "the same".
if [ -c /dev/full ]; then
  expect_exit 2 sh -c '"$0" check calm > /dev/full' "$PROGRAM"
  expect_text err 'linger: '
  expect_exit 2 sh -c '"$0" check --brief calm > /dev/full' "$PROGRAM"
  expect_exit 2 sh -c '"$0" patch hasty > /dev/full' "$PROGRAM"
fi
