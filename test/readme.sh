#!/bin/sh
# Runs README.md's example with the built program, $PROGRAM, and checks that it prints what's shown.
set -eu

ln -s "$PROGRAM" main
sed -n '/^```console$/,/^```$/p' "$(dirname "$0")/../README.md" | grep -v '^```' > shown

# A command's exit code isn't shown, and `check` exits with 1 for this replay.
sed -n 's/^\$ //p' shown | while read -r command; do
  echo "\$ $command"
  sh -c "$command" 2>&1 || [ $? = 1 ]
done | diff shown -
