#!/bin/sh
# Checks README.md's figures for the first 20,000 samples, with the built program, $PROGRAM.
# It takes from 20 seconds to several minutes, by how quickly the machine wakes the core's process.
set -eu

counts=$("$PROGRAM" hunt --to 20000 | awk 'NR > 1 { printf "%s ", $1 }')
[ "$counts" = '14,241 1,987 628 1,590 1,554 0 ' ] || { echo "unexpected counts: $counts"; exit 1; }
