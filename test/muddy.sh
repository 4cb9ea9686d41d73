#!/bin/sh
# Cuts a full-size race with much throwing, with the built program, $PROGRAM. slow/cut.sh times it.
set -eu

# The checksum is that of the 77 turns, and their comments, that trying every cut in full leads to.
"$PROGRAM" cut "$(dirname "$0")/muddy.replay" > least
[ "$(cksum < least)" = '3475659907 6399' ] || { cat least; exit 1; }
