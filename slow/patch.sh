#!/bin/sh
# Patches the first 2,000 samples with the built program, $PROGRAM, and checks that the 243 whose
# outcome changed are all saved. It takes from 30 seconds to several minutes.
set -eu

# Prints the report of the replay in $1, which may differ but has to be readable.
report() {
  printf '%s\n' "$1" | "$PROGRAM" check - || [ $? = 1 ]
}

changed=0
for seed in $(seq 1 2000); do
  saved=$("$PROGRAM" sample "$seed")
  patched=$(printf '%s\n' "$saved" | "$PROGRAM" patch -)
  before=$(report "$saved")
  after=$(report "$patched")
  case $before in *'the outcome changes'*) changed=$((changed + 1)) ;; esac
  case $after in
    *'the outcome changes'* | *'Patched, but'* | *suspect*) echo "sample $seed: $after"; exit 1 ;;
  esac
done

[ "$changed" = 243 ] || { echo "$changed outcomes changed before patching"; exit 1; }
