#!/bin/sh
# Runs the built program, $PROGRAM, on many matches and on the largest one that the core holds.
set -eu
. "$(dirname "$0")/helpers.sh"

# Every verdict turns up, and each difference begins with a known bug of the old core.
# The counts add up to the 600 seeds.
expect_exit 1 "$PROGRAM" hunt --to 600
diff - out <<'END'
matches  verdict                                                       first seeds
    437  the same                                                      1 2 3 5 6
     68  the outcome changes: the runners end in another order         18 25 31 34 42
     13  the outcome changes: a runner finishes in only one version    4 21 30 66 83
     38  the random draws differ, but the outcome holds                8 10 56 57 65
     44  a runner differs, but the outcome holds                       46 49 63 111 119
      0  of these differences aren't from a known bug of the old core
END

# Saved as an archive, the same samples add up to the same totals.
for seed in $(seq 1 600); do "$PROGRAM" sample "$seed" > "$seed.replay"; done
expect_exit 1 "$PROGRAM" check --brief ./*.replay
[ "$(wc -l < out)" -eq 601 ]
[ "$(tail -n 1 out)" = 'checked 600: same 437, outcome holds 82, outcome changes 81, unreadable 0' ]

# Six runners on 250 squares, with far more turns than the race can last.
awk 'BEGIN {
  split(". sprint drink throw guard drink .", moves, " ")
  printf "seed 4294967295\ntrack "
  for (at = 0; at < 25; at++) printf ".>.~>.>*~>"
  print "\nrunners hare fox stoat goat badger toad"
  state = 1
  for (turn = 0; turn < 200000; turn++) {
    for (lane = 0; lane < 6; lane++) {
      state = (state * 75 + 74) % 65537
      printf "%s ", moves[state % 7 + 1]
    }
    print ""
  }
}' > largest
expect_exit 1 "$PROGRAM" check largest
grep -q 'the runners end in another order' out

# The cut match is short, has the same verdict, and can't be cut again.
"$PROGRAM" cut largest > least
cat least
[ "$(grep -c '^ ' least)" -le 20 ]
expect_exit 1 "$PROGRAM" check least
grep -q 'the runners end in another order' out
"$PROGRAM" cut least | diff least -

# Patched, it runs the player's race, and keeps all of its lines.
"$PROGRAM" patch largest > patched
expect_exit 1 "$PROGRAM" check patched
grep -q 'but the outcome holds' out
grep -q 'Patched, and the squares agree after every turn' out
grep -v '^fix ' patched | cmp largest -
"$PROGRAM" patch patched | cmp patched -

# Each brief line ends with all of the turns in the full report's table of draws.
draws_note() {
  printf '; unequal draws in turns '
  "$PROGRAM" check "$1" | awk '$1 == "turn" { printf "%s%s", comma, $2; comma = ", " }'
}

expect_exit 1 "$PROGRAM" check --brief largest patched
grep -qx "largest: the outcome changes: the runners end in another order$(draws_note largest)" out
grep -qx "patched: .*, but the outcome holds (patched)$(draws_note patched)" out
