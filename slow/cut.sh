#!/bin/sh
# Times the built program, $PROGRAM, on three races of six runners who mostly throw on 250 squares.
# Each is the slowest to cut of 1,000 seeds, for its mix of squares and moves. Each gets twice
# README.md's time, so run it on an idle machine.
set -eu

# Takes a seed with the weights of the squares and the moves, and the checksum of what `cut` prints.
cuts_in_time() {
  python3 -c "import random
seed, squares, moves = $1
r = random.Random(seed)
print('seed', seed)
print('track', ''.join(r.choices('.>~*', squares, k=250)))
print('runners hare fox stoat goat badger toad')
for _ in range(140): print(*r.choices('. sprint drink throw guard'.split(), moves, k=6))" |
    timeout 20 "$PROGRAM" cut - | cksum | grep -qx "$2" ||
    { echo "$1: it took over 20 seconds, or gave another cut match"; exit 1; }
}

cuts_in_time '954, [75, 10, 12, 3], [10, 5, 10, 70, 5]' '3475659907 6399'
cuts_in_time '252, [45, 10, 45, 0], [10, 5, 10, 70, 5]' '509334832 4773'
cuts_in_time '445, [10, 5, 85, 0], [5, 5, 3, 87, 0]' '4038710506 5068'
