# Reviews

## 2027-01-07, at 229495a

**No bug found.**

### What was tried
- **Against a separate model** of both versions, in Python, on 6,000 random replays with 1 to 6 runners, 1 to 250 squares and up to 200 turns. Half were given random fixes, including ones that make or undo a finish. The verdicts, first differences, tables of draws, brief lines and totals all agreed. So did the model's play of 1,800 patched replays and about 280 cut matches, of every kind.
- **Odd text,** in 3,000 replays: mixed line endings, a byte order mark, tabs and form feeds, and comments with moves, fixes or bad UTF-8 in them. A third were damaged or cut short. Nothing crashed, `check` and `patch` refused the same ones, and patching kept the other lines and changed nothing the second time.
- **Files and the command line:** links, folders, pipes, odd names, one file twice, two replays in one file, the commands piped into each other, a full disk, the last seeds, and the core's process paused or killed.
- **Size:** 60,000 file names take 44 s, and 100,000 played turns with a fix after each take 5 s. With six runners on 250 squares, the slowest of 143 cuts took 50 s on a busy machine, and 23 s alone. README.md's figures for 20,000 samples are right.

### For the owner to decide
1. **A replay that lost its last lines can pass as "the same".** `sample 25` changes its outcome, but `sample 25 | head -6 | check --brief -` says "the same after 3 turns", and exits with 0. Its three header lines alone are "the same after 0 turns". README.md names this gap, but the totals don't show it, so a damaged file can get through a release check. Should `check` say when the moves ran out before the old race ended?
2. **A cut match can say "the outcome holds" when its replay's outcome changes.** `sample 25 | cut - --keep draws` prints "# the random draws differ, but the outcome holds", and `--keep state` ends its verdict in the same way. That's true of the cut match, and README.md allows it, but rule 6 in NOTES.md says "Its verdict is true of the replay". Someone who is only sent the cut match could think that the replay is safe. Should it give the replay's verdict too, or should rule 6 be reworded?
3. **A long match may hardly be cut.** README.md says that a shorter match may exist, and NOTES.md that a move may matter only for its random values. The replay below plays 69 turns, with 227 moves that aren't plain runs. `cut` keeps 65 turns, 203 such moves and all six runners. Is that short enough to be "the moves that matter"?

       python3 -c 'import random; r = random.Random(107)
       print("seed 1\ntrack", "".join(r.choices(".>~*", [75, 10, 12, 3], k=250)))
       print("runners hare fox stoat goat badger toad")
       for _ in range(120): print(*r.choices(". sprint drink throw guard".split(), [45, 15, 15, 20, 5], k=6))'

4. **An empty file name stops the whole check.** `check --brief a '' b`, as from an unset shell variable, says "REPLAYS: the path is empty" and exits with 2. It checks neither replay, and prints no totals. Should that name count as unreadable instead?
