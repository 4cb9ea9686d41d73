# Reviews

## 2027-01-07, at 229495a

**No bug found.**

### What was tried
- **Against a separate model** of both versions, in Python, on 6,000 random replays with 1 to 6 runners, 1 to 250 squares and up to 200 turns. Half were given random fixes, including ones that make or undo a finish. The verdicts, first differences, tables of draws, brief lines and totals all agreed. So did the model's play of 1,800 patched replays and about 280 cut matches, of every kind.
- **Odd text,** in 3,000 replays: mixed line endings, a byte order mark, tabs and form feeds, and comments with moves, fixes or bad UTF-8 in them. A third were damaged or cut short. Nothing crashed, `check` and `patch` refused the same ones, and patching kept the other lines and changed nothing the second time.
- **Files and the command line:** links, folders, pipes, odd names, one file twice, two replays in one file, the commands piped into each other, a full disk, the last seeds, and the core's process paused or killed.
- **Size:** 60,000 file names take 44 s, and 100,000 played turns with a fix after each take 5 s. With six runners on 250 squares, the slowest of 143 cuts took 50 s on a busy machine, and 23 s alone. README.md's figures for 20,000 samples are right.

### For the owner to decide
1. **A replay that lost its last lines can pass as "the same".** `sample 25` changes its outcome, but `sample 25 | head -6 | check --brief -` says "the same after 3 turns", and exits with 0. Its three header lines alone are "the same after 0 turns". README.md names this gap, but the totals don't show it, so a damaged file can get through a release check. Should `check` say when the moves ran out before the old race ended?
2. **A cut match can say "the outcome holds" when its replay's outcome changes.** `sample 25 | cut - --keep draws` prints "# the random draws differ, but the outcome holds", and `--keep state` ends its verdict in the same way. That's true of the cut match, and README.md allows it, but rule 6 in NOTES.md says "Its verdict is true of the replay". Someone who is only sent the cut match could think that the replay is safe. Should it give the replay's verdict too, or should rule 6 be reworded?
3. **A long match may hardly be cut.** README.md says that a shorter match may exist, and NOTES.md that a move may matter only for its random values. The replay below plays 69 turns, with 227 moves that aren't plain runs. `cut` keeps 65 turns, 203 such moves and all six runners. Is that short enough to be "the moves that matter"?

       python3 -c 'import random; r = random.Random(107)
       print("seed 1\ntrack", "".join(r.choices(".>~*", [75, 10, 12, 3], k=250)))
       print("runners hare fox stoat goat badger toad")
       for _ in range(120): print(*r.choices(". sprint drink throw guard".split(), [45, 15, 15, 20, 5], k=6))'

4. **An empty file name stops the whole check.** `check --brief a '' b`, as from an unset shell variable, says "REPLAYS: the path is empty" and exits with 2. It checks neither replay, and prints no totals. Should that name count as unreadable instead?

## 2027-01-07, a second review, at 85a8b20

**One bug, of speed only. No wrong answer was found.**

### The bug: `cut` can take one or two minutes on a full-size race with much throwing
**Input.** Six runners on 250 squares, who mostly throw mud. This prints the second replay in the table. For the others, change the three values in its second line.

    python3 -c 'import random
    seed, squares, moves = 252, [45, 10, 45, 0], [10, 5, 10, 70, 5]
    r = random.Random(seed)
    print("seed", seed)
    print("track", "".join(r.choices(".>~*", squares, k=250)))
    print("runners hare fox stoat goat badger toad")
    for _ in range(140): print(*r.choices(". sprint drink throw guard".split(), moves, k=6))' > muddy
    time tmp/main cut muddy

**The right answer** is the same cut match, in seconds. These replays are within the limits, and `check` answers for the first two in under 0.1 s. A separate C++ program that tries the same cuts in the same order, on the code in legacy/ with no sandbox, takes under 2 s for each.

**What it did.** It printed nothing for this long, with the machine to itself:

| seed, squares, moves | Played turns | `cut` | The C++ program |
|-|-|-|-|
| `954, [75, 10, 12, 3], [10, 5, 10, 70, 5]` (a track like the samples') | 98 | 69 s | 1.2 s |
| `252, [45, 10, 45, 0], [10, 5, 10, 70, 5]` | 101 | 95 s | 1.7 s |
| `445, [10, 5, 85, 0], [5, 5, 3, 87, 0]` | 138 | 128 s | 1.8 s |

**How common it is.** Each is the worst of 1,000 seeds for its mix. Going by the number of turns that are played again, a typical cut in these mixes takes about 20 s. With the samples' mix of moves, which the last review timed, the worst of 1,000 took 21 s.

### What else was tried
- **Cutting, against that C++ program:** 800 samples with each `--keep`. Both found the same 523 cut matches, and refused the same requests. Each cut match's comments were just what `check` says of it. README.md's example is still right.
- **Where it runs:** a closed standard input, output or error, an empty environment, a deleted working folder, 16 file descriptors, an ignored SIGCHLD, a link to the program, and a missing main.foreign.
- **Arguments:** files named `-`, `--brief`, `help` and `~`, a name that isn't UTF-8 or is too long, `..` after a link, and repeated or malformed options.
- **Files cut short** at each byte inside a line, in three samples, with and without their patches.
- **Memory:** `hunt` stays under 5 MB for 100,000 seeds. A replay with three million unplayed turns takes about a second, and at most 340 MB.

### For the owner to decide
The last review's four points are still open. These come on top of them.
1. **A file that's cut in the middle of a line can be read without a warning too.** README.md only names the loss of whole lines. `sample 25 | head -c 96 | check --brief -` loses two of its four runners, says "the same after 0 turns", and exits with 0. `sample 25 | patch - | head -c 282` ends with `fix goat 1` in place of `fix goat 19` and its effects, and that fix is applied. Should `check` mention a last line that has no ending?
2. **A stray large file is read whole before it's refused.** Among the replays, 200 MB of random bytes, like a video, took 5 s and 790 MB to be called unreadable at line 1. A few gigabytes could use up a machine's memory in a release check. Should a replay have a largest size?
