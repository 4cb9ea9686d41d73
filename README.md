# linger

Meadow Dash is a turn-based race in which runners pick up effects such as haste, mud and immunity. Its studio wants to replace the effect rules of its old C core, in legacy/, without breaking the replays that players have saved. `linger` plays a replay under the old rules and under the new ones, in src/effects.stet, and reports where they differ. Both versions use the old core's movement and random numbers.

A replay stores a seed and the moves, and everything else is worked out again from one sequence of random values. If one version draws a value more than the other, every later roll shifts, and the player sees a different race. That's why `linger` compares the number of draws in every turn, as well as the runners.

## An example

Run `stet build`, which needs a C compiler, and then `cd tmp`. The program there is called `main`, and the folder main.foreign has to stay beside it.

**Make a replay.** `sample` makes one up from a seed. This one has 17 turns, each with a move for each runner.

```console
$ ./main sample 25 > final.replay
$ head -n 7 final.replay
seed 25
track ~.>..*.>.>>........>....>...~..>.....>~.*..>..*...........>
runners  goat    stoat   hare    badger
         drink   .       .       drink
         drink   .       .       throw
         throw   .       throw   sprint
         .       drink   throw   sprint
```

**Check it.** The report gives a verdict, the first difference and its cause, each turn whose draws differ, and the final order.

```console
$ ./main check final.replay
final.replay: the outcome changes: the runners end in another order
  The first difference is in turn 4:
                   old             new
    goat speed     29              12
    goat grip      60              45
    goat haste     x4 for 2 turns  none
    goat fatigue   none            x1 for 2 turns
    stoat square   15              14
    stoat place    2               3
    badger square  15              16
    badger place   3               2
  The old core gave the goat a fourth stack of haste from a pad, though the limit is three.
  The number of random draws differs in:
             old  new
    turn 5   5    6
    turn 6   10   9
    turn 9   10   11
    turn 10  12   13
    turn 11  6    7
    turn 12  8    7
    turn 13  5    7
    turn 14  3    7
    turn 15  4    9
  The order after turn 17:
    old  badger, hare, goat, stoat
    new  badger, hare, stoat, goat
```

**Cut it** down to the moves that matter. What's printed is a smaller replay, with its own report as comments.

```console
$ ./main cut final.replay > cut.replay
$ head -n 12 cut.replay
seed 25
track .......>...........>.......................................
runners  goat   stoat  hare   badger
         drink  .      .      .
         drink  .      .      throw
         .      .      .      sprint
         .      .      throw  sprint
         throw  .      .      .
         throw  .      .      .

# the outcome changes: the runners end in another order
#   The first difference is in turn 4:
```

**Patch it.** `patch` adds lines called fixes, with which the new rules show the race that the player ran. A full report would still show the old core's bug, but the outcome now holds.

```console
$ ./main patch final.replay > patched.replay
$ grep fix patched.replay
fix goat 19 haste 3 2
fix stoat 15 haste 2 2
fix badger 15 fatigue 1 1
fix goat 26 haste 3 1
fix goat 33 fatigue 1 3
$ ./main check --brief final.replay patched.replay
final.replay: the outcome changes: the runners end in another order; unequal draws in turns 5, 6, 9, 10, 11, 12, 13, 14, 15
patched.replay: a runner differs, but the outcome holds (patched)
checked 2: same 0, outcome holds 1, outcome changes 1, unreadable 0
```

## The commands

`check`, `cut` and `patch` read standard input if a file is named `-`. `check` and `hunt` exit with 0 if everything is the same, and with 1 if anything differs. Any command exits with 2 if it can't do its job, or with 101 if it or the core's process crashes.

**`check FILE...`** reports on each replay. It goes on past one that it can't read, and then exits with 2. There are four kinds of difference, and the verdict names the gravest, which is the highest in this table.

| Kind | Meaning |
|-|-|
| `order` | The runners end in another order. |
| `finish` | A runner ends past the finish line in only one version. |
| `draws` | Some turn draws another number of random values. |
| `state` | Any square, place, ability, effect or number of draws differs after some turn. |

If a replay has a fix, the report's last line says whether the squares agree after every turn. If no known bug shows at the first difference, the report suspects the new rules, or the fixes if one had been applied by then.

**`check --brief FILE...`** prints one line for each replay, and then the totals. A plain `(patched)` means that the replay has a fix, and that the squares agree after every turn. A file that's named twice is counted twice. One that can't be read gets a message on standard error in place of its line.

**`cut FILE`** drops turns and runners, and turns moves into plain runs and squares into grass. It keeps the gravest difference, or the kind that you name, as in `--keep draws`. It refuses a replay that doesn't show that difference, or that has a fix. If the cut match's verdict isn't the whole replay's, its comments begin with both.

A cut match only changes the outcome in ways that its replay does: the same runners swap places the same way round, or the same runner finishes in the same one version. It needn't have all of those changes, or run to the finish, and a shorter match may still exist. Cutting a sample takes a fraction of a second. A full-size race in which most moves matter, such as test/muddy.replay, takes about 10 seconds on an idle machine with four cores.

**`patch FILE`** drops a replay's fix lines, and keeps every other line. After each played turn, it writes the old generator's state if the new one's differs, and then the old square and effects of each runner for whom they differ. Four stacks of haste count as three, and the hare's extra grip is never copied.

**`hunt --from 1 --to 1000`** compares the samples of those seeds, and counts the verdicts. It finds two bugs in the old core, which the new rules don't copy. A boost pad gives a fourth stack of haste, and fatigue gives back more grip than it took from a hare. Of the first 20,000 samples, 29% differ and 13% have another outcome, and one of those bugs shows at the first difference in each. Of the first 2,000, 243 have another outcome, and none does once it's patched.

## The replay format and its limits

A replay has a `seed` (0 to 4294967295), a `track` and its `runners`, and then a line for each turn with a move for each runner. `#` begins a comment. A line ends with a line feed, a carriage return and a line feed, or a lone carriage return, and a replay may mix them. What the program prints has line feeds.

- **A track** has up to 250 squares: `.` grass, `>` a pad (haste), `~` a puddle (mud) and `*` clover (immunity).
- **The runners** are any of hare, fox, stoat, goat, badger and toad. Each has its own speed, grip (the chance of dodging mud) and aim.
- **A move** is `.` (run), `sprint` (further, but it may cause fatigue), `drink` (haste), `throw` (mud at the nearest runner ahead) or `guard` (immunity). The last three cost distance.

| Effect | Limit | Turns | Each stack | Cancels | Triggers |
|-|-|-|-|-|-|
| haste | 3 | 3 or 4 | speed +4 | mud, one for one | fatigue, when it expires |
| mud | 3 | 4 or 5 | speed -2, aim -10 | haste, one for one | stuck, at its limit |
| immunity | 1 | 3 or 4 | | mud and stuck, and keeps them off | |
| fatigue | 2 | 2 or 3 | speed -1, grip -15 | | |
| stuck | 1 | 2 or 3 | speed -4 | | immunity, when it expires |

Any turn's line may be followed by fixes. The old version ignores them. The new one applies them in order, once that turn's effects have counted down, and before the versions are compared or the race is judged over.

- **`fix seed N`** sets the generator's state.
- **`fix RUNNER SQUARE`** puts a runner on a square from 0 to 999, which can make or undo a finish in that turn. A runner who finished earlier keeps its square. Either way, it then has just the effects listed, each with its stacks and turns left, as in `fix goat 19 haste 3 2 fatigue 1 1`.

A fix is an error if it's malformed, comes before the first turn, names a runner who isn't racing or repeats an effect. So are stacks or turns that are 0 or above the table's, haste with mud, and immunity with mud or stuck.

A replay has no largest size, and is read whole into memory. But if a file's first 64 KB (65,536 bytes) show that its first word, comments aside, isn't `seed`, it's refused at once.

A file that was cut short but is still well formed is a shorter match, and `check` can't tell that anything was lost. That holds for a cut inside a line too, which can drop runners or shorten a fix.

## What's proved

The proofs start from the replay as it was read. They hold whatever the C core returns, in any run that doesn't crash or lose its output. The first three are the spec's rules.

1. **A turn whose draws differ is reported.** Each turn in which the core counts different numbers of draws for the two versions is picked for the report's table and named in the brief line, and no other turn is.
2. **An effect never stacks past its limit** under the new rules, even by a fix.
3. **When all of a runner's effects have ended, its abilities are exactly the base values** that the core gave for its animal, under the new rules.

These are proved too:

- **Effects.** A runner who picks up nothing and gets no fix for seven turns has no effects left. An immune runner is never muddy or stuck, and nobody is both hasted and muddy.
- **Playing.** Both versions start from the replay's setup and get its turns in order, until the moves run out or both races are over. Each played turn's fixes reach only the new version, once and in order, and draw no random value.
- **Verdicts.** A match is called the same exactly when the versions agree after every turn. Otherwise the verdict names its gravest difference.
- **`check`.** Every file is checked, and the worst one decides the command's code. `--brief` gives the same verdicts, and counts each file under exactly one total.
- **`cut`.** The cut match was played from the start, and showed the difference to keep. The replay has the difference that its verdict names, and each of its changes of outcome. Each bug that's found in it was found in the replay for the same runner, and a known bug explains its first difference exactly when one explains the replay's. Taking away any one more turn, move, square or runner (short of the last) was tried, and broke one of those rules. Whatever `cut` prints gives the whole replay's verdict.
- **`hunt`.** Each seed is counted exactly once, and the command's code is 1 exactly when a match differs.

One rule is checked on every call. `patch` plays the very text that it's about to print, and crashes unless each runner has the same square, place and finish in both versions after every turn.

## What's only tested

- Nothing is proved about the C code. Tests check that it counts its draws, gives the right base values, takes a fix's seed and square, and plays a match the same way every time. It runs in a sandbox, and each of its answers is checked against its type.
- Tests check that the new rules match the old core, draw for draw, until one of its two bugs shows. That covers the rest of the table of effects.
- Reading and writing replays is only tested, including their fixes, line endings and errors, and which files are refused early.
- So are finding the old core's bugs, and the wording and layout of a report below its verdict, including its table of draws.
- For `cut`, tests check which difference it keeps, the text of the cut match, and that it may drop the moves after the race's end. They also check that its shortcut, which rules cuts out in batches, leads to the same match as trying every cut.
- For `patch`, tests check that its fixes work, so that it never has to crash. They also check that it keeps the other lines, and that patching again changes nothing.
- Making samples, the verdict that `hunt` counts each under, the command line and exiting with the command's code are only tested.

`stet prove` proves the claims, and `stet prove --list-claims` lists them all. `stet test --scripts` runs the tests, apart from the long scripts in slow/. NOTES.md has the finer rules.
