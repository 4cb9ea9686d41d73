# linger

Meadow Dash is a turn-based race with an old C core, in legacy/. `linger` keeps that core's movement and random numbers, and replaces its status effect rules with those in src/effects.stet. It plays a saved replay in both versions, compares every turn, and cuts a match that diverges down to the moves that matter. It can also patch a replay, so that the new rules show the race that the player ran.

## Running it

Build it with `stet build`, which needs a C compiler. That writes tmp/main, and the folder tmp/main.foreign that has to stay beside it.

    tmp/main sample 25 > final.replay        # make up a replay
    tmp/main check final.replay              # compare the versions; takes many files, or -
    tmp/main check --brief *.replay          # print one line for each, and then the totals
    tmp/main cut final.replay                # print the cut match, with its report as comments
    tmp/main cut final.replay --keep draws   # keep another kind of difference
    tmp/main patch final.replay              # print the replay with the fixes that it needs
    tmp/main hunt --from 1 --to 1000         # compare many samples, and count the verdicts

`check` and `hunt` exit with 0 if everything is the same, and with 1 if anything differs. Any command exits with 2 if it can't do its job, or with 101 if it or the core's process crashes. The first `cut` above prints:

    seed 25
    track .......>...........>.......................................
    runners  goat   stoat  hare   badger
             drink  .      .      .
             drink  .      .      throw
             .      .      .      sprint
             .      .      throw  sprint
             throw  .      .      .
             throw  .      .      .

    # the outcome changes: the runners end in another order
    #   The first difference is in turn 4:
    #                    old             new
    #     random draws   7               6
    #     goat speed     29              25
    #     goat haste     x4 for 3 turns  x3 for 1 turn
    #     stoat square   15              17
    #     hare square    15              14
    #     hare place     3               4
    #     badger square  14              15
    #     badger place   4               3
    #   The old core gave the goat a fourth stack of haste from a pad, though the limit is three.
    #   The number of random draws differs in:
    #             old  new
    #     turn 4  7    6
    #     turn 5  7    6
    #   The order after turn 6:
    #     old  goat (still running), stoat (still running), hare (still running), badger (still running)
    #     new  stoat (still running), goat (still running), hare (still running), badger (still running)

There are four kinds of difference. The verdict names the gravest, which is also the one that `cut` keeps unless it's told otherwise.

| Kind | Meaning |
|-|-|
| `order` | The runners end in another order. |
| `finish` | A runner ends past the finish line in only one version. |
| `draws` | Some turn draws another number of random values. The report lists every such turn. |
| `state` | Any square, place, ability, effect or number of draws differs after some turn. |

A match's changes of outcome are its swaps and lone finishes after its last played turn. In a swap, a runner is ahead of another in the old version and behind it in the new. In a lone finish, a runner has finished in one version only. Whichever kind is kept, a cut match only has changes that its replay has, for the same runners and the same way round. It needn't have them all, or run to the finish.

So with `--keep`, a cut match can have a milder verdict than its replay. Its comments then begin with both:

    # whole replay: the outcome changes: the runners end in another order
    # cut match: a runner differs, but the outcome holds

`cut` takes a fraction of a second on a sample. A full-size race in which most moves matter takes about 10 seconds on an idle machine with four cores, as test/muddy.replay does, with six runners who mostly throw for 98 turns. The time goes on calls into the core's sandbox. Most cuts are ruled out in batches that share those calls, but the last match's cuts are all played again one at a time, because the proofs rest on that.

## Checking an archive

With `--brief`, before or after the file names, `check` prints one line for each replay in place of its report, and then the totals:

    heat: the same after 4 turns
    semi: the outcome changes: the runners end in another order; unequal draws in turn 5
    saved: a runner differs, but the outcome holds (patched)
    edited: the outcome changes: a runner finishes in only one version (patched, but the squares first differ in turn 3)
    checked 5: same 1, outcome holds 1, outcome changes 2, unreadable 1

The verdicts and the exit code are those of the full reports. A plain `(patched)` means that the replay has a fix, and that the squares agree after every turn. Whatever its verdict, a line ends with every turn whose draws differ, as in `; unequal draws in turns 6, 10`. A file that's named twice is checked and counted twice. One that can't be read gets its message on standard error and no line, and counts as unreadable.

## What it finds

The old core has two bugs, which the new rules don't copy. A boost pad gives a fourth stack of haste, and fatigue gives back more grip than it took from a hare. Of the first 20,000 samples, 29% differ, and 13% have another outcome. One of those bugs shows at the first difference in each. Of the first 2,000, 243 have another outcome, and none does once it's patched.

## Replays and the game

A replay has a `seed` (0 to 4294967295), a `track` and its `runners`, and then a line for each turn with a move for each runner. `#` begins a comment. A line ends with a line feed, a carriage return and a line feed, or a lone carriage return, and a replay may mix them. What the program prints has line feeds.

A file that was cut short but is still well formed is a shorter match, and `check` can't tell that anything was lost. That holds for a cut inside a line too, which can drop runners or shorten a fix.

If a file's first 64 KB (65,536 bytes) show that its first word, comments aside, isn't `seed`, it's refused at once, whatever its size. That goes for `check`, `cut` and `patch`, and for standard input. Any other file is read whole into memory, however large it is and however long its opening comments.

- **A track** has up to 250 squares: `.` grass, `>` a pad (haste), `~` a puddle (mud) and `*` clover (immunity).
- **The runners** are any of hare, fox, stoat, goat, badger and toad. Each has its own speed, grip (the chance of dodging mud) and aim.
- **A move** is `.` (run), `sprint` (further, but it may cause fatigue), `drink` (haste), `throw` (mud at the nearest runner ahead) or `guard` (immunity). The last three cost distance.

| Effect | Limit | Turns | Each stack | Cancels | Triggers |
|-|-|-|-|-|-|
| haste | 3 | 3 or 4 | speed +4 | mud, one for one | fatigue, when it expires |
| mud | 3 | 4 or 5 | speed -2, aim -10 | haste, one for one | stuck, at its limit |
| immunity | 1 | 3 or 4 | | mud and stuck, and keeps them off | |
| fatigue | 2 | 2 or 3 | speed -1, grip -15 | | |
| stuck | 1 | 2 or 3 | speed -4 | | immunity, when it expires |

## Fixes and patching

Any turn's line may be followed by fixes:

    fix seed 12345
    fix goat 19 haste 3 2 fatigue 1 1

The old version ignores them. The new one applies them in order, once that turn's effects have counted down, and before the versions are compared or the race is judged over. Fixes after an unplayed turn have to be well formed, but aren't applied.

- **`fix seed N`** sets the generator's state. If that leaves the two generators in different states and nothing else ever differs, the match is still "the same", since no player could tell.
- **`fix RUNNER SQUARE`** puts a runner on a square from 0 to 999, which can make or undo a finish in that turn. A runner who finished earlier keeps its square. Either way, it then has just the effects listed, each with its stacks and turns left.

A fix is an error if it's malformed, comes before the first turn, names a runner who isn't racing or repeats an effect. So are stacks or turns that are 0 or above the table's, haste with mud, and immunity with mud or stuck.

`patch` drops a replay's fix lines, and keeps every other line. After each played turn, it writes the old generator's state if the new one's differs, and then the old square and effects of each runner for whom they differ. Four stacks of haste count as three, and the hare's extra grip is never copied.

So `check` still shows the old core's bugs and any unequal draws in a patched replay. If a replay has a fix, the report's last line says whether the squares agree after every turn. If no known bug shows at the first difference, and a fix had been applied by then, it suspects the fixes. `cut` refuses a replay that has a fix.

## What's proved

These hold whatever the C core returns, in any run that doesn't crash or lose its output. They start from the replay as it was read. Reading it is only tested, and so is telling whether it has a fix, and which turn a fix follows.

**The new rules**
- In every turn that's compared, no effect is past its limit, and a runner who has no effects has exactly the base values that the core gave for its own animal. That holds after any fix too.
- A runner who picks up nothing and gets no fix for seven turns has no effects left, triggered ones included.
- An immune runner is never muddy or stuck, and nobody is both hasted and muddy.

**Playing a replay**
- Both versions start from the replay's setup and get its turns in order, until the moves run out or both races are over.
- In each turn, the new version gives the core each runner's own move, once to act and then once to move. Until a runner picks up an effect in that turn, it has the aim and speed that it had after the last one.
- Every played turn is recorded, as each version stood just after it and its fixes. A turn's draws are those that the core counted in that turn alone.

**Fixes**
- The new version gets each played turn's fixes once, in order, before that turn is recorded. Applying them never has the core draw, act or move, and never reaches the old version.
- The runner that a fix names has just the effects listed, and the others' effects stay as they were.
- The core is given just the seed or the square that the fix says. A runner is moved only if the core says that it ran in this turn.

**The report**
- A match is called the same exactly when the versions agree after every turn, and the first difference that's found really is the first.
- The verdict names the gravest kind of difference that the match has. It says "the outcome changes" exactly when a runner's last place or finish differs, and the report begins with it.
- Whatever the verdict, each turn whose draws differ is picked for the report's table of draws, once and in order, and no other turn is. Writing out that table is only tested.
- If a replay has a fix, the report's last line says that the squares agree exactly when they do after every turn.
- `check` goes through every file, and prints the report or the brief line of each replay that it can read. Its code for a file is 0 if the versions always agree, 1 if they don't and 2 if it can't be read, and the worst one counts. `hunt`'s code is 1 exactly when a match that it played differs.
- `hunt` counts each seed from `--from` to `--to` exactly once, by how that seed's sample played, and the counts of its verdicts add up to the number of seeds.

**`check --brief`**
- A replay's line has the verdict that its full report begins with. A note follows only if the replay has a fix, and it's a plain "(patched)" exactly when the squares agree after every turn. The rest of that note is only tested.
- Nothing else is added unless some turn's draws differ. Then the line ends with the number of each such turn, once and in order, and names no other as one. The choice of "turn" or "turns" is only tested.
- The exit code follows the rule above, with or without `--brief`.
- Each file that's given is counted under exactly one of the four totals: the one for its verdict, or "unreadable" if it can't be read. They add up to the number checked, which is the number of files, and are printed last.

**Patching**
- It's checked on every call that each runner has the same square, place and finish in both versions after every turn. `patch` reads and plays the very text that it's about to print, and would crash rather than print one that fails. That this never happens is only tested.
- Its code is 0 if it can read the replay. Otherwise it's 2, and no replay is printed.
- A runner is found to need a fix exactly when its square or effects differ, counting four stacks of haste as three. That fix has the old square and effects. That every such fix reaches the printed replay is only tested.
- The step that rewrites the lines only adds or drops fix lines, and keeps the others as they were, in order. Telling which lines are fixes is only tested, and so is splitting the file into lines and joining them again.

**Cutting**
- `cut` refuses a replay that has a fix, with the code 2.
- Whatever `cut` prints has a comment with the whole replay's verdict, in the words that `check` uses, alone or after "whole replay:".
- The cut match was played from the start, and showed the difference that was asked for. Its verdict names a difference that the replay has, though maybe not the gravest.
- Each of its swaps and lone finishes is one that the replay has.
- Each bug that's found in it was found in the replay too, for the same runner. Its first difference is put down to a known bug exactly when the replay's is. Finding the bugs is only tested.
- Taking away any one more turn, runner, move or square was tried, and broke one of the three rules just above. The last runner always stays, and a shorter match may still exist.
- Cutting only takes things away, so it runs out of cuts to try. That each play ends is only tested.
- It finds nothing to cut exactly when the replay doesn't show the difference that was asked for.

These proofs are about the matches as `cut` played them. Getting the same result when you play one again depends on the C core.

## What's only tested

- That the C core counts its draws from zero, gives each animal the right base values, and plays a match the same way every time.
- That the core takes a fix's seed and square, that places and finishes follow, and that it knows who finished in an earlier turn.
- That the new rules match the old core, draw for draw, until one of its two bugs shows. That covers the table of effects above, apart from its limits.
- The numbers, wording and layout of the report below its verdict, and whether it blames a bug, the fixes or the new rules.
- The name at the start of a report or a brief line, the number of turns after "the same", and the turn that either gives for the first unequal squares.
- When `patch` fixes the seed, the order, place and wording of its fixes, and that patching again changes nothing.
- That the cuts which are ruled out in batches would have been refused, so that skipping them leads to the same cut match. What's proved of a cut holds even if they're skipped wrongly.
- Which difference `cut` keeps, that it can drop the moves after the race's end before it begins, and all that it prints besides the whole replay's verdict.
- Reading and writing replays, including their fixes, their line endings, the line numbers in errors and which files are refused by their first 64 KB.
- Making samples, which verdict `hunt` counts a match under, and the table that it prints.
- The command line, and that the program exits with its command's code, or with 2 if that command's output is lost.

Nothing is proved about the C code. It runs in a sandbox, and each of its answers is checked against its type at run time.
