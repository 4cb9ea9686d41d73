# linger

Meadow Dash is a turn-based race with an old C core, in legacy/. `linger` keeps that core's movement and random numbers, and replaces its status effect rules with those in src/effects.stet. It plays a saved replay in both versions, compares every turn, and cuts a match that diverges down to the moves that matter.

## Running it

Build it with `stet build`, which needs a C compiler. That writes tmp/main, and the folder tmp/main.foreign that has to stay beside it.

    tmp/main sample 25 > final.replay        # make up a replay
    tmp/main check final.replay              # compare the versions; takes many files, or -
    tmp/main cut final.replay                # print the cut match, with its report as comments
    tmp/main cut final.replay --keep draws   # keep another kind of difference
    tmp/main hunt --from 1 --to 1000         # compare many samples, and count the verdicts

`check` and `hunt` exit with 0 if everything is the same, and with 1 if anything differs. Any command exits with 2 if it can't do its job. The first `cut` above prints:

    seed 25
    track .......>..>........>.......................................
    runners  goat   stoat  badger
             drink  .      drink
             drink  .      throw
             throw  guard  .
             .      .      drink

    # the outcome changes: the runners end in another order
    #   The first difference is in turn 4:
    #                   old             new
    #     random draws  5               4
    #     goat speed    29              25
    #     goat haste    x4 for 2 turns  x3 for 1 turn
    #     stoat square  15              14
    #     stoat place   2               3
    #     badger place  3               2
    #   The old core gave the goat a fourth stack of haste from a pad, though the limit is three.
    #   The number of random draws differs in:
    #             old  new
    #     turn 4  5    4
    #   The order after turn 4:
    #     old  goat (still running), stoat (still running), badger (still running)
    #     new  goat (still running), badger (still running), stoat (still running)

There are four kinds of difference. The verdict names the gravest, which is also the one that `cut` keeps unless it's told otherwise.

| Kind | Meaning |
|-|-|
| `order` | The runners end in another order. |
| `finish` | A runner ends past the finish line in only one version. |
| `draws` | Some turn draws another number of random values. The report lists every such turn. |
| `state` | Any square, place, ability, effect or number of draws differs after some turn. |

## What it finds

The old core has two bugs, which the new rules don't copy. A boost pad gives a fourth stack of haste, and fatigue gives back more grip than it took from a hare. Of the first 20,000 samples, 29% differ, and 13% have another outcome. One of those bugs shows at the first difference in each.

## Replays and the game

A replay has a `seed` (0 to 4294967295), a `track` and its `runners`, and then a line for each turn with a move for each runner. `#` begins a comment.

- **A track** has up to 250 squares: `.` grass, `>` a pad (haste), `~` a puddle (mud) and `*` clover (immunity).
- **The runners** are any of hare, fox, stoat, goat, badger and toad. Each has its own speed, grip (the chance of dodging mud) and aim.
- **A move** is `.` (run), `sprint` (further, but it may cause fatigue), `drink` (haste), `throw` (mud at the nearest runner ahead) or `guard` (immunity). The last three cost distance.

| Effect | Limit | Turns | Each stack | Cancels | Triggers |
|-|-|-|-|-|-|
| haste | 3 | 3 or 4 | speed +4 | mud, one for one | fatigue, when it expires |
| mud | 3 | 4 or 5 | speed -2, aim -10 | haste, one for one | stuck, at its limit |
| immunity | 1 | 3 or 4 | | mud and stuck, and keeps them off | |
| fatigue | 2 | 2 or 3 | speed -1, grip -15 | | |
| stuck | 1 | 2 or 3 | speed -4 | | immunity, when it expires |

## What's proved

Under the new rules, whatever the C core returns:
- An effect never stacks past its limit.
- When all of a runner's effects have ended, its abilities are exactly the base values that it began with.
- A runner who picks up nothing for seven turns has no effects left, triggered ones included.
- An immune runner is never muddy or stuck, and nobody is both hasted and muddy.

Given the turns that were recorded from the two versions:
- A match is called the same exactly when they agree after every turn, and the first difference that's found really is the first.
- The list of turns whose draws differ has every such turn, and no other.

## What's only tested

- Recording those turns, counting the draws, choosing among the four kinds of difference, and printing the report.
- The numbers in the table above, and that the new rules match the old core, draw for draw, until one of its two bugs shows.
- That a cut match still shows its difference, and that no one turn, runner, move or square can be taken from it. It may not be the shortest such match.
- Reading and writing replays.

Nothing is proved about the C code. It runs in a sandbox, and each of its answers is checked against its type at run time.
