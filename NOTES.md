# Notes

## Rules that must always hold
1. Every turn in which the versions draw different numbers of random values is named, with or without `--brief`, and no other turn is named as one.
2. Under the new rules, an effect never stacks past its limit, even by a fix.
3. Under the new rules, when all of a runner's effects have ended, its abilities are exactly its base values. That includes a runner whom a fix leaves without effects.
4. A match is never called the same if the versions differ after any turn. The generators' states alone aren't a difference, since no player could tell.
5. A saved replay that has no fixes plays just as it did before, unless the old core broke rule 2 or 3 in it. The grip bug counts as breaking rule 3 from the turn in which fatigue gives back too much, even while another effect lasts.
6. What `cut` prints always gives the verdict that `check` gives the whole replay. A cut match still shows the difference. Its own verdict names a difference that the replay has, it has no swap or lone finish that the replay doesn't have, and no runner meets a bug in it that it didn't meet there. It has no turn, runner, move or square that it could lose and still do all that.
7. A replay gets the same answer whichever of the three line endings each of its lines has. A file is refused before its end is read only if reading it all would give the same message, line number and exit code.
8. `hunt` counts each seed that it's asked for exactly once.
9. A fix draws no random value, picks nothing up and triggers nothing. The old version ignores it.
10. In a replay that `patch` prints, each runner has the same square, place and finish in both versions after every turn. Only its fix lines and line endings have changed, and patching it again changes nothing.
11. `--brief` gives the verdicts and the exit code of the full reports. It counts each file that's given under exactly one of the four totals, and they add up to the number checked.

## Other rules
- The code in legacy/ stands for what shipped, so its two bugs stay.
- In a turn everybody acts, then everybody moves, and then effects count down, each in the order of lanes.
- An effect's stacks all end together. A new stack can put that end off, but one that's refused at the limit changes nothing and draws no duration.
- An effect that's canceled triggers nothing, and one that's triggered by an expiry gets all of its turns.
- Mud draws a random value to be dodged even when the runner is immune, as in the old core.
- No ability falls below zero.
- Runners are placed by who finished in an earlier turn, then by distance, then by the first lane. So a replay that stops short of the finish still has an order.
- Play goes on past a difference, until the moves run out or every runner has finished in both versions. Any later moves and fixes have to be well formed, but aren't played.
- A carriage return and the line feed straight after it are always one ending, so an error's line number never counts a blank line between them, and `patch` prints none there.
- A fix belongs to the nearest turn above it, even past comments and blank lines. It may be indented, and may have a comment.
- A fix that's never applied still counts as one that the replay has, so `check` calls it patched, and `cut` refuses it. One that's applied and changes nothing still makes the report suspect the fixes.
- `patch` can't read a replay that has a bad fix, though it would have dropped that line. It keeps a byte order mark, and any bytes in a comment that aren't UTF-8.
- An animal can run in only one lane of a replay.
- If standard input was refused by its first 64 KB, a later `-` counts as empty. An empty file name is a mistake in the command line, so `check` then checks no file.
- `cut` keeps the seed and the track's length, so a move may matter only for the random values that it draws. If the replay meets several bugs, the cut match may keep any of them, and not always the first.
- `sample` gives the same replay for a seed every time, and `hunt` plays those same replays.
