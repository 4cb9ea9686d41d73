# Notes

## Open questions
- **Should the new rules copy the old core's bugs?** The spec wants saved replays to keep working, and it also wants effects to keep to their limits and wear off completely. Where the old core breaks one of those two rules, both can't be had. The new rules keep the limits and the base values, and the command reports each replay that this changes. The studio has to decide what to do with those replays.

## Rules that must always hold
1. If the two versions draw different numbers of random values in a turn, that turn is reported.
2. Under the new rules, an effect never stacks past its limit.
3. Under the new rules, when all of a runner's effects have ended, its abilities are exactly its base values.
4. A match is never called the same if the versions differ after any turn.
5. A saved replay plays just as it did before, unless the old core broke rule 2 or 3 in it.
6. A cut match still shows the difference, and has no move that it could do without.
