import ./matches { Pattern }
import ./playback
import ./replay

test "the fixes that a replay needs don't depend on those that it has" {
  saved = replay.parse(each(matches.patched_final, matches.patched_grip))
  needed = needed_fixes(Replay { ..saved, fixes: [] })
  expect needed.size == playback.play(saved).size
  for at, fixes in needed { expect fixes == saved.fixes_after(at) }
  expect needed_fixes(saved) == needed
}

test "with its fixes, each runner stands as in the old version after every turn" (
  pattern: Pattern,
) {
  saved = pattern.replay(60)
  for turn in playback.play(Replay { ..saved, fixes: needed_fixes(saved) }) {
    expect turn.newer.standings == turn.older.standings
    for lane, condition in turn.newer.conditions {
      for at, status in turn.older.conditions[lane].statuses {
        expect condition.statuses[at].stacks == min(status.stacks, 3)
        expect condition.statuses[at].turns_left == status.turns_left
      }
    }
  }
}

test "a replay needs no fix before the versions first differ" (pattern: Pattern) {
  saved = pattern.replay(60)
  turns = playback.play(saved)
  agreed = turns.find_where(turn => turn.older != turn.newer) else turns.size
  expect needed_fixes(saved)[..agreed].all(fixes => fixes.is_empty())
}
