import ../matches

test "a mistake in the new rules isn't cut away in favor of a known bug that comes after it" {
  known = try_out(replay.parse(matches.fourth_haste))
  var turns = known.turns
  turns[0].newer.conditions[0].abilities.aim += 1
  mistaken = Trial { ..known, turns, causes: old_bugs.causes(turns, [:hare]) }
  expect mistaken.causes == Causes { bugs: [(:hare, :fourth_haste)], is_unexplained: true }
  expect is_faithful(mistaken, mistaken, :state) and is_faithful(known, known, :state)
  expect not is_faithful(known, mistaken, :state)
}
