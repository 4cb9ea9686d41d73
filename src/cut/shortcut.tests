test "the old version alone never rules out a match that stands for itself" {
  // The hare is quick to finish, and its effects run on after that.
  (seed, length) = (each(1..=20), each(8, 14, 20))
  moves = each("sprint\n", "drink\nsprint\n")
  saved = replay.parse("seed {seed}\ntrack {">".repeat(length)}\nrunners hare\n{moves.repeat(12)}")
  own = trial.try_out(saved)
  expect may_be_faithful(playback.play_old(saved), [:hare], own.causes)
    == compare.shows(own.turns, :state)
}

test "a match with no bug isn't ruled out if the replay's difference has none to explain it" {
  calm = playback.play_old(replay.parse("seed 1\ntrack ......\nrunners hare\n."))
  is_unexplained = each(false, true)
  expect may_be_faithful(calm, [:hare], Causes { bugs: [], is_unexplained }) == is_unexplained
}
