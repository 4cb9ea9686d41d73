import ./matches { Pattern }

test "draws are counted turn by turn" {
  turns = matches.play(matches.fourth_haste)

  // A turn draws for the drink, the die and the pad. The new rules refuse the last pad.
  expect turns.map(turn => (turn.older.draws, turn.newer.draws)) == [(3, 3), (3, 2)]
}

test "moves after the end of the race aren't played" {
  expect matches.play("seed 1\ntrack ......\nrunners hare\n.\n.\n.\n.").size == 2
}

test "a race goes on while either version is still running" {
  turns = matches.play("seed 1\ntrack {">".repeat(100)}\nrunners hare\n{".\n".repeat(99)}")
  expect turns.count(turn => turn.older.is_over()) > 1
  expect turns.count(turn => turn.newer.is_over()) == 1
}

// The proofs take the core's answers as they come, so these two test what's assumed of them.

test "neither version draws before the first turn" (pattern: Pattern) {
  setup = pattern.replay(30).setup
  expect OldGame.start(setup).snapshot().progress.draws == 0
  expect NewGame.start(setup).snapshot().progress.draws == 0
}

test "the start of a match plays the same, whatever was played before it" (
  pattern: Pattern,
  other: Pattern,
) {
  whole = pattern.replay(30)
  turns = play(whole)
  _ = play(other.replay(30))
  half = turns.size.ceil_div(2)
  expect play(Replay { ..whole, turns: copy whole.turns[..half] }) == turns[..half]
}

test "a turn's fixes are applied before it's recorded, and only to the new version" {
  start = "seed 7\ntrack {".".repeat(30)}\nrunners fox\n.\n.\n"
  plain = matches.play(start + ".")
  fixed = matches.play(start + "fix fox 20 haste 1 1\nfix seed 1\n.")
  expect fixed.map(turn => turn.older) == plain.map(turn => turn.older)
  expect fixed[0] == plain[0] and fixed[1].newer.draws == plain[1].newer.draws

  // The fox then runs at a speed of 18, and the die shows 3.
  expect fixed.map(turn => turn.newer.standings[0].position) == [4, 20, 25]
}

test "the race is judged over after the fixes" {
  start = "seed 1\ntrack ......\nrunners hare\n.\n.\n"
  expect matches.play(start + "fix hare 5\n.\n.").size == 3
  expect matches.play(start + ".\nfix hare 5\n.").size == 2
}
