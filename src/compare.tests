import random
import ./game { Animal, Effect, Move, Setup, Square, max_track }
import ./matches { Pattern, play }
import ./old_bugs
import ./playback
import ./replay { Replay }

test "a match with no turns is the same" {
  expect gravest_symptom(play("seed 1\ntrack .\nrunners hare")) is none
}

test "a fourth stack of haste costs a draw" {
  turns = play(matches.fourth_haste)
  expect gravest_symptom(turns) == :draws
  expect first_difference(turns) == 1 and unequal_draws(turns) == [1]
  expect old_bugs.met_in([turns[1].older], [:hare]) == [(:hare, :fourth_haste)]
}

test "grip that drifts is a difference, though nobody moves differently" {
  turns =
    play("seed 1\ntrack {".".repeat(200)}\nrunners hare\n{"sprint\n".repeat(20)}{".\n".repeat(5)}")
  expect gravest_symptom(turns) == :state
  expect old_bugs.met_in([turns[24].older], [:hare]) == [(:hare, :extra_grip)]
}

test "the outcome is the order after the last turn" {
  agreed = play("seed 1\ntrack {".".repeat(20)}\nrunners hare toad\n. guard")[0]
  var swapped = agreed
  swapped.newer.standings.reverse()
  expect gravest_symptom([agreed, swapped]) == :order
  expect gravest_symptom([swapped, agreed]) == :state
}

test "the outcome changes if the moves now run out short of the finish" {
  turns = play("seed 1\ntrack {">".repeat(100)}\nrunners hare\n{".\n".repeat(99)}")
  old_finish = turns.find_where(turn => turn.older.is_over()) else panic("the race ends")
  expect gravest_symptom(turns[..old_finish + 1]) == :finish
  expect gravest_symptom(turns) == :draws
}

test "a change of order outranks a lost finish, which outranks the draws" {
  var turn = play("seed 1\ntrack {".".repeat(20)}\nrunners hare toad fox\n. . .")[0]
  turn.newer.conditions[2].abilities.aim += 1
  expect gravest_symptom([turn]) == :state
  turn.newer.draws += 1
  expect gravest_symptom([turn]) == :draws
  turn.newer.standings[2].has_finished = true
  expect gravest_symptom([turn]) == :finish
  turn.newer.standings.swap(1, 2)
  expect gravest_symptom([turn]) == :order
}

test "each swap and lone finish is listed, with its runners and its direction" {
  lineup: List<Animal> = [:hare, :toad, :fox]
  agreed = play("seed 1\ntrack {".".repeat(20)}\nrunners hare toad fox\nsprint guard .")[0]
  expect agreed.older.standings.map(standing => standing.place) == [1, 3, 2]
  var turn = agreed
  turn.newer.standings.swap(0, 1)
  turn.older.standings[0].has_finished = true
  turn.newer.standings[1].has_finished = true
  turn.older.standings[2].has_finished = true
  turn.newer.standings[2].has_finished = true
  expect changes_of_outcome([agreed, turn], lineup) == [
    :swap(:hare, :toad),
    :swap(:hare, :fox),
    :old_finish(:hare),
    :new_finish(:toad),
    :swap(:fox, :toad),
  ]

  expect changes_of_outcome([turn, agreed], lineup) == []
  expect changes_of_outcome([], lineup) == []
}

// The old core is the model here, since it shares no effect code with the new rules.
test "the versions agree until the very turn in which a bug of the old core shows" (
  pattern: Pattern,
) {
  replay = pattern.replay(60)
  turns = playback.play(replay)
  expect first_difference(turns)
    == turns.find_where(turn => not old_bugs.met_in([turn.older], replay.setup.lineup).is_empty())
  expect turns.all(turn => old_bugs.met_in([turn.newer], replay.setup.lineup).is_empty())
}

// A pattern repeats itself, and often meets a bug early. These matches are as large as the core
// holds, and have no hare, whose grip drifts. Their few pads seldom give a fourth stack of haste.
test "the versions agree through long matches, until a pad gives a fourth stack" {
  set_time_limit(120s)  // Each match makes thousands of calls into the core's process.
  seed = u32(each(1..=20))
  var rng = random.new(seed), lineup: List<Animal> = [:fox, :stoat, :goat, :badger, :toad]
  rng.shuffle(edit lineup)
  squares: List<Square> =
    [:pad, :clover] + List.filled(8, Square.puddle) + List.filled(8, Square.grass)
  track = List.filled_by(max_track, _ => squares[rng.below(squares.size)])
  moves: List<Move> = [:run, :run, :sprint, :sprint, :drink, :drink, :throw, :throw, :throw, :guard]
  saved = Replay {
    setup: Setup { seed, track, lineup },
    turns: List.filled_by(100, _ => lineup.map(_ => moves[rng.below(moves.size)])),
  }

  turns = playback.play(saved)
  expect first_difference(turns) == turns.find_where(turn => {
    turn.older.conditions.any(condition => condition.statuses[Int(Effect.haste)].stacks > 3)
  })
}

// The grip bug counts from the turn in which fatigue gives back too much.
test "drifting grip is reported at once, though another effect has yet to end" {
  turns = play("seed 14\ntrack {".".repeat(60)}\nrunners hare\nsprint\nsprint\nguard")
  expect first_difference(turns) == 2 and turns.size == 3
  expect old_bugs.met_in([turns[2].older], [:hare]) == [(:hare, :extra_grip)]
  expect turns.all(turn => turn.older.conditions[0].statuses.any(status => status.stacks > 0))
}
