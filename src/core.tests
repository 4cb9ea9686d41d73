import ./game { Square }

// With seed 1, the generator gives 16838, 5758, 10113, 17515 and so on.
fn setup_on(track: [Square], lineup: [Animal]) -> Setup {
  Setup { seed: 1, track: copy track, lineup: copy lineup }
}

fn grass(length: Size) -> List<Square> { List.filled(length, Square.grass) }

test "the generator is the C standard's sample, and counts its draws" {
  var race = Race.start(setup_on(grass(10), [:hare]))
  expect [race.draw(), race.draw(), race.draw(), race.draw()] == [16838, 5758, 10113, 17515]
  expect race.progress().draws == 4
}

test "each animal has its own base abilities" {
  expect Core.base_abilities(:hare) == Abilities { speed: 15, grip: 25, aim: 50 }
  expect Core.base_abilities(:fox) == Abilities { speed: 14, grip: 35, aim: 70 }
  expect Core.base_abilities(:stoat) == Abilities { speed: 14, grip: 30, aim: 80 }
  expect Core.base_abilities(:goat) == Abilities { speed: 13, grip: 60, aim: 60 }
  expect Core.base_abilities(:badger) == Abilities { speed: 13, grip: 50, aim: 75 }
  expect Core.base_abilities(:toad) == Abilities { speed: 12, grip: 80, aim: 90 }
}

test "a sprint goes further than a run, and any other move less far" {
  (move, distance) = each((Move.run, 4), (:sprint, 5), (:drink, 2), (:throw, 2), (:guard, 2))
  var race = Race.start(setup_on(grass(10), [:hare]))
  expect race.step(0, move, 13) is none  // The die shows 3.
  expect race.progress().standings[0].position == distance
}

test "a square gives its effect to a runner who lands on it, but not to one who stays" {
  (square, effect) = each((Square.pad, Effect.haste), (:puddle, :mud), (:clover, :immunity))
  var race = Race.start(setup_on(List.filled(10, square), [:hare]))
  expect race.step(0, :run, 13) == effect
  expect race.step(0, :guard, 0) is none
}

test "mud is thrown at the nearest runner ahead" {
  var race = Race.start(setup_on(grass(20), [:hare, :fox, :goat]))
  _ = race.step(1, :run, 30)
  _ = race.step(2, :run, 10)
  expect race.act(0, :throw, 100) == Pickup { lane: 2, effect: :mud }
  expect race.act(0, :throw, 0) is none
  expect race.act(1, :throw, 100) is none
}

test "an earlier finish beats a longer one, and a runner who has finished draws nothing" {
  var race = Race.start(setup_on(grass(4), [:hare, :fox]))
  for speed in [4, 40] {
    _ = race.step(0, :run, u16(speed))
    _ = race.step(1, :run, 16)
  }

  expect race.progress() == Progress {
    seed: 662_824_084,
    draws: 3,
    standings: [
      Standing { position: 12, place: 2, has_finished: true },
      Standing { position: 5, place: 1, has_finished: true },
    ],
  }
}

// The condition of a hare who makes these moves alone, under the old rules.
fn old_hare_after(track: [Square], moves: [Move]) -> Condition {
  var old_game = OldGame.start(setup_on(track, [:hare]))
  for move in moves { old_game.play([move]) }
  old_game.snapshot().conditions[0]
}

test "in the old core, haste wears off and leaves fatigue, which wears off too" {
  expect old_hare_after(grass(99), [:drink]).abilities.speed == 19
  expect old_hare_after(grass(99), [:drink, :run, :run]).abilities
    == Abilities { speed: 14, grip: 10, aim: 50 }
  expect old_hare_after(grass(99), [:drink, :run, :run, :run, :run, :run, :run]).abilities
    == Core.base_abilities(:hare)
}

test "the old core has a bug: a pad gives a fourth stack of haste" {
  hare = old_hare_after(List.filled(99, Square.pad), [:drink, :drink])
  expect hare.statuses[Int(Effect.haste)].stacks == 4
}

test "the old core has a bug: fatigue gives back more grip than it took" {
  hare = old_hare_after(grass(250), List.filled(20, Move.sprint) + List.filled(5, Move.run))
  expect hare.statuses.all(status => status.stacks == 0)
  expect hare.abilities.grip == 30
}
