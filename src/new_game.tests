import ./core { Standing }
import ./game { Effect, Lane, Position, Square, Status, no_effects }

// A fox and a goat on twelve squares of one kind, after they've run for some turns.
fn game_after(turns: Size, square: Square = :grass) -> NewGame {
  var game = NewGame.start(Setup { seed: 7, track: List.filled(12, square), lineup: [:fox, :goat] })
  for _ in 0..turns { game.play([:run, :run]) }
  game
}

fn runner_fix(lane: Lane, position: Position, effects: [(Effect, u8, u8)] = []) -> Fix {
  var statuses = no_effects
  for (effect, stacks, turns_left) in effects {
    statuses[Int(effect)] = Status { stacks, turns_left }
  }

  :runner(lane, position, statuses)
}

fn NewGame.standings(self) -> List<Standing> { @snapshot().progress.standings }

fn NewGame.stacks(self, lane: Lane) -> List<u8> {
  @snapshot().conditions[lane].statuses.map(status => status.stacks)
}

test "a seed fix starts the generator again, but not its count of draws" {
  var game = game_after(1)
  game.apply_fixes([:seed(5), :seed(1)])
  expect game.snapshot().progress.draws == 2
  expect game.race.draw() == 16838
}

test "a fix draws nothing, picks nothing up and triggers nothing" {
  var game = game_after(1, each(Square.all))
  draws = game.snapshot().progress.draws
  game.apply_fixes([
    runner_fix(0, 6, [(:mud, 3, 5)]),
    runner_fix(1, 2, [(:haste, 1, 1), (:stuck, 1, 1)]),
    runner_fix(1, 7),
  ])

  expect game.stacks(0) == [0, 3, 0, 0, 0]
  expect game.snapshot().conditions[0].abilities == Abilities { speed: 8, grip: 35, aim: 40 }
  expect game.stacks(1) == [0, 0, 0, 0, 0]
  expect game.snapshot().conditions[1].abilities == Core.base_abilities(:goat)
  expect game.snapshot().progress.draws == draws
}

test "a fix can make or undo a finish in its own turn" {
  var game = game_after(3)
  expect game.standings().map(standing => standing.has_finished) == [true, false]
  game.apply_fixes([runner_fix(0, 999), runner_fix(0, 11), runner_fix(1, 12)])
  expect game.standings() == [
    Standing { position: 11, place: 2, has_finished: false },
    Standing { position: 12, place: 1, has_finished: true },
  ]

  game.play([:run, :run])
  expect game.standings()[0].has_finished and game.standings()[0].place == 2
}

test "a runner who finished earlier keeps its square, but takes the effects, which run as usual" {
  // After four turns the goat has only just finished, and after five nobody is running.
  var game = game_after(each(4, 5))
  before = game.standings()
  game.apply_fixes([runner_fix(0, each(0, 999), [(:haste, 2, 1), (:stuck, 1, 1)])])
  expect game.standings() == before
  expect game.stacks(0) == [2, 0, 0, 0, 1]

  game.play([:run, :run])
  expect game.stacks(0) == [0, 0, 1, 1, 0]
}
