// The game with the new effect rules, on the old core's movement and random numbers.

import ./core { OldRules, Core, Race, Snapshot }
import ./effects { Runner }
import ./game { Move, Setup }

pub type NewGame { race: Race, runners: List<Runner> }

pub fn NewGame.start(setup: Setup) -> NewGame {
  runners = setup.lineup.map(animal => Runner(Core.base_abilities(animal)))
  NewGame { race: Race.start(setup), runners }
}

// Everybody acts, then everybody moves, and then effects count down, each in the order of lanes.
pub fn NewGame.play(edit self, moves: [Move]) {
  require moves.size == @runners.size
  claim never uses OldRules

  for lane, move in moves {
    if @race.act(lane, move, @runners[lane].abilities().aim) is some(pickup) {
      @runners[pickup.lane].gain(pickup.effect, () => @race.draw())
    }
  }

  for lane, move in moves {
    if @race.step(lane, move, @runners[lane].abilities().speed) is some(effect) {
      @runners[lane].gain(effect, () => @race.draw())
    }
  }

  for edit runner in @runners { runner.end_turn(() => @race.draw()) }
}

pub fn NewGame.snapshot(self) -> Snapshot {
  Snapshot { progress: @race.progress(), conditions: @runners.map(runner => runner.condition()) }
}
