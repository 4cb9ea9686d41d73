// The game with the new effect rules, on the old core's movement and random numbers.

import ./core { OldRules, Core, Race, Snapshot }
import ./effects { Runner, keeps_the_rules }
import ./game { Abilities, Animal, Move, Setup }

pub type NewGame { race: Race, runners: List<Runner> }
  claim every method { @bases() == old @bases() }

// Each lane's base values.
pub spec fn NewGame.bases(self) -> [Abilities] { @runners.map(runner => runner.base) }

// Each lane has what the core gave as the base values of that lane's animal.
pub spec fn are_bases_of(bases: [Abilities], lineup: [Animal]) -> Bool {
  bases.size == lineup.size and every lane in 0..lineup.size {
    any Core.base_abilities(animal) returned base { animal == lineup[lane] and base == bases[lane] }
  }
}

pub fn NewGame.start(setup: Setup) -> NewGame {
  claim are_bases_of(result.bases(), setup.lineup)
  claim before Race.start(given) { given == setup }

  runners = setup.lineup.map(animal => Runner(Core.base_abilities(animal)))
  NewGame { race: Race.start(setup), runners }
}

spec fn picks_up_nothing(lane: Int) -> Bool {
  (every Race.act(_, _, _, _) returned found {
    not (found is some(pickup) and pickup.lane == lane)
  }) and every Race.step(_, mover, _, _) returned effect { mover != lane or effect is none }
}

spec fn idle_are_unchanged(runners: [Runner], before: [Runner]) -> Bool {
  runners.size == before.size and every lane, runner in runners {
    if picks_up_nothing(lane) { runner == before[lane] }
  }
}

// Everybody acts, then everybody moves, and then effects count down, each in the order of lanes.
pub fn NewGame.play(edit self, moves: [Move]) {
  require moves.size == @runners.size
  claim never uses OldRules

  // The core is given each lane's own move, once to act on and then once to move by.
  claim before Race.act(_, lane, move, _) {
    lane == Race.act.calls.size and moves.get(lane) == move and Race.step never called
  }

  claim before Race.step(_, lane, move, _) {
    lane == Race.step.calls.size and moves.get(lane) == move
  }

  claim Race.act.calls.size == moves.size and Race.step.calls.size == moves.size

  // Until it picks something up, a runner plays with the abilities that it showed after last turn.
  claim before Race.act(_, lane, _, aim) {
    if picks_up_nothing(lane) and (old @runners).get(lane) is some(runner) {
      aim == runner.abilities().aim
    }
  }

  claim before Race.step(_, lane, _, speed) {
    if picks_up_nothing(lane) and (old @runners).get(lane) is some(runner) {
      speed == runner.abilities().speed
    }
  }

  // A runner who picks up nothing is counted down, and isn't given another runner's effect.
  claim every lane, runner in @runners {
    if picks_up_nothing(lane) { runner.is_a_turn_nearer_rest((old @runners)[lane]) }
  }

  for lane, move in moves {
    if @race.act(lane, move, @runners[lane].abilities().aim) is some(pickup) {
      @runners[pickup.lane].gain(pickup.effect, () => @race.draw())
    }
  }

  for lane, move in moves {
    invariant idle_are_unchanged(@runners, old @runners)

    if @race.step(lane, move, @runners[lane].abilities().speed) is some(effect) {
      @runners[lane].gain(effect, () => @race.draw())
    }
  }

  for edit runner in @runners { runner.end_turn(() => @race.draw()) }
}

pub fn NewGame.snapshot(self) -> Snapshot {
  claim result.conditions.size == @bases().size
  claim every lane, condition in result.conditions { keeps_the_rules(condition, @bases()[lane]) }

  // It shows the game as it really stands.
  claim any Race.progress(_) returned progress { progress == result.progress }
  claim every lane, condition in result.conditions { condition == @runners[lane].condition() }

  Snapshot { progress: @race.progress(), conditions: @runners.map(runner => runner.condition()) }
}
