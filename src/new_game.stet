// The game with the new effect rules, on the old core's movement and random numbers.

import ./core { OldRules, Core, Race, Snapshot }
import ./effects { Runner, keeps_the_rules }
import ./fix { Fix }
import ./game { Abilities, Animal, Move, Setup }

pub type NewGame { race: Race, runners: List<Runner>, turns_played: Size = 0 }
  claim every method { @bases() == old @bases() }

// Each lane's base values.
pub spec fn NewGame.bases(self) -> [Abilities] { @runners.map(runner => runner.base) }

// Each lane has what the core gave as the base values of that lane's animal.
pub spec fn are_bases_of(bases: [Abilities], lineup: [Animal]) -> Bool {
  bases.size == lineup.size and every lane in 0..lineup.size {
    any Core.base_abilities(animal) returned base { animal == lineup[lane] and base == bases[lane] }
  }
}

pub fn NewGame.start(setup: Setup) -> NewGame {
  claim are_bases_of(result.bases(), setup.lineup)
  claim before Race.start(given) { given == setup }
  claim result.turns_played == 0

  runners = setup.lineup.map(animal => Runner(Core.base_abilities(animal)))
  NewGame { race: Race.start(setup), runners }
}

spec fn picks_up_nothing(lane: Int) -> Bool {
  (every Race.act(_, _, _, _) returned found {
    not (found is some(pickup) and pickup.lane == lane)
  }) and every Race.step(_, mover, _, _) returned effect { mover != lane or effect is none }
}

spec fn idle_are_unchanged(runners: [Runner], before: [Runner]) -> Bool {
  runners.size == before.size and every lane, runner in runners {
    if picks_up_nothing(lane) { runner == before[lane] }
  }
}

// Everybody acts, then everybody moves, and then effects count down, each in the order of lanes.
//
// Lockstep.play repeats this order for a batch of matches, so change it along with this. The two
// share no code, because the tests check that one against this one.
pub fn NewGame.play(edit self, moves: [Move]) {
  require moves.size == @runners.size
  claim never uses OldRules
  claim @turns_played == old @turns_played + 1

  // The core is given each lane's own move, once to act on and then once to move by.
  claim before Race.act(_, lane, move, _) {
    lane == Race.act.calls.size and moves.get(lane) == move and Race.step never called
  }

  claim before Race.step(_, lane, move, _) {
    lane == Race.step.calls.size and moves.get(lane) == move
  }

  claim Race.act.calls.size == moves.size and Race.step.calls.size == moves.size

  // Until it picks something up, a runner plays with the abilities that it showed after last turn.
  claim before Race.act(_, lane, _, aim) {
    if picks_up_nothing(lane) and (old @runners).get(lane) is some(runner) {
      aim == runner.abilities().aim
    }
  }

  claim before Race.step(_, lane, _, speed) {
    if picks_up_nothing(lane) and (old @runners).get(lane) is some(runner) {
      speed == runner.abilities().speed
    }
  }

  // A runner who picks up nothing is counted down, and isn't given another runner's effect.
  claim every lane, runner in @runners {
    if picks_up_nothing(lane) { runner.is_a_turn_nearer_rest((old @runners)[lane]) }
  }

  for lane, move in moves {
    if @race.act(lane, move, @runners[lane].abilities().aim) is some(pickup) {
      @runners[pickup.lane].gain(pickup.effect, () => @race.draw())
    }
  }

  for lane, move in moves {
    invariant idle_are_unchanged(@runners, old @runners)

    if @race.step(lane, move, @runners[lane].abilities().speed) is some(effect) {
      @runners[lane].gain(effect, () => @race.draw())
    }
  }

  for edit runner in @runners { runner.end_turn(() => @race.draw()) }
  @turns_played += 1
}

// Applies the fixes of the turn that was just played, in order.
pub fn NewGame.apply_fixes(edit self, fixes: [Fix]) {
  claim before NewGame.apply(_, fix) { fixes.get(NewGame.apply.calls.size) == fix }
  claim NewGame.apply.calls.size == fixes.size

  // No fix draws a random value or picks anything up, and the old version sees none of them.
  claim Race.draw never called and Race.act never called and Race.step never called
  claim never uses OldRules

  for fix in fixes { @apply(fix) }
}

fn NewGame.apply(edit self, fix: Fix) {
  claim @turns_played == old @turns_played

  // The runner that's named has just the fix's effects, and the others are left alone.
  claim every lane, runner in @runners {
    if fix is :runner(named, _, statuses) and named == lane {
      runner.statuses == statuses
    } else {
      runner == (old @runners)[lane]
    }
  }

  // The core is told just what the fix says. A runner is moved exactly when it ran in this turn.
  claim before Race.set_seed(_, seed) { fix == :seed(seed) }
  claim if fix is :seed(_) { Race.set_seed called }
  claim before Race.set_position(_, lane, position) {
    fix is :runner(named, given, _) and named == lane and given == position
  }

  claim if fix is :runner(named, _, _) {
    any Race.turns_run(_, lane) returned turns {
      lane == named and (Race.set_position called) == (turns == @turns_played)
    }
  }

  match fix {
    :seed(seed) => @race.set_seed(seed)
    :runner(lane, position, statuses) => {
      @runners[lane].set_statuses(statuses)

      // A finish in this turn can still be undone, so it isn't enough to ask who has finished.
      if @race.turns_run(lane) == @turns_played { @race.set_position(lane, position) }
    }
  }
}

pub fn NewGame.snapshot(self) -> Snapshot {
  claim result.conditions.size == @bases().size
  claim every lane, condition in result.conditions { keeps_the_rules(condition, @bases()[lane]) }

  // It shows the game as it really stands.
  claim any Race.progress(_) returned progress { progress == result.progress }
  claim every lane, condition in result.conditions { condition == @runners[lane].condition() }

  Snapshot { progress: @race.progress(), conditions: @runners.map(runner => runner.condition()) }
}
