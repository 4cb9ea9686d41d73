// Recognizes the old core's known bugs, to say why a match diverged.
//
// The numbers here are the old core's own. If they came from the new rules, a mistake in those
// would be blamed on the old core.

import ./compare
import ./core { Core }
import ./game { Abilities, Animal, Condition, Effect, Lineup }
import ./playback { Frame, Turn }

pub type Bug =
  | fourth_haste  // a boost pad tests the limit of three with > in place of >=
  | extra_grip    // fatigue takes grip down to zero at most, but always gives back 15

fn Bug.shows_in(self, condition: Condition, base: Abilities) -> Bool {
  match self {
    :fourth_haste => condition.statuses[Int(Effect.haste)].stacks == 4
    :extra_grip => {
      fatigue = Int(condition.statuses[Int(Effect.fatigue)].stacks)
      condition.abilities.grip > max(Int(base.grip) - 15 * fatigue, 0)
    }
  }
}

// Each bug that shows in any of these frames, lane by lane.
pub fn met_in(frames: [Frame], lineup: Lineup) -> List<(Animal, Bug)> {
  var bugs = List<(Animal, Bug)>()
  for lane, animal in lineup {
    base = Core.base_abilities(animal)
    for bug in Bug.all {
      is_met = frames.any(frame => bug.shows_in(frame.conditions[lane], base))
      if is_met { bugs.push((animal, bug)) }
    }
  }

  bugs
}

// The versions differ, and no known bug shows in the turn where they first do.
pub fn is_unexplained(turns: [Turn], lineup: Lineup) -> Bool {
  compare.first_difference(turns) is some(at) and met_in([turns[at].older], lineup).is_empty()
}

// `bugs` has those of every turn, since a later bug may be the one that changes the outcome.
pub data Causes { bugs: List<(Animal, Bug)>, is_unexplained: Bool }

pub fn causes(turns: [Turn], lineup: Lineup) -> Causes {
  bugs = met_in(turns.map(turn => turn.older), lineup)
  Causes { bugs, is_unexplained: is_unexplained(turns, lineup) }
}
