// Decides whether the two versions of a match differ, and how badly.

import ./game { Animal }
import ./playback { Frame, Turn }

// The gravest comes first. The first two are changes of outcome.
pub type Symptom =
  | order   // the runners end in another order
  | finish  // a runner ends past the finish line in only one version
  | draws   // some turn draws another number of random values
  | state   // anything at all differs after some turn

// A change of outcome. It names runners and not lanes, so that two matches can have the same one.
pub type Change =
  | swap(runner: Animal, rival: Animal)  // ahead of its rival in the old version, and then behind
  | old_finish(runner: Animal)           // it has finished in the old version only
  | new_finish(runner: Animal)           // it has finished in the new version only

// What each symptom and change means, lane by lane. The claims use these terms, and the code
// doesn't.

pub spec fn always_agree(turns: [Turn]) -> Bool {
  every turn in turns { turn.older == turn.newer }
}

pub spec fn draw_alike(turns: [Turn]) -> Bool {
  every turn in turns { turn.older.draws == turn.newer.draws }
}

// The position of each turn whose draws differ, once and in order.
pub spec fn turns_with_unequal_draws(turns: [Turn]) -> [Int] {
  range_list(0, turns.size).filter(at => turns[at].older.draws != turns[at].newer.draws)
}

pub spec fn have_same_squares(turn: Turn) -> Bool {
  older = turn.older.standings
  newer = turn.newer.standings
  older.size == newer.size
    and every lane in 0..older.size { older[lane].position == newer[lane].position }
}

pub spec fn end_in_same_order(turns: [Turn]) -> Bool {
  if turns.size == 0 { return true }
  older = turns[turns.size - 1].older.standings
  newer = turns[turns.size - 1].newer.standings
  older.size == newer.size
    and every lane in 0..older.size { older[lane].place == newer[lane].place }
}

pub spec fn end_with_same_finishers(turns: [Turn]) -> Bool {
  if turns.size == 0 { return true }
  older = turns[turns.size - 1].older.standings
  newer = turns[turns.size - 1].newer.standings
  older.size == newer.size
    and every lane in 0..older.size { older[lane].has_finished == newer[lane].has_finished }
}

pub spec fn outcome_holds(turns: [Turn]) -> Bool {
  end_in_same_order(turns) and end_with_same_finishers(turns)
}

pub spec fn has_symptom(turns: [Turn], symptom: Symptom) -> Bool {
  match symptom {
    :order => not end_in_same_order(turns)
    :finish => not end_with_same_finishers(turns)
    :draws => not draw_alike(turns)
    :state => not always_agree(turns)
  }
}

// The match has this symptom, and no graver one.
pub spec fn is_gravest(turns: [Turn], symptom: Symptom) -> Bool {
  has_symptom(turns, symptom) and every other: Symptom {
    if Int(other) < Int(symptom) { not has_symptom(turns, other) }
  }
}

spec fn is_ahead(frame: Frame, lane: Int, other_lane: Int) -> Bool {
  frame.standings.get(lane) is some(own)
    and frame.standings.get(other_lane) is some(other)
    and own.place < other.place
}

spec fn is_finished(frame: Frame, lane: Int) -> Bool {
  frame.standings.get(lane) is some(standing) and standing.has_finished
}

pub spec fn has_change(turns: [Turn], lineup: [Animal], change: Change) -> Bool {
  last = turns.last() else return false
  any lane, animal in lineup {
    match change {
      :swap(runner, rival) => animal == runner and any other_lane, other in lineup {
        other == rival
          and is_ahead(last.older, lane, other_lane)
          and is_ahead(last.newer, other_lane, lane)
      }
      :old_finish(runner) =>
        animal == runner and is_finished(last.older, lane) and not is_finished(last.newer, lane)
      :new_finish(runner) =>
        animal == runner and is_finished(last.newer, lane) and not is_finished(last.older, lane)
    }
  }
}

pub fn first_difference(turns: [Turn]) -> Size? {
  claim (result is none) == every turn in turns { turn.older == turn.newer }
  claim if result is some(at) {
    at < turns.size
      and turns[at].older != turns[at].newer
      and every turn in turns[..at] { turn.older == turn.newer }
  }

  turns.find_where(turn => turn.older != turn.newer)
}

// Returns the positions in `turns`.
pub fn unequal_draws(turns: [Turn]) -> List<Size> {
  claim result == turns_with_unequal_draws(turns)

  var found = List<Size>()
  for at, turn in turns {
    if turn.older.draws != turn.newer.draws { found.push(at) }
  }

  found
}

fn squares(frame: Frame) -> List<Size> { frame.standings.map(standing => standing.position) }

pub fn first_unequal_squares(turns: [Turn]) -> Size? {
  claim (result is none) == every turn in turns { have_same_squares(turn) }
  claim if result is some(at) {
    at < turns.size
      and not have_same_squares(turns[at])
      and every turn in turns[..at] { have_same_squares(turn) }
  }

  turns.find_where(turn => squares(turn.older) != squares(turn.newer))
}

fn places(frame: Frame) -> List<Size> { frame.standings.map(standing => standing.place) }

fn finishes(frame: Frame) -> List<Bool> { frame.standings.map(standing => standing.has_finished) }

pub fn shows(turns: [Turn], symptom: Symptom) -> Bool {
  claim result == has_symptom(turns, symptom)

  match symptom {
    :order => turns.last() is some(last) and places(last.older) != places(last.newer)
    :finish => turns.last() is some(last) and finishes(last.older) != finishes(last.newer)
    :draws => turns.any(turn => turn.older.draws != turn.newer.draws)
    :state => first_difference(turns) is not none
  }
}

pub fn gravest_symptom(turns: [Turn]) -> Symptom? {
  // A match is called the same exactly when the versions agree after every turn.
  claim (result is none) == every turn in turns { turn.older == turn.newer }
  claim if result is some(named) { is_gravest(turns, named) }

  if first_difference(turns) is none { return none }
  if shows(turns, :order) { return :order }
  if shows(turns, :finish) { return :finish }
  if shows(turns, :draws) { :draws } else { :state }
}

pub fn changes_of_outcome(turns: [Turn], lineup: [Animal]) -> List<Change> {
  claim every change: Change { result.has(change) == has_change(turns, lineup, change) }

  last = turns.last() else return []
  older = last.older.standings
  newer = last.newer.standings
  var changes = List<Change>()
  for lane, runner in lineup {
    for other_lane, rival in lineup {
      was_ahead = older[lane].place < older[other_lane].place
      is_behind = newer[lane].place > newer[other_lane].place
      if was_ahead and is_behind { changes.push(:swap(runner, rival)) }
    }

    match (older[lane].has_finished, newer[lane].has_finished) {
      (true, false) => changes.push(:old_finish(runner))
      (false, true) => changes.push(:new_finish(runner))
      else => {}
    }
  }

  changes
}
