// The kinds of cut, what each takes from a match, and the order in which they're tried.

import ../game { Setup, Square }
import ../replay { Replay }

pub type Cut =
  | drop_turns(from: Size, to: Size)
  | drop_runner(lane: Size)
  | just_run(turn: Size, lane: Size)
  | clear_squares(from: Size, to: Size)

// `smaller` is `whole` with just what the cut names taken out of it.
pub spec fn is_after_cut(smaller: Replay, whole: Replay, cut: Cut) -> Bool {
  smaller.fixes.is_empty() and match cut {
    :drop_turns(from, to) => from <= to <= whole.turns.size
      and smaller.setup == whole.setup
      and smaller.turns == whole.turns[..from] + whole.turns[to..]
    :drop_runner(lane) => lane < whole.setup.lineup.size
      and smaller.setup.seed == whole.setup.seed
      and smaller.setup.track == whole.setup.track
      and smaller.setup.lineup == whole.setup.lineup.without(lane)
      and smaller.turns.size == whole.turns.size
      and every turn, moves in whole.turns { smaller.turns[turn] == moves.without(lane) }
    :just_run(turn, lane) => turn < whole.turns.size
      and lane < whole.setup.lineup.size
      and smaller.setup == whole.setup
      and smaller.turns
        == whole.turns.with_item_at(turn, whole.turns[turn].with_item_at(lane, :run))
    :clear_squares(from, to) => smaller.turns == whole.turns
      and smaller.setup.seed == whole.setup.seed
      and smaller.setup.lineup == whole.setup.lineup
      and smaller.setup.track.size == whole.setup.track.size
      and every at, square in whole.setup.track {
        smaller.setup.track[at] == if from <= at < to { Square.grass } else { square }
      }
  }
}

// The cut names one turn, one of several runners, one move that isn't a run or one square that
// isn't grass.
pub spec fn takes_one_thing(replay: Replay, cut: Cut) -> Bool {
  lanes = replay.setup.lineup.size
  track = replay.setup.track
  match cut {
    :drop_turns(from, to) => to == from + 1 and from < replay.turns.size
    :drop_runner(lane) => lanes > 1 and lane < lanes
    :just_run(turn, lane) =>
      turn < replay.turns.size and lane < lanes and replay.turns[turn][lane] != :run
    :clear_squares(from, to) => to == from + 1 and from < track.size and track[from] != :grass
  }
}

// The next four measure a match, to show that cutting can't go on forever.

pub spec fn special_squares(replay: Replay) -> Int {
  replay.setup.track.count(square => square != :grass)
}

pub spec fn special_moves(replay: Replay) -> Int {
  replay.turns.sum(moves => moves.count(move => move != :run))
}

pub spec fn rows_and_lanes(replay: Replay) -> Int { replay.turns.size + replay.setup.lineup.size }

pub spec fn is_smaller(a: Replay, b: Replay) -> Bool {
  rows_and_lanes(a) < rows_and_lanes(b)
    or (rows_and_lanes(a) == rows_and_lanes(b)
      and special_squares(a) + special_moves(a) < special_squares(b) + special_moves(b))
}

// Splits 0..size into one piece, then two, and so on down to single items, each time from the end.
fn spans(size: Size) -> List<(Size, Size)> {
  claim every at in 0..size { result.has((at, at + 1)) }

  var all = List<(Size, Size)>(), width = size
  while width > 0 {
    invariant width > 0 or every at in 0..size { all.has((at, at + 1)) }

    for piece in reverse 0..size.ceil_div(width) {
      all.push((piece * width, min((piece + 1) * width, size)))
    }

    width = if width == 1 { 0 } else { width.ceil_div(2) }
  }

  all
}

// A cut for each move, from the last turn back.
fn plain_runs(turns: Size, lanes: Size) -> List<Cut> {
  claim every cut: Cut {
    if cut is :just_run(turn, lane) and turn < turns and lane < lanes { result.has(cut) }
  }

  var cuts = List<Cut>()
  for turn in reverse 0..turns {
    invariant every cut: Cut {
      if cut is :just_run(later, lane) and turn <= later < turns and lane < lanes { cuts.has(cut) }
    }

    for lane in 0..lanes { cuts.push(:just_run(turn, lane)) }
  }

  cuts
}

// The largest cuts come first. Each run of them goes backward, so that making one doesn't move
// what the next refers to.
pub fn cuts_to_try(replay: Replay) -> List<Cut> {
  claim terminates
  claim every cut: Cut {
    if takes_one_thing(replay, cut) { result.has(cut) }
  }

  lanes = replay.setup.lineup.size
  var cuts = List<Cut>()
  for (from, to) in spans(replay.turns.size) { cuts.push(:drop_turns(from, to)) }
  for lane in reverse 0..lanes { cuts.push(:drop_runner(lane)) }
  cuts.append(plain_runs(replay.turns.size, lanes))
  for (from, to) in spans(replay.setup.track.size) { cuts.push(:clear_squares(from, to)) }

  prove every at in 0..replay.turns.size { cuts.has(:drop_turns(at, at + 1)) }
  prove every lane in 0..lanes { cuts.has(:drop_runner(lane)) }
  cuts
}

// Returns none if earlier cuts have left nothing for this one to take.
pub fn after_cut(replay: Replay, cut: Cut) -> Replay? {
  claim if result is some(smaller) { is_after_cut(smaller, replay, cut) }
  claim if result is some(smaller) { is_smaller(smaller, replay) }
  claim if takes_one_thing(replay, cut) { result is not none }

  var turns = replay.turns
  var track = copy replay.setup.track[..]
  var lineup = copy replay.setup.lineup[..]
  match cut {
    :drop_turns(from, to) => {
      if from == to or to > turns.size { return none }
      turns.remove_range(from, to)
    }
    :drop_runner(lane) => {
      if lineup.size == 1 { return none }
      _ = lineup.remove(lane)
      for edit moves in turns { _ = moves.remove(lane) }
    }
    :just_run(turn, lane) => {
      if turn >= turns.size or lane >= lineup.size or turns[turn][lane] == :run { return none }
      turns[turn][lane] = :run
    }
    :clear_squares(from, to) => {
      if track[from..to].all(square => square == :grass) { return none }
      for at in from..to { track[at] = Square.grass }
    }
  }

  Replay { setup: Setup { seed: replay.setup.seed, track, lineup }, turns }
}
