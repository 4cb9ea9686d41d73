// Cuts a match down to the moves that matter.
//
// A cut shifts the later random values and squares, so it's only kept if the match, played again
// from the start, still shows what was asked for.

import ./game { Setup, Square }
import ./replay { Replay }

type Cut =
  | drop_turns(from: Size, to: Size)
  | drop_runner(lane: Size)
  | just_run(turn: Size, lane: Size)
  | clear_squares(from: Size, to: Size)

// Splits 0..size into one piece, then two, and so on down to single items, each time from the end.
fn spans(size: Size) -> List<(Size, Size)> {
  var all = List<(Size, Size)>(), width = size
  while width > 0 {
    for piece in reverse 0..size.ceil_div(width) {
      all.push((piece * width, min((piece + 1) * width, size)))
    }

    width = if width == 1 { 0 } else { width.ceil_div(2) }
  }

  all
}

// The largest cuts come first. Each run of them goes backward, so that making one doesn't move
// what the next refers to.
fn cuts_to_try(replay: Replay) -> List<Cut> {
  lanes = replay.setup.lineup.size
  var cuts = List<Cut>()
  for (from, to) in spans(replay.turns.size) { cuts.push(:drop_turns(from, to)) }
  for lane in reverse 0..lanes { cuts.push(:drop_runner(lane)) }
  for turn in reverse 0..replay.turns.size {
    for lane in 0..lanes { cuts.push(:just_run(turn, lane)) }
  }

  for (from, to) in spans(replay.setup.track.size) { cuts.push(:clear_squares(from, to)) }
  cuts
}

// Returns none if earlier cuts have left nothing for this one to take.
fn after_cut(replay: Replay, cut: Cut) -> Replay? {
  var turns = replay.turns
  var track = copy replay.setup.track[..]
  var lineup = copy replay.setup.lineup[..]
  match cut {
    :drop_turns(from, to) => {
      if to > turns.size { return none }
      turns.remove_range(from, to)
    }
    :drop_runner(lane) => {
      if lineup.size == 1 { return none }
      _ = lineup.remove(lane)
      for edit moves in turns { _ = moves.remove(lane) }
    }
    :just_run(turn, lane) => {
      if turn >= turns.size or lane >= lineup.size or turns[turn][lane] == :run { return none }
      turns[turn][lane] = :run
    }
    :clear_squares(from, to) => {
      if track[from..to].all(square => square == :grass) { return none }
      for at in from..to { track[at] = Square.grass }
    }
  }

  Replay { setup: Setup { seed: replay.setup.seed, track, lineup }, turns }
}

// Cuts until no one turn, runner, move or square can go. Every cut takes something away, so it
// ends.
pub fn smallest(replay: Replay, still_shows: fn(Replay) -> Bool) -> Replay {
  var best = replay
  loop {
    var has_cut = false
    for cut in cuts_to_try(best) {
      if after_cut(best, cut) is some(smaller) and still_shows(smaller) {
        best = smaller
        has_cut = true
      }
    }

    if not has_cut { return best }
  }
}
