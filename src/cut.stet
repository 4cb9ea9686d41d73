// Cuts a match down to the moves that matter.
//
// A cut shifts the later random values and squares, which can end one divergence and start another.
// So it's only kept if the match, played again from the start, still stands for the whole one.

import ./compare { Change, Symptom, has_change, has_symptom }
import ./cut/kinds {
  Cut, after_cut, cuts_to_try, is_after_cut, is_smaller, rows_and_lanes, special_moves,
  special_squares, takes_one_thing,
}
import ./cut/trial { Trial, is_faithful, stands_for, try_out }
import ./game { Lineup }
import ./lockstep { Lockstep, Match }
import ./old_bugs { Causes }
import ./playback { Frame }
import ./replay { Replay }

// Playing a match calls C, which a claim can't do. So every question goes through here, and the
// claims are about the answers that were given.
fn ask(replay: Replay, still_shows: fn(Replay) -> Bool) -> Bool { still_shows(replay) }

spec fn was_accepted(replay: Replay) -> Bool {
  any ask(tried, _) returned true { tried == replay }
}

spec fn was_refused(replay: Replay, cut: Cut) -> Bool {
  any ask(tried, _) returned false { is_after_cut(tried, replay, cut) }
}

// Cuts until no one turn, runner, move or square can go. Every cut takes something away, so it
// ends. Returns none if the whole replay doesn't show what's asked for.
//
// `count_hopeless` is a quick way to skip the cuts at the front of a list that would be refused.
// The claims don't trust it: once a pass that skips has cut nothing, every cut is asked about.
fn smallest(
  replay: Replay,
  still_shows: fn(Replay) -> Bool,
  count_hopeless: fn(Replay, [Cut]) -> Size,
) -> Replay? {
  claim if result is none { ask.calls.size == 1 and ask(replay) returned false }
  claim if result is some(least) {
    was_accepted(least) and every cut: Cut {
      if takes_one_thing(least, cut) { was_refused(least, cut) }
    }
  }

  // Nothing is ever added: each match that's tried is cut from one that was accepted.
  claim before ask(tried, _) {
    tried == replay or any ask(larger, _) returned true {
      any cut: Cut { is_after_cut(tried, larger, cut) }
    }
  }

  if not ask(replay, still_shows) { return none }
  var best = replay, may_skip = true
  loop {
    // This stands in for `claim terminates`, which can't be made of a function that calls C.
    decreases (
      rows_and_lanes(best),
      special_squares(best) + special_moves(best),
      if may_skip { 1 } else { 0 },
    )
    invariant was_accepted(best)

    var has_cut = false, skip_to = 0
    spec start = best
    cuts = cuts_to_try(best)
    for at, cut in cuts {
      invariant was_accepted(best)
      invariant if has_cut { is_smaller(best, start) } else { best == start }
      invariant has_cut or may_skip or every done in cuts[..at] {
        if takes_one_thing(start, done) { was_refused(start, done) }
      }

      if may_skip {
        if at == 0 or at > skip_to { skip_to = at + count_hopeless(best, cuts[at..]) }
        if at < skip_to { continue }
      }

      if after_cut(best, cut) is some(smaller) and ask(smaller, still_shows) {
        best = smaller
        has_cut = true
      }
    }

    if has_cut { continue }
    if not may_skip { return best }
    may_skip = false
  }
}

// False if the old version alone shows that a match can't stand for the whole one: it meets a bug
// that the whole doesn't, or has no bug to explain a difference with.
fn may_be_faithful(old_frames: [Frame], lineup: Lineup, whole: Causes) -> Bool {
  // A turn past the old race's end is only played if the versions have already differed.
  end = old_frames.find_where(frame => frame.is_over()) else old_frames.size
  bugs = old_bugs.met_in(old_frames.first_items(end + 1), lineup)
  bugs.all(bug => whole.bugs.has(bug)) and (whole.is_unexplained or not bugs.is_empty())
}

// All that's played past the first faithful match is wasted, so a batch starts small and doubles.
const first_batch = 4
const largest_batch = 64

// How many of the cuts come before the first that leaves a faithful match. It plays them in
// batches.
fn count_hopeless(
  edit lockstep: Lockstep,
  replay: Replay,
  cuts: [Cut],
  whole: Trial,
  symptom: Symptom,
) -> Size {
  var from = 0, batch_size = first_batch
  while from < cuts.size {
    to = min(from + batch_size, cuts.size)
    var positions = List<Size>(), batch = List<Match>()
    for at in from..to {
      part = Match(after_cut(replay, cuts[at]) else continue)
      if may_be_faithful(part.old_frames, part.replay.setup.lineup, whole.causes) {
        positions.push(at)
        batch.push(part)
      }
    }

    lockstep.play(edit batch)
    for at, part in take batch {
      if is_faithful(Trial.from_turns(part.turns, part.replay.setup.lineup), whole, symptom) {
        return positions[at]
      }
    }

    from = to
    batch_size = min(batch_size * 2, largest_batch)
  }

  cuts.size
}

// Returns none if the replay doesn't have the symptom.
pub fn keeping(replay: Replay, symptom: Symptom) -> Replay? {
  require not replay.has_fixes()
  claim any try_out(original) returned whole {
    original == replay and (result is not none) == has_symptom(whole.turns, symptom)
  }

  // The cut match has been played from the start, and stood for the replay.
  claim if result is some(least) {
    any try_out(original) returned whole {
      original == replay and any try_out(played) returned part {
        played == least and stands_for(part, whole, symptom)
      }
    }
  }

  // So has each match that's one turn, runner, move or square smaller, and none of those did.
  claim if result is some(least) {
    any try_out(original) returned whole {
      original == replay and every cut: Cut {
        if takes_one_thing(least, cut) {
          any try_out(played) returned part {
            is_after_cut(played, least, cut) and not stands_for(part, whole, symptom)
          }
        }
      }
    }
  }

  // The cut match has no swap and no lone finish that the replay doesn't have.
  claim if result is some(least) {
    any try_out(original) returned whole {
      original == replay and any try_out(played) returned part {
        played == least and every change: Change {
          if has_change(part.turns, least.setup.lineup, change) {
            has_change(whole.turns, replay.setup.lineup, change)
          }
        }
      }
    }
  }

  whole = try_out(replay)
  if not compare.shows(whole.turns, symptom) { return none }
  var lockstep = Lockstep(replay.setup)
  found = smallest(
    replay,
    smaller => is_faithful(try_out(smaller), whole, symptom),
    (best, cuts) => count_hopeless(edit lockstep, best, cuts, whole, symptom),
  ) else panic("a match plays the same way every time")

  prove every ask(tried, _) returned answer {
    any try_out(played) returned part {
      played == tried and answer == stands_for(part, whole, symptom)
    }
  }

  found
}
