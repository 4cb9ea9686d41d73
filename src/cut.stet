// Cuts a match down to the moves that matter.
//
// A cut shifts the later random values and squares, which can end one divergence and start another.
// So it's only kept if the match, played again from the start, still stands for the whole one.
//
// This module is the search. cut/kinds.stet has the cuts, cut/trial.stet judges a cut match, and
// cut/shortcut.stet is the unproved part that makes the search quick.

import ./compare { Change, Symptom, has_change, has_symptom }
import ./cut/kinds {
  Cut, after_cut, cuts_to_try, is_after_cut, is_smaller, rows_and_lanes, special_moves,
  special_squares, takes_one_thing,
}
import ./cut/shortcut { Shortcut }
import ./cut/trial { is_faithful, stands_for, try_out }
import ./replay { Replay }

// Playing a match calls C, which a claim can't do. So every question goes through here, and the
// claims are about the answers that were given.
fn ask(replay: Replay, still_shows: fn(Replay) -> Bool) -> Bool { still_shows(replay) }

spec fn was_accepted(replay: Replay) -> Bool {
  any ask(tried, _) returned true { tried == replay }
}

spec fn was_refused(replay: Replay, cut: Cut) -> Bool {
  any ask(tried, _) returned false { is_after_cut(tried, replay, cut) }
}

// Tries the cuts in order, and makes each one that's accepted. Returns whether it made any.
fn try_cuts(edit best: Replay, cuts: [Cut], still_shows: fn(Replay) -> Bool) -> Bool {
  var has_cut = false
  spec start = best
  for at, cut in cuts {
    invariant if has_cut { was_accepted(best) and is_smaller(best, start) } else { best == start }
    invariant has_cut or every done in cuts[..at] {
      if takes_one_thing(start, done) { was_refused(start, done) }
    }

    if after_cut(best, cut) is some(smaller) and ask(smaller, still_shows) {
      best = smaller
      has_cut = true
    }
  }

  has_cut
}

// Cuts until no one turn, runner, move or square can go. Every cut takes something away, so it
// ends. Returns none if the whole replay doesn't show what's asked for.
//
// `shortlist` saves time by picking the cuts that are worth trying. The claims don't trust it, so
// every cut is tried once it has no more to offer.
fn smallest(
  replay: Replay,
  still_shows: fn(Replay) -> Bool,
  shortlist: fn(Replay, [Cut]) -> List<Cut>,
) -> Replay? {
  claim if result is none { ask.calls.size == 1 and ask(replay) returned false }
  claim if result is some(least) {
    was_accepted(least) and every cut: Cut {
      if takes_one_thing(least, cut) { was_refused(least, cut) }
    }
  }

  // Nothing is ever added: each match that's tried is cut from one that was accepted.
  claim before ask(tried, _) {
    tried == replay or any ask(larger, _) returned true {
      any cut: Cut { is_after_cut(tried, larger, cut) }
    }
  }

  if not ask(replay, still_shows) { return none }
  var best = replay

  // Each `decreases` stands in for `claim terminates`, which can't be made of code that calls C.
  loop {
    decreases (rows_and_lanes(best), special_squares(best) + special_moves(best))
    invariant was_accepted(best)

    promising = shortlist(best, cuts_to_try(best))
    if not try_cuts(edit best, promising, still_shows) { break }
  }

  loop {
    decreases (rows_and_lanes(best), special_squares(best) + special_moves(best))
    invariant was_accepted(best)

    all = cuts_to_try(best)
    if not try_cuts(edit best, all, still_shows) { return best }
  }
}

// Returns none if the replay doesn't have the symptom.
pub fn keeping(replay: Replay, symptom: Symptom) -> Replay? {
  require not replay.has_fixes()
  claim any try_out(original) returned whole {
    original == replay and (result is not none) == has_symptom(whole.turns, symptom)
  }

  // The cut match has been played from the start, and stood for the replay.
  claim if result is some(least) {
    any try_out(original) returned whole {
      original == replay and any try_out(played) returned part {
        played == least and stands_for(part, whole, symptom)
      }
    }
  }

  // So has each match that's one turn, runner, move or square smaller, and none of those did.
  claim if result is some(least) {
    any try_out(original) returned whole {
      original == replay and every cut: Cut {
        if takes_one_thing(least, cut) {
          any try_out(played) returned part {
            is_after_cut(played, least, cut) and not stands_for(part, whole, symptom)
          }
        }
      }
    }
  }

  // The cut match has no swap and no lone finish that the replay doesn't have.
  claim if result is some(least) {
    any try_out(original) returned whole {
      original == replay and any try_out(played) returned part {
        played == least and every change: Change {
          if has_change(part.turns, least.setup.lineup, change) {
            has_change(whole.turns, replay.setup.lineup, change)
          }
        }
      }
    }
  }

  whole = try_out(replay)
  if not compare.shows(whole.turns, symptom) { return none }
  var batches = Shortcut(replay, whole, symptom)
  found = smallest(
    replay,
    smaller => is_faithful(try_out(smaller), whole, symptom),
    (best, cuts) => batches.shortlist(best, cuts),
  ) else panic("a match plays the same way every time")

  prove every ask(tried, _) returned answer {
    any try_out(played) returned part {
      played == tried and answer == stands_for(part, whole, symptom)
    }
  }

  found
}
