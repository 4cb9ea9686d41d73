// Rules cuts out in batches, which is much quicker than playing each match by itself.
//
// None of this is proved. It only picks cuts for the search to try, and the search's claims hold
// whichever it picks. Tests check that it leads to the same cut match as trying every cut.

import ../compare { Symptom }
import ../game { Lineup }
import ../lockstep { Lockstep, BatchEntry }
import ../old_bugs { Causes }
import ../playback { Frame }
import ../replay { Replay }
import ./kinds { Cut, after_cut }
import ./trial { Trial, is_faithful }

// `whole` is the trial of the replay that's being cut, and `symptom` is the difference to keep.
pub type Shortcut { lockstep: Lockstep, whole: Trial, symptom: Symptom }

pub fn Shortcut.new(replay: Replay, take whole: Trial, symptom: Symptom) -> Shortcut {
  Shortcut { lockstep: Lockstep(replay.setup), whole, symptom }
}

// False if the old version alone shows that a match can't stand for the whole one: it meets a bug
// that the whole doesn't, or has no bug to explain a difference with.
fn may_be_faithful(old_frames: [Frame], lineup: Lineup, whole: Causes) -> Bool {
  // A turn past the old race's end is only played if the versions have already differed.
  end = old_frames.find_where(frame => frame.is_over()) else old_frames.size
  bugs = old_bugs.met_in(old_frames.first_items(end + 1), lineup)
  bugs.all(bug => whole.bugs.has(bug)) and (whole.is_unexplained or not bugs.is_empty())
}

// All that's played past the first faithful match is wasted, so a batch starts small and doubles.
const first_batch = 4
const largest_batch = 64

// The position of the first cut that leaves a faithful match, and that match.
fn Shortcut.first_faithful(edit self, replay: Replay, cuts: [Cut]) -> (Size, Replay)? {
  var from = 0, batch_size = first_batch
  while from < cuts.size {
    to = min(from + batch_size, cuts.size)
    var positions = List<Size>(), batch = List<BatchEntry>()
    for at in from..to {
      entry = BatchEntry(after_cut(replay, cuts[at]) else continue)
      if may_be_faithful(entry.old_frames, entry.replay.setup.lineup, @whole.causes) {
        positions.push(at)
        batch.push(entry)
      }
    }

    @lockstep.play(edit batch)
    for at, entry in take batch {
      played = Trial.from_turns(entry.turns, entry.replay.setup.lineup)
      if is_faithful(played, @whole, @symptom) { return (positions[at], entry.replay) }
    }

    from = to
    batch_size = min(batch_size * 2, largest_batch)
  }

  none
}

// The cuts that would be kept if all of these were tried in order, each on what the last one left.
pub fn Shortcut.shortlist(edit self, replay: Replay, cuts: [Cut]) -> List<Cut> {
  var best = replay, kept = List<Cut>(), from = 0
  while @first_faithful(best, cuts[from..]) is some((at, smaller)) {
    kept.push(cuts[from + at])
    best = smaller
    from += at + 1
  }

  kept
}
