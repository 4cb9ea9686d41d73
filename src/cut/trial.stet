// Decides whether a cut match stands for the replay that it was cut from.

import ../compare { Change, Symptom, has_change, has_symptom, is_gravest }
import ../game { Lineup }
import ../old_bugs { Causes }
import ../playback { Turn }
import ../replay { Replay }

// What playing a match showed.
pub data Trial { turns: List<Turn>, causes: Causes, changes: List<Change> }

// Takes turns from anywhere, such as a batch. So it doesn't show that any replay plays that way.
pub fn Trial.from_turns(take turns: List<Turn>, lineup: Lineup) -> Trial {
  causes = old_bugs.causes(turns, lineup)
  Trial { turns, causes, changes: compare.changes_of_outcome(turns, lineup) }
}

// Plays the replay itself, as `check` does. The claims about cutting only count these trials.
pub fn try_out(replay: Replay) -> Trial {
  claim any playback.play(played) returned turns { played == replay and turns == result.turns }
  claim any old_bugs.causes(turns, lineup) returned causes {
    turns == result.turns and lineup == replay.setup.lineup and causes == result.causes
  }

  claim every change: Change {
    result.changes.has(change) == has_change(result.turns, replay.setup.lineup, change)
  }

  Trial.from_turns(playback.play(replay), replay.setup.lineup)
}

// The smaller match has the symptom, and tells nothing false of the whole one. Its verdict names a
// difference that the whole has, its outcome only changes as the whole's does, and its runners only
// meet bugs that they met there. It casts suspicion on the new rules exactly when the whole does.
pub spec fn stands_for(part: Trial, whole: Trial, symptom: Symptom) -> Bool {
  has_symptom(part.turns, symptom)
    and (every verdict: Symptom {
      if is_gravest(part.turns, verdict) { has_symptom(whole.turns, verdict) }
    })
    and (every change in part.changes { whole.changes.has(change) })
    and (every bug in part.causes.bugs { whole.causes.bugs.has(bug) })
    and part.causes.is_unexplained == whole.causes.is_unexplained
}

pub fn is_faithful(part: Trial, whole: Trial, symptom: Symptom) -> Bool {
  claim result == stands_for(part, whole, symptom)

  verdict = compare.gravest_symptom(part.turns) else return false
  compare.shows(part.turns, symptom)
    and compare.shows(whole.turns, verdict)
    and part.changes.all(change => whole.changes.has(change))
    and part.causes.bugs.all(bug => whole.causes.bugs.has(bug))
    and part.causes.is_unexplained == whole.causes.is_unexplained
}
