// Works out the fixes with which the new rules show the race that the old core played.

import ./core { OldGame, Snapshot }
import ./effects { AllowedStatuses }
import ./fix { Fix }
import ./game { Effect, Statuses }
import ./new_game { NewGame }
import ./playback
import ./replay { Replay }

// The new rules can't hold the old core's fourth stack of haste, so it counts as three.
fn without_fourth_haste(statuses: Statuses) -> Statuses {
  var allowed = statuses
  edit haste = allowed[Int(Effect.haste)]
  if haste.stacks == 4 { haste.stacks = 3 }
  allowed
}

// These are the old version's effects, but for a fourth stack of haste.
spec fn are_old_effects(statuses: Statuses, older: Statuses) -> Bool {
  every effect: Effect {
    (status, was) = (statuses[Int(effect)], older[Int(effect)])
    status.turns_left == was.turns_left
      and status.stacks == (if effect == :haste and was.stacks == 4 { 3 } else { was.stacks })
  }
}

// Abilities aren't compared. They follow from the effects, but for the old core's bugs.
fn runner_fix(older: Snapshot, newer: Snapshot, lane: Size) -> Fix? {
  // A runner gets a fix exactly when it needs one, and that gives it the old square and effects.
  claim (result is none)
    == (newer.progress.standings[lane].position == older.progress.standings[lane].position
      and are_old_effects(newer.conditions[lane].statuses, older.conditions[lane].statuses))

  claim if result is some(fix) {
    fix is :runner(named, square, given)
      and named == lane
      and square == older.progress.standings[lane].position
      and are_old_effects(given, older.conditions[lane].statuses)
  }

  position = older.progress.standings[lane].position
  statuses = without_fourth_haste(older.conditions[lane].statuses)
  is_in_step = position == newer.progress.standings[lane].position
    and statuses == newer.conditions[lane].statuses
  if is_in_step { return none }

  allowed = AllowedStatuses.of(statuses) else panic("the old core has no other bug in its effects")
  :runner(lane, position, allowed)
}

// The fixes that bring the new version into step with the old one.
fn fixes_between(older: Snapshot, newer: Snapshot) -> List<Fix> {
  var fixes = List<Fix>()
  if older.progress.seed != newer.progress.seed { fixes.push(:seed(older.progress.seed)) }
  for lane in 0..older.conditions.size {
    if runner_fix(older, newer, lane) is some(fix) { fixes.push(fix) }
  }

  fixes
}

// Returns the fixes for each played turn. Any that the replay has are ignored.
fn needed_fixes(saved: Replay) -> List<List<Fix>> {
  var old_game = OldGame.start(saved.setup), new_game = NewGame.start(saved.setup)
  var needed = List<List<Fix>>()
  for moves in saved.turns {
    old_game.play(moves)
    new_game.play(moves)
    older = old_game.snapshot()
    fixes = fixes_between(older, new_game.snapshot())
    new_game.apply_fixes(fixes)
    needed.push(fixes)

    // The fixes have put each runner on its old square, so both races end in the same turn.
    if core.have_all_finished(older.progress.standings) { break }
  }

  needed
}

// This very text was read and played, and each runner had the same square, place and finish in both
// versions after every turn.
pub spec fn was_played_as_one_race(text: [u8]) -> Bool {
  any replay.parse(source) returned saved {
    source == text and any playback.play(played) returned turns {
      played == saved and every turn in turns { turn.older.standings == turn.newer.standings }
    }
  }
}

// Fails if the source isn't a replay, even if only its fixes are at fault.
pub fn with_needed_fixes(source: [u8]) -> List<u8> {
  claim fails == (replay.parse failed _)
  claim if succeeds { was_played_as_one_race(result) }

  saved = replay.parse(source)
  patched = replay.replace_fixes(source, saved.setup.lineup, needed_fixes(saved))

  // Whether the fixes work rests on the C core, so the text is played just as `check` would play
  // it.
  reread = replay.parse(patched) catch _ { panic("a patched replay can be read") }
  if playback.play(reread).any(turn => turn.older.standings != turn.newer.standings) {
    panic("the fixes give each runner its old square, place and finish")
  }

  patched
}
