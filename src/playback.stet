// Plays a replay in both versions of the game, each with its own copy of the generator.

import ./core { Core, OldGame, Snapshot, Standing }
import ./effects { keeps_the_rules }
import ./game { Animal, Condition }
import ./new_game { NewGame }
import ./replay { Replay }

// How one version stands after a turn. `draws` counts the random values of that turn alone.
pub data Frame { draws: Size, standings: List<Standing>, conditions: List<Condition> }

pub data Turn { older: Frame, newer: Frame }

fn frame_after(take snapshot: Snapshot, earlier_draws: Size) -> Frame {
  Frame {
    draws: snapshot.progress.draws - earlier_draws,
    standings: snapshot.progress.standings,
    conditions: snapshot.conditions,
  }
}

pub fn Frame.is_over(self) -> Bool { core.have_all_finished(@standings) }

spec fn is_over_in_both(turn: Turn) -> Bool {
  (every standing in turn.older.standings { standing.has_finished })
    and every standing in turn.newer.standings { standing.has_finished }
}

// What each version has said of itself so far. An item is optional only because a call's result is.
spec fn old_snapshots() -> [Snapshot?] { OldGame.snapshot.calls.map(call => call.result) }
spec fn new_snapshots() -> [Snapshot?] { NewGame.snapshot.calls.map(call => call.result) }

// The generator's count after this many turns.
spec fn draws_after(snapshots: [Snapshot?], turns: Int) -> Int {
  if snapshots.get(turns - 1) is some(some(snapshot)) { snapshot.progress.draws } else { 0 }
}

spec fn is_frame_at(frame: Frame, snapshots: [Snapshot?], at: Int) -> Bool {
  snapshots.get(at) is some(some(snapshot))
    and frame.standings == snapshot.progress.standings
    and frame.conditions == snapshot.conditions
    and frame.draws == draws_after(snapshots, at + 1) - draws_after(snapshots, at)
}

spec fn is_record_of_snapshots(turns: [Turn]) -> Bool {
  old_snapshots().size == turns.size
    and new_snapshots().size == turns.size
    and (every at in 0..turns.size { is_frame_at(turns[at].older, old_snapshots(), at) })
    and every at in 0..turns.size { is_frame_at(turns[at].newer, new_snapshots(), at) }
}

// No effect is past its limit, and a runner who has none has its own animal's base values.
spec fn all_keep_the_rules(conditions: [Condition], lineup: [Animal]) -> Bool {
  conditions.size == lineup.size and every lane in 0..lineup.size {
    any Core.base_abilities(animal) returned base {
      animal == lineup[lane] and keeps_the_rules(conditions[lane], base)
    }
  }
}

// Goes on past any difference, until the moves run out or the race is over in both versions.
pub fn play(replay: Replay) -> List<Turn> {
  // It stops neither sooner nor later than that.
  claim result.size <= replay.turns.size
  claim result.size == replay.turns.size or (result.last() is some(last) and is_over_in_both(last))
  claim every at in 0..result.size - 1 { not is_over_in_both(result[at]) }

  // Each version starts once, from the replay's setup, and is given the replay's turns in order.
  claim before OldGame.start(setup) { setup == replay.setup and not OldGame.start called }
  claim before NewGame.start(setup) { setup == replay.setup and not NewGame.start called }
  claim before OldGame.play(_, moves) { replay.turns.get(OldGame.play.calls.size) == moves }
  claim before NewGame.play(_, moves) { replay.turns.get(NewGame.play.calls.size) == moves }

  // The new version gets each played turn's fixes once, after that turn and before its snapshot.
  claim before NewGame.apply_fixes(_, fixes) {
    at = NewGame.apply_fixes.calls.size
    fixes == replay.fixes_after(at) and NewGame.play.calls.size == at + 1
  }

  claim before NewGame.snapshot(_) { NewGame.apply_fixes.calls.size == NewGame.play.calls.size }

  // A version's first snapshot is taken after one turn, its second after two, and so on.
  claim before OldGame.snapshot(_) { OldGame.play.calls.size == old_snapshots().size + 1 }
  claim before NewGame.snapshot(_) { NewGame.play.calls.size == new_snapshots().size + 1 }

  // The result has each snapshot on its own version's side, with the draws of that turn alone.
  claim is_record_of_snapshots(result)

  // What's compared and printed of the new version keeps the limits and the base values.
  claim every turn in result {
    all_keep_the_rules(turn.newer.conditions, replay.setup.lineup)
  }

  var old_game = OldGame.start(replay.setup), new_game = NewGame.start(replay.setup)
  var turns = List<Turn>(), old_draws = 0, new_draws = 0
  for at, moves in replay.turns {
    invariant OldGame.play.calls.size == at
    invariant NewGame.play.calls.size == at and NewGame.apply_fixes.calls.size == at
    invariant is_record_of_snapshots(turns)
    invariant old_draws == draws_after(old_snapshots(), turns.size)
    invariant new_draws == draws_after(new_snapshots(), turns.size)

    old_game.play(moves)
    new_game.play(moves)
    new_game.apply_fixes(replay.fixes_after(at))
    older = frame_after(old_game.snapshot(), old_draws)
    newer = frame_after(new_game.snapshot(), new_draws)
    old_draws += older.draws
    new_draws += newer.draws
    turns.push(Turn { older, newer })
    if older.is_over() and newer.is_over() { break }
  }

  turns
}

// The old version alone, after each of the replay's turns, even those past the end of its race.
// They're all played in one call, which is much quicker.
pub fn play_old(replay: Replay) -> List<Frame> {
  var old_game = OldGame.start(replay.setup), frames = List<Frame>(), draws = 0
  for snapshot in take old_game.play_all(replay.turns) {
    frame = frame_after(snapshot, draws)
    draws += frame.draws
    frames.push(frame)
  }

  frames
}
