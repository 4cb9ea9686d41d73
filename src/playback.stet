// Plays a replay in both versions of the game, each with its own copy of the generator.

import ./core { OldGame, Snapshot, Standing }
import ./game { Condition }
import ./new_game { NewGame }
import ./replay { Replay }

// How one version stands after a turn. `draws` counts the random values of that turn alone.
pub data Frame { draws: Size, standings: List<Standing>, conditions: List<Condition> }

pub data Turn { older: Frame, newer: Frame }

fn frame_after(snapshot: Snapshot, earlier_draws: Size) -> Frame {
  Frame {
    draws: snapshot.progress.draws - earlier_draws,
    standings: snapshot.progress.standings,
    conditions: snapshot.conditions,
  }
}

pub fn Frame.is_over(self) -> Bool { @standings.all(standing => standing.has_finished) }

// Goes on past any difference, until the moves run out or the race is over in both versions.
pub fn play(replay: Replay) -> List<Turn> {
  var old_game = OldGame.start(replay.setup), new_game = NewGame.start(replay.setup)
  var turns = List<Turn>(), old_draws = 0, new_draws = 0
  for moves in replay.turns {
    old_game.play(moves)
    new_game.play(moves)
    older = frame_after(old_game.snapshot(), old_draws)
    newer = frame_after(new_game.snapshot(), new_draws)
    old_draws += older.draws
    new_draws += newer.draws
    turns.push(Turn { older, newer })
    if older.is_over() and newer.is_over() { break }
  }

  turns
}
