// A saved match, and what the parts that read and write its text have in common.

part replay/reading, replay/writing, replay/rewriting

import unicode
import ./effects { AllowedStatuses }
import ./fix { Fix }
import ./game {
  Animal, Effect, Lineup, Move, Setup, Square, Status, Track, max_position, max_track,
}

// Each turn has a move for each lane. `fixes[at]` follow `turns[at]`, and that list can stop early,
// since most replays have no fixes.
pub data Replay { setup: Setup, turns: List<List<Move>>, fixes: List<List<Fix>> = [] }
  where turns.all(moves => moves.size == setup.lineup.size)

pub fn Replay.fixes_after(self, at: Size) -> [Fix] {
  if at < @fixes.size { @fixes[at] } else { [] }
}

// The position in `turns` of the first that has a fix, whether or not it's played.
pub fn Replay.first_fixed_turn(self) -> Size? { @fixes.find_where(fixes => not fixes.is_empty()) }

pub fn Replay.has_fixes(self) -> Bool { @first_fixed_turn() is not none }

table square_symbol(square: Square) -> u8 {
  :grass  => '.'
  :pad    => '>'
  :puddle => '~'
  :clover => '*'
}

// A plain run is a dot, so that the other moves stand out.
pub fn move_word(move: Move) -> Str {
  if move == :run { "." } else { move.name }
}

// `lines` doesn't know the lone CR. CR LF is replaced first, so that it only ends one line.
fn with_line_feeds(source: [u8]) -> List<u8> { source.replace("\r\n", "\n").replace("\r", "\n") }
