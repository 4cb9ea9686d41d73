// A saved match, and what the parts that read and write its text have in common.

part replay/reading, replay/writing, replay/rewriting

import unicode
import ./effects { AllowedStatuses }
import ./fix { Fix }
import ./game {
  Animal, Effect, Lineup, Move, Setup, Square, Status, Track, max_position, max_track, no_effects,
}

// Each turn has a move for each lane. `fixes[at]` follow `turns[at]`, and that list can stop early,
// since most replays have no fixes.
pub data Replay { setup: Setup, turns: List<List<Move>>, fixes: List<List<Fix>> = [] }
  where turns.all(moves => moves.size == setup.lineup.size)

pub fn Replay.fixes_after(self, at: Size) -> [Fix] {
  if at < @fixes.size { @fixes[at] } else { [] }
}

// The position in `turns` of the first that has a fix, whether or not it's played.
pub fn Replay.first_fixed_turn(self) -> Size? { @fixes.find_where(fixes => not fixes.is_empty()) }

pub fn Replay.has_fixes(self) -> Bool { @first_fixed_turn() is not none }

table square_symbol(square: Square) -> u8 {
  :grass  => '.'
  :pad    => '>'
  :puddle => '~'
  :clover => '*'
}

// A plain run is a dot, so that the other moves stand out.
pub fn move_word(move: Move) -> Str {
  if move == :run { "." } else { move.name }
}

fn move_for(word: [u8]) -> Move? { Move.all.first_where(move => move_word(move) == word) }

// Lines and words are bytes, so that `patch` can keep a comment that's in another encoding.

const line_breaks = ascii_set("\r\n")

// A line ends with LF, CR LF or a lone CR, and the last needn't have an ending.
fn lines_of(source: [u8]) -> List<[u8]> {
  var lines = List<[u8]>(), start = 0
  while start < source.size {
    end = start + source[start..].find_in_or_end(line_breaks)
    lines.push(source[start..end])
    start = end + if source[end..].starts_with("\r\n") { 2 } else { 1 }
  }

  lines
}

// The words before any comment.
fn words_of(line: [u8]) -> ByteWordParts { line.cut('#').0.words() }
