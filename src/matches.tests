// Matches that several modules' tests play.

import ./game { Animal, Move, Setup, Square }
import ./replay { Replay }

// The hare has three stacks of haste when it lands on a pad in turn 2.
pub const fourth_haste = """
  seed 1
  track ..>>>>>>>>..........................
  runners  hare
           drink
           drink

  """

// Generated lists are mostly short, so this repeats them to fill a whole race.
pub data Pattern { seed: u32, squares: List<Square>, animals: Set<Animal>, moves: List<Move> }
  where squares.size > 0 and animals.size > 0 and moves.size > 0

pub fn Pattern.replay(self, length: Size) -> Replay {
  track = List.filled_by(length, at => @squares[at % @squares.size])
  lanes = @animals.size
  turns = List.filled_by(length / 3, turn => {
    List.filled_by(lanes, lane => @moves[(turn * lanes + lane) % @moves.size])
  })

  Replay { setup: Setup { seed: @seed, track, lineup: @animals.keys() }, turns }
}
