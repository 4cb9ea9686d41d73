// Matches that several modules' tests play.

import ./game { Animal, Move, Setup, Square }
import ./playback { Turn }
import ./replay { Replay }

pub fn play(text: Str) -> List<Turn> { playback.play(replay.parse(text)) }

// The hare has three stacks of haste when it lands on a pad in turn 2.
pub const fourth_haste = """
  seed 1
  track ..>>>>>>>>..........................
  runners  hare
           drink
           drink

  """

// Sample 25, with the fixes that the goat's fourth stack of haste calls for.
pub const patched_haste = """
  # The spring final
  seed 25
  track ~.>..*.>.>>........>....>...~..>.....>~.*..>..*...........>
  runners  goat    stoat   hare    badger
           drink   .       .       drink
           drink   .       .       throw
           throw   .       throw   sprint
           .       drink   throw   sprint  # the goat hits the pad
  fix goat 19 haste 3 2
  fix stoat 15 haste 2 2
  fix badger 15 fatigue 1 1

           .       .       throw   .
  fix goat 26 haste 3 1
           .       throw   .       drink
  fix goat 33 fatigue 1 3
           throw   guard   .       .
           .       throw   guard   drink
           sprint  sprint  sprint  .
           throw   sprint  throw   drink
           drink   drink   .       .
           .       throw   throw   .
           drink   .       .       drink
           .       .       .       drink
           .       throw   .       guard
           drink   guard   throw   drink
           drink   throw   sprint  sprint

  """

// The hare's grip drifts in turn 5, and the draws then differ.
pub const patched_grip = """
  seed 828
  track >*~.~>.>.~~~~>..>~.~..~~~~.~.~.~.~>~~..~~~~~~
  runners hare toad
  sprint sprint
  throw throw
  sprint sprint
  sprint sprint
  sprint sprint
  sprint sprint
  fix seed 3466480008
  fix hare 27 mud 1 3 fatigue 1 2
  sprint sprint
  drink guard
  sprint sprint
  sprint throw
  fix seed 2593247952
  fix hare 45 mud 1 3
  sprint throw
  throw sprint
  sprint sprint

  """

// Generated lists are mostly short, so this repeats them to fill a whole race.
pub data Pattern { seed: u32, squares: List<Square>, animals: Set<Animal>, moves: List<Move> }
  where squares.size > 0 and animals.size > 0 and moves.size > 0

pub fn Pattern.replay(self, length: Size) -> Replay {
  track = List.filled_by(length, at => @squares[at % @squares.size])
  lanes = @animals.size
  turns = List.filled_by(length / 3, turn => {
    List.filled_by(lanes, lane => @moves[(turn * lanes + lane) % @moves.size])
  })

  Replay { setup: Setup { seed: @seed, track, lineup: @animals.keys() }, turns }
}
