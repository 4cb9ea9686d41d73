// Makes up matches like those that players save.

import random
import ./core { OldGame }
import ./game { Animal, Move, Setup, Square }
import ./replay { Replay }

table square_for(roll: Int) -> Square {
  0..=9   => :pad
  10..=21 => :puddle
  22..=24 => :clover
  else    => :grass
}

table move_for(roll: Int) -> Move {
  0..=14  => :sprint
  15..=29 => :drink
  30..=49 => :throw
  50..=54 => :guard
  else    => :run
}

// Like a saved replay, it's recorded with the old core, and ends when that race does.
pub fn record(seed: u32) -> Replay {
  var rng = random.new(seed), animals = copy Animal.all[..]
  rng.shuffle(edit animals)
  animals.truncate(rng.between(2, 4))
  track = List.filled_by(rng.between(50, 80), _ => square_for(rng.below(100)))
  setup = Setup { seed, track, lineup: animals }

  var old_game = OldGame.start(setup), turns = List<List<Move>>()
  while not core.have_all_finished(old_game.snapshot().progress.standings) {
    moves = setup.lineup.map(_ => move_for(rng.below(100)))
    old_game.play(moves)
    turns.push(moves)
  }

  Replay { setup, turns }
}
