// Plays many cuts of one replay at once, to the same turns that playback.play gives for each.
//
// A call into the core's sandbox costs far more than its work, and playback.play makes about twenty
// for each turn. Here the old version of a match takes one call, and each call for the new version
// serves all of the matches. None of this is proved, so it's only for ruling cuts out.

import ./core { Core, OldGame, Order, Race, Races }
import ./effects { Runner }
import ./game { Draw, Lane, Move, Setup, max_lanes }
import ./playback { Frame, Turn }
import ./replay { Replay }

// A match whose old version has been played, and whose new version is catching up.
pub type Match {
  pub readonly replay: Replay,
  pub readonly old_frames: List<Frame>,
  pub readonly turns: List<Turn> = [],
  runners: List<Runner> = [],
  draws: Size = 0,          // since the race began
  earlier_draws: Size = 0,  // before this turn
  is_over: Bool = false,
}

pub fn Match.new(take replay: Replay) -> Match {
  require not replay.has_fixes()

  old_frames = playback.play_old(replay)
  Match { replay, old_frames }
}

// Returns none once the moves have run out, or the race is over in both versions.
fn Match.next_moves(self) -> [Move]? {
  if @is_over { none } else { try @replay.turns.get(@turns.size) }
}

// The matches have one seed and no fixes, so they all draw the same values in the same order. The
// core is asked for each of those once.
pub type Lockstep { seed: u32, generator: Race, values: List<Draw> = [] }

pub fn Lockstep.new(setup: Setup) -> Lockstep {
  Lockstep { seed: setup.seed, generator: Race.start(setup) }
}

// The next value for a match that has drawn this many.
fn Lockstep.draw(edit self, edit draws: Size) -> Draw {
  while @values.size <= draws { @values.push(@generator.draw()) }
  draws += 1
  @values[draws - 1]
}

type Half = act | step

// Has this lane's runner act or move, in each match that has one and is still being played.
fn Lockstep.play_half(edit self, edit races: Races, edit matches: [Match], half: Half, lane: Lane) {
  var orders = List<Order>()
  for race, own in matches {
    move = own.next_moves()?.get(lane) else continue
    abilities = own.runners[lane].abilities()
    ability = if half == :act { abilities.aim } else { abilities.speed }
    orders.push(Order { race, draws: own.draws, move, ability })
  }

  if orders.is_empty() { return }
  outcomes = if half == :act { races.act(lane, orders) } else { races.step(lane, orders) }
  for at, order in orders {
    edit own = matches[order.race]
    own.draws = outcomes[at].draws
    if outcomes[at].pickup is some(pickup) {
      own.runners[pickup.lane].gain(pickup.effect, () => @draw(edit own.draws))
    }
  }
}

// Fills in each match's turns. A turn goes as in NewGame.play.
pub fn Lockstep.play(edit self, edit matches: [Match]) {
  require matches.all(own => own.replay.setup.seed == @seed and own.turns.is_empty())

  var races = Races.start(matches.map(own => own.replay.setup))
  for edit own in matches {
    own.runners = own.replay.setup.lineup.map(animal => Runner(Core.base_abilities(animal)))
  }

  while matches.any(own => own.next_moves() is not none) {
    for half in Half.all {
      for lane in 0..max_lanes { @play_half(edit races, edit matches, half, lane) }
    }

    for race, standings in take races.standings() {
      edit own = matches[race]
      if own.next_moves() is none { continue }
      for edit runner in own.runners { runner.end_turn(() => @draw(edit own.draws)) }

      conditions = own.runners.map(runner => runner.condition())
      older = own.old_frames[own.turns.size]
      newer = Frame { draws: own.draws - own.earlier_draws, standings, conditions }
      own.earlier_draws = own.draws
      own.is_over = older.is_over() and newer.is_over()
      own.turns.push(Turn { older, newer })
    }
  }
}
