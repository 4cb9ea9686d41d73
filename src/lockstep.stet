// Plays many cuts of one replay at once, to the same turns that playback.play gives for each.
//
// A call into the core's sandbox costs far more than its work, and playback.play makes about twenty
// for each turn. Here the old version of a match takes one call, and each call for the new version
// serves all of the matches. None of this is proved, so it's only for ruling cuts out.

import ./core { Core, Half, HalfRequest, OldGame, Race, Races }
import ./effects { Runner }
import ./game { Draw, Lane, Move, Setup, max_lanes }
import ./playback { Frame, Turn }
import ./replay { Replay }

// A match in a batch. Its old version has been played, and its new version is catching up.
pub type BatchEntry {
  pub readonly replay: Replay,
  pub readonly old_frames: List<Frame>,
  pub readonly turns: List<Turn> = [],
  runners: List<Runner> = [],
  draws: Size = 0,          // since the race began
  earlier_draws: Size = 0,  // before this turn
  is_over: Bool = false,
}

pub fn BatchEntry.new(take replay: Replay) -> BatchEntry {
  require not replay.has_fixes()

  old_frames = playback.play_old(replay)
  BatchEntry { replay, old_frames }
}

// Returns none once the moves have run out, or the race is over in both versions.
fn BatchEntry.next_moves(self) -> [Move]? {
  if @is_over { none } else { try @replay.turns.get(@turns.size) }
}

// The matches have one seed and no fixes, so they all draw the same values in the same order. The
// core is asked for each of those once.
pub type Lockstep { seed: u32, generator: Race, values: List<Draw> = [] }

pub fn Lockstep.new(setup: Setup) -> Lockstep {
  Lockstep { seed: setup.seed, generator: Race.start(setup) }
}

// The next value for a match that has drawn this many.
fn Lockstep.draw(edit self, edit draws: Size) -> Draw {
  while @values.size <= draws { @values.push(@generator.draw()) }
  draws += 1
  @values[draws - 1]
}

// Has this lane's runner act or move, in each match that has one and is still being played.
fn Lockstep.play_half(
  edit self,
  edit races: Races,
  edit batch: [BatchEntry],
  half: Half,
  lane: Lane,
) {
  var requests = List<HalfRequest>()
  for race, entry in batch {
    move = entry.next_moves()?.get(lane) else continue
    abilities = entry.runners[lane].abilities()
    ability = if half == :act { abilities.aim } else { abilities.speed }
    requests.push(HalfRequest { race, draws: entry.draws, move, ability })
  }

  if requests.is_empty() { return }
  replies = races.play_half(half, lane, requests)
  for at, request in requests {
    edit entry = batch[request.race]
    entry.draws = replies[at].draws
    if replies[at].pickup is some(pickup) {
      entry.runners[pickup.lane].gain(pickup.effect, () => @draw(edit entry.draws))
    }
  }
}

// Fills in each match's turns. A turn goes as in NewGame.play, and has to change along with it.
pub fn Lockstep.play(edit self, edit batch: [BatchEntry]) {
  require batch.all(entry => entry.replay.setup.seed == @seed and entry.turns.is_empty())

  var races = Races.start(batch.map(entry => entry.replay.setup))
  for edit entry in batch {
    entry.runners = entry.replay.setup.lineup.map(animal => Runner(Core.base_abilities(animal)))
  }

  while batch.any(entry => entry.next_moves() is not none) {
    for half in Half.all {
      for lane in 0..max_lanes { @play_half(edit races, edit batch, half, lane) }
    }

    for race, standings in take races.standings() {
      edit entry = batch[race]
      if entry.next_moves() is none { continue }
      for edit runner in entry.runners { runner.end_turn(() => @draw(edit entry.draws)) }

      conditions = entry.runners.map(runner => runner.condition())
      older = entry.old_frames[entry.turns.size]
      newer = Frame { draws: entry.draws - entry.earlier_draws, standings, conditions }
      entry.earlier_draws = entry.draws
      entry.is_over = older.is_over() and newer.is_over()
      entry.turns.push(Turn { older, newer })
    }
  }
}
