// The old game core in legacy/. core.c answers the ports.

import ./game { Abilities, Animal, Condition, Draw, Effect, Lane, Move, Position, Setup }

// The part of the core that's kept: the track, movement and random numbers. It knows nothing of how
// effects work.
pub foreign type Race

// The whole game as it shipped: a race of its own, and the effect rules that are being replaced.
pub foreign type OldGame

// Several races, which one call can move on together.
pub foreign type Races

pub data Pickup { lane: Lane, effect: Effect }
pub data Standing { position: Size, place: Size, has_finished: Bool }

pub fn have_all_finished(standings: [Standing]) -> Bool {
  standings.all(standing => standing.has_finished)
}

// `seed` is the generator's state, and `draws` counts the random values since the race began.
// `standings` is in the order of lanes.
pub data Progress { seed: u32, draws: Size, standings: List<Standing> }

// One version of the game between two turns. `conditions` is in the order of lanes.
pub data Snapshot { progress: Progress, conditions: List<Condition> }

// The halves of a runner's turn, as in Race.act and Race.step.
pub type Half = act | step

// What one of several races needs to play half of a runner's turn. That race's generator first
// catches up to `draws`, which also counts the values that the effect rules have used. `ability` is
// the runner's aim if it acts, and its speed if it steps.
pub data HalfRequest { race: Size, draws: Size, move: Move, ability: u16 }
pub data HalfReply { draws: Size, pickup: Pickup? }

pub port Core {
  base_abilities(animal: Animal) readonly -> Abilities

  Race.start(setup: Setup) -> Race
  Race.draw(edit self) -> Draw

  // The first half of a runner's turn, in which it drinks, throws and so on.
  Race.act(edit self, lane: Lane, move: Move, aim: u16) -> Pickup?

  // The second half, in which it moves. Returns the effect of the square that it lands on.
  Race.step(edit self, lane: Lane, move: Move, speed: u16) -> Effect?

  Race.progress(self) readonly -> Progress

  // How many turns the runner has spent on the track, counting the one in which it finished.
  Race.turns_run(self, lane: Lane) readonly -> Size

  // Fixes use these two. Neither draws a random value, or changes the count of them.
  Race.set_seed(edit self, seed: u32)
  Race.set_position(edit self, lane: Lane, position: Position)
}

// These do as Race's do, to each race or request in turn.
pub port ManyRaces {
  Races.start(setups: [Setup]) -> Races
  Races.play_half(edit self, half: Half, lane: Lane, requests: [HalfRequest]) -> List<HalfReply>
  Races.standings(self) readonly -> List<List<Standing>>
}

pub port OldRules {
  OldGame.start(setup: Setup) -> OldGame

  // Plays one turn, with a move for each lane.
  OldGame.play(edit self, moves: [Move])

  OldGame.snapshot(self) readonly -> Snapshot

  // Plays each of these turns, and takes a snapshot after each.
  OldGame.play_all(edit self, turns: [List<Move>]) -> List<Snapshot>
}
