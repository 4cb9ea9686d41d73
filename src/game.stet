// The terms that both versions of the game share.
//
// The glue passes each variant here to C by its position, so the cases have to stay in the order of
// the enums in legacy/race.h.

// These limits are the sizes of the old core's arrays.
pub const max_lanes = 6
pub const max_track = 250

pub type Animal = hare | fox | stoat | goat | badger | toad
pub type Move = run | sprint | drink | throw | guard
pub type Square = grass | pad | puddle | clover
pub type Effect = haste | mud | immunity | fatigue | stuck

pub type Track = List<Square> where 1 <= it.size <= max_track
pub type Lineup = List<Animal> where 1 <= it.size <= max_lanes
pub type Lane = Int where 0 <= it < max_lanes

// A square that a fix can name. A runner has finished if it's at the track's length or past it.
pub const max_position = 999
pub type Position = Int where 0 <= it <= max_position

// One random value from the core's generator.
pub type Draw = Int where 0 <= it <= 32767

// Grip is the chance in 100 of dodging mud, and aim is that of hitting with it.
pub data Abilities { speed: u16, grip: u16, aim: u16 }

// How much of one effect a runner has. Its stacks all end together.
pub data Status { stacks: u8 = 0, turns_left: u8 = 0 }

// One for each Effect, by position.
pub type Statuses = [Status; 5]

pub const no_effects: Statuses = [Status {}; 5]

// All that the effect rules decide about one runner.
pub data Condition { abilities: Abilities, statuses: Statuses }

// All that's fixed before the first move.
pub data Setup { seed: u32, track: Track, lineup: Lineup }
