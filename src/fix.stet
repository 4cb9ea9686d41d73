// A correction that a replay carries, which the new version applies at the end of a turn.

import ./effects { AllowedStatuses }
import ./game { Lane, Position }

pub type Fix =
  | seed(u32)  // the generator's state
  | runner(lane: Lane, position: Position, statuses: AllowedStatuses)
