// What the caller is told about a pass.

import ./mount { Position }
import ./route { Plan }

// One second of a pass. Its angles are in millidegrees.
pub data Second {
  // Where the dish points at the end of the second.
  position: Position,
  // How far the cables are then wound clockwise from hanging straight.
  cable_twist: Int,
  // The largest angle between the beam and the satellite during the second.
  pointing_error: F64,
}

pub data Report {
  plan: Plan,
  // One for each direction in the pass.
  seconds: List<Second>,
}
