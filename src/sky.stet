// Directions in the sky, in millidegrees.

pub const full_turn = 360_000
pub const half_turn = 180_000

// A compass direction, clockwise from north. North may be 0 or 360,000, so that it can be rounded.
pub type Bearing = Int where 0 <= it <= full_turn
pub type Elevation = Int where -90_000 <= it <= 90_000

// Where the satellite is at the start of one second of a pass.
pub data Direction { azimuth: Bearing, elevation: Elevation }
