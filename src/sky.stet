// Directions in the sky, in millidegrees.

pub const full_turn = 360_000
pub const half_turn = 180_000

// The elevation that's straight up.
pub const zenith = 90_000

// A compass direction, clockwise from north. North may be 0 or 360,000, so that it can be rounded.
pub type Bearing = Int where 0 <= it <= full_turn
pub type Elevation = Int where -90_000 <= it <= 90_000

// An azimuth that isn't wrapped, on any turn from a whole one past each end of an Angle's range.
pub type Heading = Int where -1_080_000 <= it <= 1_080_000

// Where the satellite is at the start of one second of a pass.
pub data Direction { azimuth: Bearing, elevation: Elevation }

// The turn that takes one azimuth to another the short way. Half a turn goes anticlockwise.
pub fn turn_between(from: Heading, to: Heading) -> Int {
  (to - from + half_turn).floor_mod(full_turn) - half_turn
}

// Millimeters a second.
pub type WindSpeed = Size

// The wind during one second.
pub data Wind {
  // In millimeters a second.
  speed: WindSpeed,
  // Where it blows from.
  from: Bearing,
}

// A direction as east, north and up. It needn't have a length of 1.
pub data Ray { east: F64, north: F64, up: F64 }

pub fn radians(millidegrees: F64) -> F64 { (millidegrees / 1000.0).to_radians() }

pub fn Ray.toward(azimuth: F64, elevation: F64) -> Ray {
  level = radians(elevation).cos()
  Ray {
    east: level * radians(azimuth).sin(),
    north: level * radians(azimuth).cos(),
    up: radians(elevation).sin(),
  }
}

// The ray that's a fraction of the way along the straight line to another.
pub fn Ray.part_way_to(self, other: Ray, fraction: F64) -> Ray {
  Ray {
    east: @east + (other.east - @east) * fraction,
    north: @north + (other.north - @north) * fraction,
    up: @up + (other.up - @up) * fraction,
  }
}

// The angle across the sky to another ray.
pub fn Ray.angle_to(self, other: Ray) -> F64 {
  x = @north * other.up - @up * other.north
  y = @up * other.east - @east * other.up
  z = @east * other.north - @north * other.east
  along = @east * other.east + @north * other.north + @up * other.up
  (x * x + y * y + z * z).sqrt().atan2(along).to_degrees() * 1000.0
}
