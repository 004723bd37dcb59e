// Puts a plan together, from the poses that the dish takes and a route for its azimuth.

import ./crossing { Crossing, aim_at, part_of }
import ./mount { Turn }
import ./plan { Plan, Tilt }
import ./sky { Direction, Heading, full_turn }

// The poses that the dish takes in a pass, on any turn of the cables.
pub data Course {
  starts_tipped: Bool,
  crossing: Crossing? = none,
  // How far the azimuth goes during the crossing.
  turn: Turn = 0,
}

pub const stays_upright = Course { starts_tipped: false }
pub const stays_tipped = Course { starts_tipped: true }

// The pass at the bearings that the dish faces, and the satellite's own elevations. A route for a
// course that tips is chosen as for that pass.
pub fn Course.facing(self, pass: [Direction]) -> List<Direction> {
  proved require @ends_within(pass)
  claim result.size == pass.size
  claim every at, direction in pass {
    result[at].azimuth == @aim_in(pass, at).0.floor_mod(360_000)
      and result[at].elevation == direction.elevation
  }

  claim if self == stays_tipped { result == from_behind(pass) }

  List.filled_by(pass.size, at => Direction {
    ..pass[at],
    azimuth: @aim(pass, at).0.floor_mod(full_turn),
  })
}

// The plan that takes this course, along a route that was chosen for it.
pub fn Course.plan_along(self, take route: List<Heading>, pass: [Direction], fits: Bool) -> Plan {
  require route.size == pass.size
  proved require @ends_within(pass)
  claim result.azimuths == route and result.fits == fits
  claim result.starts_tipped == @starts_tipped and result.crossing == @crossing
  claim every at in 0..pass.size { result.elevations[at] == @aim_in(pass, at).1 }

  starting_turn = if pass.is_empty() {
    0
  } else {
    (route[0] - aim_at(pass[0], @starts_tipped).azimuth) / full_turn
  }

  Plan {
    starting_turn,
    fits,
    azimuths: route,
    elevations: List.filled_by(pass.size, at => @aim(pass, at).1),
    starts_tipped: @starts_tipped,
    crossing: @crossing,
  }
}

// The azimuth, on any turn, and the elevation to aim at as a second begins. It runs for every
// second of every course, so it's inlined.
pub inline fn Course.aim(self, pass: [Direction], at: Size) -> (Int, Tilt) {
  require at < pass.size
  proved require @ends_within(pass)
  claim result == @aim_in(pass, at)

  if @crossing is some(taken) and taken.has(at) {
    from = aim_at(pass[taken.start], @starts_tipped)
    tilt = aim_at(pass[taken.end()], not @starts_tipped).elevation - from.elevation
    return (from.azimuth + taken.share(@turn, at), from.elevation + taken.share(tilt, at))
  }

  aim = aim_at(pass[at], crossing.is_tipped(@starts_tipped, @crossing, at))
  (aim.azimuth, aim.elevation)
}

pub spec fn Course.aim_in(self, pass: [Direction], at: Int) -> (Int, Int) {
  opaque

  require 0 <= at < pass.size, @ends_within(pass)

  if @crossing is some(taken) and taken.start <= at < taken.end() {
    from = aim_at(pass[taken.start], @starts_tipped)
    tilt = aim_at(pass[taken.end()], not @starts_tipped).elevation - from.elevation
    return (
      from.azimuth + part_of(@turn, at - taken.start, taken.length),
      from.elevation + part_of(tilt, at - taken.start, taken.length),
    )
  }

  aim = aim_at(pass[at], @starts_tipped != (@crossing is some(taken) and at >= taken.end()))
  (aim.azimuth, aim.elevation)
}

pub spec fn Course.ends_within(self, pass: [Direction]) -> Bool {
  @crossing is not some(taken) or taken.start + taken.length < pass.size
}

// A pass at the bearings that a tipped dish faces, and the satellite's own elevations.
pub spec fn from_behind(pass: [Direction]) -> [Direction] {
  pass.map(direction => Direction { ..direction, azimuth: (direction.azimuth + 180_000) % 360_000 })
}
