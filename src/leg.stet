// What the dish is asked to follow during one second.

import ./motor { Aim, nanos_per_milli, ticks_per_second }
import ./mount { Position }
import ./route { Heading }
import ./sky { Direction, Ray, full_turn, half_turn }

// One axis's part, in millidegrees. It starts at `from`, and moves steadily by `by`.
pub data Sweep { from: Heading, by: Int where -half_turn <= it <= half_turn = 0 }

pub data Leg { azimuth: Sweep, elevation: Sweep }

pub type Tick = Int where 0 <= it <= ticks_per_second

// Where the motor should be once this many ticks of the second have gone by.
pub fn Sweep.aim(self, tick: Tick) -> Aim {
  // It's that many hundredths of the way along, in nanodegrees.
  claim result.position * 100 == (@from * (100 - tick) + (@from + @by) * tick) * 1_000_000
  claim result.speed * 100 == @by * 1_000_000

  speed = @by * (nanos_per_milli / ticks_per_second)
  Aim { position: @from * nanos_per_milli + speed * tick, speed }
}

pub fn Leg.staying_at(position: Position) -> Leg {
  claim result.azimuth.from == position.azimuth and result.azimuth.by == 0
  claim result.elevation.from == position.elevation and result.elevation.by == 0

  Leg { azimuth: Sweep { from: position.azimuth }, elevation: Sweep { from: position.elevation } }
}

// One second of a pass, along the planned azimuths. The last second has no direction to end at, so
// it carries on as the one before it did.
pub fn Leg.of(pass: [Direction], azimuths: [Heading], at: Size) -> Leg {
  require at < pass.size, azimuths.size == pass.size
  claim if route.points_along(azimuths, pass) { result.goes_with(pass, at) }

  // It's on the planned turn, and stays there unless the plan unwinds.
  claim result.azimuth.from == azimuths[at]
  claim if at + 1 < pass.size and (azimuths[at + 1] - azimuths[at]).abs() <= 180_000 {
    result.azimuth.from + result.azimuth.by == azimuths[at + 1]
  }

  next = min(at + 1, pass.size - 1)
  previous = max(next - 1, 0)
  Leg {
    azimuth: Sweep { from: azimuths[at], by: short_way(azimuths[previous], azimuths[next]) },
    elevation: Sweep {
      from: pass[at].elevation,
      by: pass[next].elevation - pass[previous].elevation,
    },
  }
}

// Whether a leg starts at one second's direction and ends at the next one's. The last second moves
// as far as the one before it did, and an only second stands still.
pub spec fn Leg.goes_with(self, pass: [Direction], at: Int) -> Bool {
  require 0 <= at < pass.size

  (before, after) = if at + 1 < pass.size { (at, at + 1) } else { (max(at - 1, 0), at) }
  (@azimuth.from - pass[at].azimuth) % 360_000 == 0
    and (@azimuth.by - (pass[after].azimuth - pass[before].azimuth)) % 360_000 == 0
    and @elevation.from == pass[at].elevation
    and @elevation.by == pass[after].elevation - pass[before].elevation
}

// How far the satellite moves between two planned azimuths, leaving out any unwinding.
fn short_way(from: Heading, to: Heading) -> Int {
  if not route.is_unwind(from, to) { return to - from }
  (to - from + half_turn).floor_mod(full_turn) - half_turn
}

// Where the satellite is at the start and the end of the second.
pub fn Leg.ends(self) -> (Ray, Ray) {
  start = Ray.toward(F64(@azimuth.from), F64(@elevation.from))
  end = Ray.toward(F64(@azimuth.from + @azimuth.by), F64(@elevation.from + @elevation.by))
  (start, end)
}
