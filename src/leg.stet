// What the dish is asked to follow during one second.

import ./motor { Aim, nanos_per_milli, ticks_per_second }
import ./mount { Position }
import ./plan { Plan, is_unwind, points_along }
import ./sky { Direction, Heading, Ray, full_turn, turn_between }

// One axis's part, in millidegrees. It starts at `from`, and moves steadily by `by`.
pub data Sweep { from: Heading, by: Int where -full_turn <= it <= full_turn = 0 }

pub data Leg { azimuth: Sweep, elevation: Sweep }

pub type Tick = Int where 0 <= it <= ticks_per_second

// Where the motor should be once this many ticks of the second have gone by.
pub fn Sweep.aim(self, tick: Tick) -> Aim {
  // It's that many hundredths of the way along, in nanodegrees.
  claim result.position * 100 == (@from * (100 - tick) + (@from + @by) * tick) * 1_000_000
  claim result.speed * 100 == @by * 1_000_000

  speed = @by * (nanos_per_milli / ticks_per_second)
  Aim { position: @from * nanos_per_milli + speed * tick, speed }
}

pub fn Leg.staying_at(position: Position) -> Leg {
  claim result.azimuth.from == position.azimuth and result.azimuth.by == 0
  claim result.elevation.from == position.elevation and result.elevation.by == 0

  Leg { azimuth: Sweep { from: position.azimuth }, elevation: Sweep { from: position.elevation } }
}

// The satellite's path in one second of a pass.
pub fn Leg.of(pass: [Direction], plan: Plan, at: Size) -> Leg {
  require at < pass.size, plan.azimuths.size == pass.size
  claim if plan.tips() or points_along(plan.azimuths, pass) { result.goes_with(pass, at) }

  (previous, next) = pacing_seconds(at, pass.size)
  Leg {
    azimuth: Sweep {
      from: satellite_azimuth(pass, plan, at),
      by: short_way(satellite_azimuth(pass, plan, previous), satellite_azimuth(pass, plan, next)),
    },
    elevation: Sweep {
      from: pass[at].elevation,
      by: pass[next].elevation - pass[previous].elevation,
    },
  }
}

// It's on the planned turn if the dish stays upright. Any turn is the same direction, but another
// would round the pointing error differently.
fn satellite_azimuth(pass: [Direction], plan: Plan, at: Size) -> Heading {
  require at < pass.size, plan.azimuths.size == pass.size

  if plan.tips() { pass[at].azimuth } else { plan.azimuths[at] }
}

// What the plan has the motors follow in one second.
pub fn Leg.planned(pass: [Direction], plan: Plan, at: Size) -> Leg {
  require at < pass.size, plan.azimuths.size == pass.size

  // It's on the planned turn, and stays there unless the plan unwinds.
  spec is_last = at + 1 == pass.size

  claim result.azimuth.from == plan.azimuths[at] and result.elevation.from == plan.elevations[at]
  claim if not is_last {
    result.elevation.from + result.elevation.by == plan.elevations[at + 1]
  }

  claim if not is_last and (plan.azimuths[at + 1] - plan.azimuths[at]).abs() <= 180_000 {
    result.azimuth.from + result.azimuth.by == plan.azimuths[at + 1]
  }

  // It's the satellite that carries on in the last second, and not a crossing that has just ended.
  if at + 1 == pass.size and plan.crosses_in(at - 1) {
    satellite = Leg.of(pass, plan, at)
    climb = if plan.starts_tipped { satellite.elevation.by } else { -satellite.elevation.by }
    return Leg {
      azimuth: Sweep { from: plan.azimuths[at], by: satellite.azimuth.by },
      elevation: Sweep { from: plan.elevations[at], by: climb },
    }
  }

  (previous, next) = pacing_seconds(at, pass.size)
  Leg {
    azimuth: Sweep {
      from: plan.azimuths[at],
      by: short_way(plan.azimuths[previous], plan.azimuths[next]),
    },
    elevation: Sweep {
      from: plan.elevations[at],
      by: plan.elevations[next] - plan.elevations[previous],
    },
  }
}

// The two seconds whose difference says how far a leg moves. The last second has no direction to
// end at, so it carries on as the one before it did.
fn pacing_seconds(at: Size, size: Size) -> (Size, Size) {
  require at < size

  next = min(at + 1, size - 1)
  (max(next - 1, 0), next)
}

// Whether a leg starts at one second's direction and ends at the next one's. The last second moves
// as far as the one before it did, and an only second stands still.
pub spec fn Leg.goes_with(self, pass: [Direction], at: Int) -> Bool {
  require 0 <= at < pass.size

  (before, after) = if at + 1 < pass.size { (at, at + 1) } else { (max(at - 1, 0), at) }
  (@azimuth.from - pass[at].azimuth) % 360_000 == 0
    and (@azimuth.by - (pass[after].azimuth - pass[before].azimuth)) % 360_000 == 0
    and @elevation.from == pass[at].elevation
    and @elevation.by == pass[after].elevation - pass[before].elevation
}

// How far the satellite moves between two planned azimuths, leaving out any unwinding.
fn short_way(from: Heading, to: Heading) -> Int {
  if is_unwind(from, to) { turn_between(from, to) } else { to - from }
}

// Where the satellite is at the start and the end of the second.
pub fn Leg.ends(self) -> (Ray, Ray) {
  start = Ray.toward(F64(@azimuth.from), F64(@elevation.from))
  end = Ray.toward(F64(@azimuth.from + @azimuth.by), F64(@elevation.from + @elevation.by))
  (start, end)
}
