// Ways to measure angles, times and plans that don't use the library's own code.

import /src/mount { Axis }
import /src/plan { Plan }

// A reported position is rounded by up to half a millidegree in each axis.
pub const rounding = 0.72

// The angle across the sky between two (azimuth, elevation) pairs, all in millidegrees. It uses
// the haversine formula, so it has nothing in common with Ray.
pub fn separation(a: (Int, Int), b: (Int, Int)) -> F64 {
  across = haversine(a.1 - b.1) + cosine(F64(a.1)) * cosine(F64(b.1)) * haversine(a.0 - b.0)
  2.0 * across.clamp(0.0, 1.0).sqrt().asin().to_degrees() * 1000.0
}

pub fn cosine(millidegrees: F64) -> F64 { (millidegrees / 1000.0).to_radians().cos() }

fn haversine(millidegrees: Int) -> F64 { (F64(millidegrees) / 2000.0).to_radians().sin().powi(2) }

// The seconds in which a plan's unwinds begin.
pub fn unwinds(plan: Plan) -> List<Int> {
  var seconds = List<Int>()
  for at in 1..plan.azimuths.size {
    if (plan.azimuths[at] - plan.azimuths[at - 1]).abs() > 180_000 { seconds.push(at) }
  }

  seconds
}

// The seconds that an axis needs to go some millidegrees, from rest to rest.
pub fn slew_time(axis: Axis, distance: F64) -> F64 {
  (speed, push) = (F64(axis.max_speed), F64(axis.max_acceleration))
  if distance < speed * speed / push {
    2.0 * (distance / push).sqrt()
  } else {
    distance / speed + speed / push
  }
}
