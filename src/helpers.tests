// What several modules' tests share.

import random { Rng }
import ./mount { Axis, Frame, Mount, Position, Span, Storm }
import ./route { Plan }
import ./sky { Direction, Wind }

// The angle across the sky between two (azimuth, elevation) pairs, all in millidegrees. It uses
// the haversine formula, so it has nothing in common with Ray.
pub fn separation(a: (Int, Int), b: (Int, Int)) -> F64 {
  across = haversine(a.1 - b.1) + cosine(F64(a.1)) * cosine(F64(b.1)) * haversine(a.0 - b.0)
  2.0 * across.clamp(0.0, 1.0).sqrt().asin().to_degrees() * 1000.0
}

pub fn cosine(millidegrees: F64) -> F64 { (millidegrees / 1000.0).to_radians().cos() }
fn haversine(millidegrees: Int) -> F64 { (F64(millidegrees) / 2000.0).to_radians().sin().powi(2) }

// Generated Mounts tend to be too slow or too cramped to track anything, so this draws one that
// could be built. Its storm position may be on a limit, and half of the time it never parks.
pub fn draw_mount(edit rng: Rng) -> Mount {
  low = rng.between(-400_000, 0)
  azimuth = draw_axis(edit rng, Span { min: low, max: low + rng.between(90_000, 700_000) })
  elevation =
    draw_axis(edit rng, Span { min: rng.between(0, 10_000), max: rng.between(80_000, 100_000) })
  position = Position {
    azimuth: draw_angle(edit rng, azimuth),
    elevation: draw_angle(edit rng, elevation),
  }

  storm = Storm { position, retreat_wind: 25_000, calm_wind: 15_000, calm_seconds: rng.below(6) }
  park_delay = rng.below(2) * rng.between(1, 20)
  Mount { azimuth, elevation, half_beamwidth: rng.between(20, 1_000), storm, park_delay }
}

// A drawn mount that may tip, though its elevation may not go far past the zenith.
pub fn draw_tipper(edit rng: Rng) -> Mount {
  mount = draw_mount(edit rng)
  travel = Span { ..mount.elevation.travel, max: rng.between(100_000, 200_000) }
  Mount { ..mount, elevation: Axis { ..mount.elevation, travel }, may_tip: true }
}

fn draw_axis(edit rng: Rng, travel: Span) -> Axis {
  frame = Frame {
    frequency: rng.between(1_000, 10_000),
    damping: rng.between(20, 1_000),
    wind_bend: rng.below(100),
    max_bend: rng.below(2) * rng.below(400),
  }

  Axis {
    travel,
    max_speed: rng.between(5_000, 30_000),
    max_acceleration: rng.between(1_000, 30_000),
    slack: rng.below(2) * rng.below(200),
    frame,
  }
}

fn draw_angle(edit rng: Rng, axis: Axis) -> Int {
  rng.between(axis.travel.min - 20_000, axis.travel.max + 20_000)
    .clamp(axis.travel.min, axis.travel.max)
}

pub fn draw_position(edit rng: Rng, mount: Mount) -> Position {
  Position {
    azimuth: draw_angle(edit rng, mount.azimuth),
    elevation: draw_angle(edit rng, mount.elevation),
  }
}

// A pass that starts at a position, and holds its course for some seconds at a time. Now and then
// it's too fast for any motor, or it jumps to another part of the sky.
pub fn draw_pass(edit rng: Rng, start: Position, seconds: Int) -> List<Direction> {
  var pass = List<Direction>(), azimuth = start.azimuth, elevation = start.elevation, rates = (0, 0)
  for at in 0..seconds {
    if at == 0 or rng.chance(0.1) {
      most = if rng.chance(0.2) { 40_000 } else { 2_000 }
      rates = (rng.between(-most, most), rng.between(-most, most) / 4)
    }

    elevation = elevation.clamp(-90_000, 90_000)
    pass.push(Direction { azimuth: azimuth.floor_mod(360_000), elevation })
    azimuth += if rng.chance(0.02) { rng.below(360_000) } else { rates.0 }
    elevation += rates.1
  }

  pass
}

// Winds from any side, at speeds from `least` to `most`.
pub fn draw_winds(edit rng: Rng, least: Int, most: Int, seconds: Int) -> List<Wind> {
  List.filled_by(seconds, _ => Wind { speed: rng.between(least, most), from: rng.below(360_000) })
}

// Whether some storm wind is among these, and hasn't been followed by enough calm seconds in a row
// and then one more to leave in.
pub fn calls_for_shelter(winds: [Int], storm: Storm) -> Bool {
  gust = winds.find_last_where(wind => wind >= storm.retreat_wind) else return false
  for start in gust + 1..winds.size - storm.calm_seconds {
    lull = winds[start..start + storm.calm_seconds + 1]
    if lull.all(wind => wind <= storm.calm_wind) { return false }
  }

  true
}

// A pass of 121 seconds that goes east at half a degree a second. In second 60 it's nearest to the
// zenith, some degrees south of it.
pub fn near_miss(south: F64) -> List<Direction> {
  List.filled_by(121, at => {
    east = 0.5 * F64(at - 60)
    Direction {
      azimuth: rounded(east.atan2(-south).to_degrees()).floor_mod(360_000),
      elevation: rounded(90.0 - east.hypot(south)),
    }
  })
}

fn rounded(degrees: F64) -> Int {
  (degrees * 1000.0).round().to_int() else panic("an angle is finite")
}

// Part of a pass that goes near the zenith on any course, or else any drawn pass.
pub fn draw_high_pass(edit rng: Rng, mount: Mount) -> List<Direction> {
  if rng.chance(0.3) {
    return draw_pass(edit rng, draw_position(edit rng, mount), 30)
  }

  course = rng.below(360_000)
  near_miss(rng.float() * 4.0 - 2.0)[rng.between(45, 59)..rng.between(61, 90)].map(direction => {
    Direction { ..direction, azimuth: (direction.azimuth + course) % 360_000 }
  })
}

// A pass of 121 seconds that goes west at half a degree a second, and is overhead in second 60.
pub fn overhead() -> List<Direction> {
  List.filled_by(121, at => Direction {
    azimuth: if at < 60 { 90_000 } else { 270_000 },
    elevation: 90_000 - 500 * (at - 60).abs(),
  })
}

// The seconds in which a plan's unwinds begin.
pub fn unwinds(plan: Plan) -> List<Int> {
  var seconds = List<Int>()
  for at in 1..plan.azimuths.size {
    if (plan.azimuths[at] - plan.azimuths[at - 1]).abs() > 180_000 { seconds.push(at) }
  }

  seconds
}
