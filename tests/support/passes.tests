// The passes that tests share.

import math { tau }
import random { Rng }
import /src/mount { Mount, Position }
import /src/sky { Direction }
import ./mounts { degrees, draw_position }

// Makes a direction from whole degrees.
pub fn toward(azimuth: Int, elevation: Int = 30) -> Direction {
  Direction { azimuth: azimuth.floor_mod(360) * 1000, elevation: elevation * 1000 }
}

// A pass at a steady rate, which is in millidegrees a second. It starts at whole degrees.
pub fn sweep(azimuth: Int, rate: Int, seconds: Int, elevation: Int = 30) -> List<Direction> {
  List.filled_by(seconds, at => Direction {
    azimuth: (azimuth * 1000 + rate * at).floor_mod(360_000),
    elevation: elevation * 1000,
  })
}

pub const across_north = sweep(320, 400, 200)

// A pass that starts on the horizon, and rises by a tenth of a degree a second.
pub fn rising(azimuth: Int, rate: Int, seconds: Int) -> List<Direction> {
  level = sweep(azimuth, rate, seconds)
  List.filled_by(seconds, at => Direction { ..level[at], elevation: 100 * at })
}

// A pass of 121 seconds that goes west at half a degree a second, and is overhead in second 60.
pub fn overhead() -> List<Direction> {
  List.filled_by(121, at => Direction {
    azimuth: if at < 60 { 90_000 } else { 270_000 },
    elevation: 90_000 - 500 * (at - 60).abs(),
  })
}

// A pass of 121 seconds that goes east at half a degree a second. In second 60 it's nearest to the
// zenith, some degrees south of it.
pub fn near_miss(south: F64) -> List<Direction> {
  List.filled_by(121, at => {
    east = 0.5 * F64(at - 60)
    Direction {
      azimuth: rounded(east.atan2(-south).to_degrees()).floor_mod(360_000),
      elevation: rounded(90.0 - east.hypot(south)),
    }
  })
}

// A satellite that flies east in a straight line, 500 km up, at 7.5 km/s. After 150 seconds it's at
// its nearest, some kilometers south of the dish.
pub fn flyover(kilometers_south: F64) -> List<Direction> {
  List.filled_by(300, at => {
    east = 7.5 * F64(at - 150)
    Direction {
      azimuth: millidegrees(east.atan2(-kilometers_south)).floor_mod(360_000),
      elevation: millidegrees((500.0).atan2(east.hypot(kilometers_south))),
    }
  })
}

// A pass as examples/station.c predicts it, from the bearing in degrees at which the satellite is
// nearest, and how many kilometers away its ground track then is.
pub fn orbit(bearing: Int, offset: Int) -> List<Direction> {
  (earth, radius) = (6371.0, 6921.0)
  tilt = F64(offset) / earth
  directions = List.filled_by(900, at => {
    angle = tau * F64(at - 450) / 5730.0
    (along, across) = (radius * angle.sin(), radius * angle.cos() * tilt.sin())
    up = radius * angle.cos() * tilt.cos() - earth
    Direction {
      azimuth: millidegrees(F64(bearing).to_radians() + along.atan2(across)).floor_mod(360_000),
      elevation: millidegrees(up.atan2(along.hypot(across))),
    }
  })

  directions.filter(direction => direction.elevation >= 5_000)
}

fn millidegrees(radians: F64) -> Int { rounded(radians.to_degrees()) }

fn rounded(degrees: F64) -> Int {
  (degrees * 1000.0).round().to_int() else panic("an angle is finite")
}

// A pass that starts at a position, and holds its course for some seconds at a time. Now and then
// it's too fast for any motor, or it jumps to another part of the sky.
pub fn draw_pass(edit rng: Rng, start: Position, seconds: Int) -> List<Direction> {
  var pass = List<Direction>(), azimuth = start.azimuth, elevation = start.elevation, rates = (0, 0)
  for at in 0..seconds {
    if at == 0 or rng.chance(0.1) {
      most = if rng.chance(0.2) { 40_000 } else { 2_000 }
      rates = (rng.between(-most, most), rng.between(-most, most) / 4)
    }

    elevation = elevation.clamp(-90_000, 90_000)
    pass.push(Direction { azimuth: azimuth.floor_mod(360_000), elevation })
    azimuth += if rng.chance(0.02) { rng.below(360_000) } else { rates.0 }
    elevation += rates.1
  }

  pass
}

// Part of a pass that goes near the zenith on any course, or else any drawn pass.
pub fn draw_high_pass(edit rng: Rng, mount: Mount) -> List<Direction> {
  if rng.chance(0.3) {
    return draw_pass(edit rng, draw_position(edit rng, mount), 30)
  }

  course = rng.below(360_000)
  near_miss(rng.float() * 4.0 - 2.0)[rng.between(45, 59)..rng.between(61, 90)].map(direction => {
    Direction { ..direction, azimuth: (direction.azimuth + course) % 360_000 }
  })
}
