// What the dish is asked to follow during one second.

import ./motor { Aim, nanos_per_milli, ticks_per_second }
import ./mount { Position }
import ./route { Heading }
import ./sky { Direction, Ray, full_turn, half_turn }

// One axis's part, in millidegrees. It starts at `from`, and moves steadily by `by`.
pub data Sweep { from: Heading, by: Int where -half_turn <= it <= half_turn = 0 }

pub data Leg { azimuth: Sweep, elevation: Sweep }

pub type Tick = Int where 0 <= it <= ticks_per_second

// Where the motor should be once this many ticks of the second have gone by.
pub fn Sweep.aim(self, tick: Tick) -> Aim {
  speed = @by * (nanos_per_milli / ticks_per_second)
  Aim { position: @from * nanos_per_milli + speed * tick, speed }
}

pub fn Leg.staying_at(position: Position) -> Leg {
  Leg { azimuth: Sweep { from: position.azimuth }, elevation: Sweep { from: position.elevation } }
}

// One second of a pass, along the planned azimuths. The last second has no direction to end at, so
// it carries on as the one before it did.
pub fn Leg.of(pass: [Direction], azimuths: [Heading], at: Size) -> Leg {
  require at < pass.size, azimuths.size == pass.size

  next = min(at + 1, pass.size - 1)
  previous = max(next - 1, 0)
  Leg {
    azimuth: Sweep { from: azimuths[at], by: short_way(azimuths[previous], azimuths[next]) },
    elevation: Sweep {
      from: pass[at].elevation,
      by: pass[next].elevation - pass[previous].elevation,
    },
  }
}

// How far the satellite moves between two planned azimuths, leaving out any unwinding.
fn short_way(from: Heading, to: Heading) -> Int {
  if not route.is_unwind(from, to) { return to - from }
  (to - from + half_turn).floor_mod(full_turn) - half_turn
}

// Where the satellite is at the start and the end of the second.
pub fn Leg.ends(self) -> (Ray, Ray) {
  start = Ray.toward(F64(@azimuth.from), F64(@elevation.from))
  end = Ray.toward(F64(@azimuth.from + @azimuth.by), F64(@elevation.from + @elevation.by))
  (start, end)
}
