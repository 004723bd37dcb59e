// What a plan holds. Its route is a list of azimuths that aren't wrapped, one for each second. That
// unwinds wherever it jumps by more than half a turn.

import ./crossing { Crossing }
import ./mount { Span }
import ./sky { Direction, Heading, half_turn }

// An elevation to aim at, which may be past the zenith.
pub type Tilt = Int where -90_000 <= it <= 270_000

// How the dish will follow a pass.
pub data Plan {
  // The whole turns that are added to the pass's first azimuth, after the 180 degrees of a tipped
  // start. It's 0 for an empty pass.
  starting_turn: Int,
  // Whether the whole pass stays inside the azimuth's travel limits without unwinding. If it tips,
  // its elevation also has to reach the satellite whenever it could upright.
  fits: Bool,
  // The azimuth to aim at in each second, which isn't wrapped. If one is past a limit, the dish
  // waits at that limit. A jump of more than half a turn is an unwind.
  azimuths: List<Heading>,
  // The elevation to aim at in each second.
  elevations: List<Tilt>,
  // Whether the dish starts over the zenith, with its azimuth 180 degrees from the satellite's.
  starts_tipped: Bool = false,
  // When it changes from that pose to the other, if it does. Meanwhile it's aimed off the
  // satellite.
  crossing: Crossing? = none,
} where elevations.size == azimuths.size

pub fn Plan.tips(self) -> Bool { @starts_tipped or @crossing is not none }

pub fn Plan.crosses_in(self, second: Int) -> Bool { @crossing is some(taken) and taken.has(second) }

// Whether an unwind begins in a second.
pub fn Plan.unwinds_in(self, second: Size) -> Bool {
  require second < @azimuths.size

  second > 0 and is_unwind(@azimuths[second - 1], @azimuths[second])
}

pub fn is_unwind(from: Heading, to: Heading) -> Bool { (to - from).abs() > half_turn }

// Whether a route points the same way as the pass in every second.
pub spec fn points_along(route: [Heading], pass: [Direction]) -> Bool {
  route.size == pass.size
    and every at in 0..pass.size { (route[at] - pass[at].azimuth) % 360_000 == 0 }
}

// Whether a route stays inside the limits and never unwinds.
pub spec fn stays_inside(route: [Heading], limits: Span) -> Bool {
  (every at in 0..route.size { limits.min <= route[at] <= limits.max })
    and every at in 1..route.size { -180_000 <= route[at] - route[at - 1] <= 180_000 }
}

pub spec fn unwind_count(route: [Heading]) -> Int {
  if route.size <= 1 { return 0 }
  at = route.size - 1
  unwind_count(route[..at]) + if -180_000 <= route[at] - route[at - 1] <= 180_000 { 0 } else { 1 }
}
