// The seconds that a route can be expected to lose, which is what plans are chosen by. Each spec
// function says what a loss is, and the code that works it out has that name after `find_`.

import ./course { from_behind, stays_tipped }
import ./crossing { Crossing, aim_at }
import ./mount { Axis, Mount, Span }
import ./plan { Plan, is_unwind, stays_inside }
import ./sky { Direction, Heading, full_turn }

// What the estimate goes by.
pub data Estimator {
  azimuth_axis: Axis,
  // Where each motor may go.
  azimuth_reach: Span,
  elevation_reach: Span,
  // Whether the elevation's aim is that of a tipped dish.
  is_tipped: Bool = false,
  // How far past its motor's reach an azimuth still counts as reached.
  leeway: Size = 0,
  // What's added to the loss for each unwind, and for each second past a travel limit. A search
  // sets this to put routes that fit first.
  fine: Size = 0,
}

// Fines can add up to the square of a pass's length, which may be too much for an Int.
pub type ExpectedLoss = i128 where 0 <= it <= 1 << 120

// **What the claims mean by a loss.** This is kept apart from the code below, which it checks.

// The seconds that a route that fits can be expected to lose, if it has this crossing.
pub spec fn loss_with_fit(
  azimuths: [Heading],
  taken: Crossing?,
  pass: [Direction],
  mount: Mount,
) -> Int {
  require mount.azimuth.has_room(), mount.elevation.has_room(), azimuths.size == pass.size

  loss_at_limits(azimuths, pass, mount)
    + if taken is some(it) { 2 * it.length } else { crossing.swing_length(pass, mount) }
}

// The seconds that a route that fits can be expected to lose next to the azimuth's limits.
pub spec fn loss_at_limits(route: [Heading], pass: [Direction], mount: Mount) -> Int {
  require mount.azimuth.has_room(), mount.elevation.has_room(), route.size <= pass.size

  route_loss(route, pass, estimator_for(mount, fits: true, is_tipped: false))
}

// The seconds that a route in one pose can be expected to lose if no route fits. That includes each
// one in which its elevation's aim is out of reach.
pub spec fn loss_without_fit(plan: Plan, pass: [Direction], mount: Mount) -> Int {
  require mount.azimuth.has_room(), mount.elevation.has_room(), plan.azimuths.size == pass.size

  estimator = estimator_for(mount, fits: false, is_tipped: plan.starts_tipped)
  route_loss(plan.azimuths, if plan.starts_tipped { from_behind(pass) } else { pass }, estimator)
    + pass.count(direction => not is_elevation_in_reach(direction, estimator))
}

// The beam counts toward the azimuth's reach only if no route fits.
pub spec fn estimator_for(mount: Mount, fits: Bool, is_tipped: Bool) -> Estimator {
  require mount.azimuth.has_room(), mount.elevation.has_room()

  Estimator {
    azimuth_axis: mount.azimuth,
    azimuth_reach: mount.azimuth.reach(),
    elevation_reach: mount.elevation.reach(),
    is_tipped,
    leeway: if fits { 0 } else { mount.half_beamwidth },
  }
}

// The seconds that a route for the start of a pass can be expected to lose.
pub spec fn route_loss(route: [Heading], pass: [Direction], estimator: Estimator) -> Int {
  require route.size <= pass.size

  if route.size == 0 { return 0 }
  at = route.size - 1
  spare = seconds_out_of_reach(pass, at, estimator)
  route_loss(route[..at], pass, estimator)
    + waiting_loss(pass[at], route[at], estimator)
    + if at == 0 { 0 } else { unwinding_loss(route[at] - route[at - 1], spare, estimator) }
}

// A second is lost if the dish could see the satellite, but can't turn far enough.
pub spec fn waiting_loss(direction: Direction, azimuth: Int, estimator: Estimator) -> Int {
  (travel, reach) = (estimator.azimuth_axis.travel, estimator.azimuth_reach)
  fine = if travel.min <= azimuth <= travel.max { 0 } else { estimator.fine }
  is_reached = reach.min - estimator.leeway <= azimuth <= reach.max + estimator.leeway
  fine + if is_elevation_in_reach(direction, estimator) and not is_reached { 1 } else { 0 }
}

// An unwind takes the time to cover its jump at top speed, and the time to start and stop. It loses
// those seconds, apart from the `spare` ones in which the satellite is out of reach anyway.
pub spec fn unwinding_loss(jump: Int, spare: Int, estimator: Estimator) -> Int {
  opaque

  if -180_000 <= jump <= 180_000 { return 0 }
  axis = estimator.azimuth_axis
  time = jump.abs().ceil_div(axis.max_speed) + axis.max_speed.ceil_div(axis.max_acceleration)
  estimator.fine + max(time - spare, 0)
}

// The seconds of a pass in a row, starting with `at`, in which the satellite is out of reach.
pub spec fn seconds_out_of_reach(pass: [Direction], at: Int, estimator: Estimator) -> Int {
  require 0 <= at <= pass.size
  claim 0 <= result <= pass.size - at
  decreases pass.size - at

  if at == pass.size or is_in_reach(pass[at], estimator) { return 0 }
  1 + seconds_out_of_reach(pass, at + 1, estimator)
}

// Whether the motors may go to a direction's elevation, and to within the leeway of its azimuth on
// some turn.
spec fn is_in_reach(direction: Direction, estimator: Estimator) -> Bool {
  (reach, leeway) = (estimator.azimuth_reach, estimator.leeway)
  is_elevation_in_reach(direction, estimator)
    and any azimuth in reach.min - leeway..=reach.max + leeway { points_at(azimuth, direction) }
}

spec fn is_elevation_in_reach(direction: Direction, estimator: Estimator) -> Bool {
  aim = if estimator.is_tipped { 180_000 - direction.elevation } else { direction.elevation }
  estimator.elevation_reach.min <= aim <= estimator.elevation_reach.max
}

spec fn points_at(azimuth: Int, direction: Direction) -> Bool {
  (azimuth - direction.azimuth) % 360_000 == 0
}

// What a route that fits loses depends on the satellite's elevations alone.
pub proof fn bearings_dont_matter(
  route: [Heading],
  pass: [Direction],
  other: [Direction],
  mount: Mount,
) {
  require mount.azimuth.has_room(),
    mount.elevation.has_room(),
    stays_inside(route, mount.azimuth.travel)
  require route.size <= pass.size, other.size == pass.size
  require every at, direction in pass { other[at].elevation == direction.elevation }
  claim loss_at_limits(route, pass, mount) == loss_at_limits(route, other, mount)
  decreases route.size

  if route.size > 0 {
    bearings_dont_matter(route[..route.size - 1], pass, other, mount)
  }
}

// **The code that works out a loss.**

// The seconds that a plan that fits expects to lose.
pub fn find_loss_with_fit(plan: Plan, pass: [Direction], mount: Mount) -> Int {
  require mount.azimuth.has_room(), mount.elevation.has_room(), plan.azimuths.size == pass.size
  proved require stays_inside(plan.azimuths, mount.azimuth.travel)
  claim result == loss_with_fit(plan.azimuths, plan.crossing, pass, mount)

  // A crossing counts twice, since the motor has to turn back.
  outrun = if plan.crossing is some(taken) { 2 * taken.length } else { crossing.swing(pass, mount) }
  outrun + find_loss_at_limits(plan.azimuths, pass, mount)
}

// The seconds in which the dish could see the satellite, but its motor stops short of the route.
fn find_loss_at_limits(route: [Heading], pass: [Direction], mount: Mount) -> Size {
  require mount.azimuth.has_room(), mount.elevation.has_room(), route.size == pass.size
  proved require stays_inside(route, mount.azimuth.travel)
  claim result == loss_at_limits(route, pass, mount)

  estimator = Estimator.with_fit(mount)
  var seconds = 0
  for at, direction in pass { seconds += estimator.find_waiting_loss(direction, route[at]) }

  seconds
}

// The seconds that a plan expects to lose, if it doesn't fit.
pub fn find_loss_without_fit(plan: Plan, pass: [Direction], mount: Mount) -> i128 {
  require mount.azimuth.has_room(), mount.elevation.has_room(), plan.azimuths.size == pass.size
  claim result == loss_without_fit(plan, pass, mount)

  estimator = Estimator.without_fit(mount, plan.starts_tipped)
  along_route = if plan.starts_tipped {
    estimator.find_route_loss(plan.azimuths, stays_tipped.facing(pass))
  } else {
    estimator.find_route_loss(plan.azimuths, pass)
  }

  along_route + pass.count(direction => not estimator.reaches_elevation(direction))
}

pub fn Estimator.with_fit(mount: Mount) -> Estimator {
  require mount.azimuth.has_room(), mount.elevation.has_room()

  Estimator {
    azimuth_axis: mount.azimuth,
    azimuth_reach: mount.azimuth.reach(),
    elevation_reach: mount.elevation.reach(),
  }
}

// If no route fits, the beam of a dish that waits at a limit counts toward its reach.
pub fn Estimator.without_fit(mount: Mount, is_tipped: Bool) -> Estimator {
  require mount.azimuth.has_room(), mount.elevation.has_room()

  Estimator { ..Estimator.with_fit(mount), is_tipped, leeway: mount.half_beamwidth }
}

fn Estimator.find_route_loss(self, route: [Heading], pass: [Direction]) -> ExpectedLoss {
  require route.size == pass.size
  claim result == route_loss(route, pass, self)

  var total: ExpectedLoss = 0, spare: Size = 0
  for at in reverse 0..pass.size {
    invariant spare == seconds_out_of_reach(pass, at, self)
    invariant route_loss(route[..at], pass, self) + total == route_loss(route, pass, self)

    spare = if @reaches(pass[at]) { 0 } else { spare + 1 }
    move = if at == 0 { 0 } else { @find_unwinding_loss(route[at - 1], route[at], spare) }
    total = ExpectedLoss.of(total + move + @find_waiting_loss(pass[at], route[at]))
      else panic("no pass that fits in memory loses this much")
  }

  total
}

pub fn Estimator.find_waiting_loss(self, direction: Direction, azimuth: Int) -> Int {
  claim result == waiting_loss(direction, azimuth, self)

  fine = if @azimuth_axis.travel.has(azimuth) { 0 } else { @fine }
  fine + if @reaches_elevation(direction) and not @reaches_azimuth(azimuth) { 1 } else { 0 }
}

pub fn Estimator.find_unwinding_loss(self, from: Heading, to: Heading, spare: Size) -> Int {
  claim result == unwinding_loss(to - from, spare, self)

  if not is_unwind(from, to) { return 0 }
  @fine + max(@azimuth_axis.seconds_to_turn(to - from) - spare, 0)
}

pub fn Estimator.reaches(self, direction: Direction) -> Bool {
  claim result == is_in_reach(direction, self)

  edge = @azimuth_reach.min - @leeway
  lowest = edge + (direction.azimuth - edge).floor_mod(full_turn)
  prove points_at(lowest, direction)
  @reaches_elevation(direction) and @reaches_azimuth(lowest)
}

fn Estimator.reaches_elevation(self, direction: Direction) -> Bool {
  @elevation_reach.has(aim_at(direction, @is_tipped).elevation)
}

fn Estimator.reaches_azimuth(self, azimuth: Int) -> Bool {
  @azimuth_reach.min - @leeway <= azimuth <= @azimuth_reach.max + @leeway
}
