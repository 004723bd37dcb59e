// Chooses which turn of the cables the dish is on in each second of a pass, by searching for the
// route that expects to lose least. The choice of pose is in tipping.stet.

part route_proofs

import ./course { stays_upright }
import ./estimate {
  Estimator, ExpectedLoss, estimator_for, loss_at_limits, route_loss, seconds_out_of_reach,
  unwinding_loss, waiting_loss,
}
import ./mount { Angle, Mount, Span }
import ./plan { Plan, is_unwind, points_along, stays_inside, unwind_count }
import ./sky { Direction, Heading, full_turn }

// Whether a plan is for this pass and says truly whether it fits, and does fit if there's any way
// at all to follow the whole pass without unwinding.
pub spec fn fits_upright_if_any_can(chosen: Plan, pass: [Direction], limits: Span) -> Bool {
  points_along(chosen.azimuths, pass)
    and (pass.size == 0 or chosen.azimuths[0] == pass[0].azimuth + chosen.starting_turn * 360_000)
    and chosen.fits == stays_inside(chosen.azimuths, limits)
    and every other: List<Heading> {
      if points_along(other, pass) and stays_inside(other, limits) { chosen.fits }
    }
}

// Whether a plan expects to lose no more seconds than any other route that fits. If it can't fit,
// that goes for any route that keeps within three turns of north, and none that expects to lose the
// same has fewer unwinds. No mount's travel and beam go past two and a half turns.
pub spec fn loses_least_upright(chosen: Plan, pass: [Direction], mount: Mount) -> Bool {
  opaque

  require mount.azimuth.has_room(), mount.elevation.has_room()

  if not chosen.fits {
    return is_best_route(chosen.azimuths, pass, estimator_for(mount, fits: false, is_tipped: false))
  }

  chosen.azimuths.size == pass.size and every other: List<Heading> {
    if points_along(other, pass) and stays_inside(other, mount.azimuth.travel) {
      loss_at_limits(chosen.azimuths, pass, mount) <= loss_at_limits(other, pass, mount)
    }
  }
}

spec fn is_best_route(route: [Heading], pass: [Direction], estimator: Estimator) -> Bool {
  opaque

  route.size == pass.size and every other: List<Heading> {
    if points_along(other, pass) and is_in_lanes(other) {
      (route_loss(route, pass, estimator), unwind_count(route))
        <= (route_loss(other, pass, estimator), unwind_count(other))
    }
  }
}

pub spec fn is_in_lanes(route: [Heading]) -> Bool {
  every azimuth in route { azimuth.abs() < 3 * 360_000 }
}

// Plans a pass for an upright dish whose azimuth is now `from`.
pub fn upright_plan(pass: [Direction], mount: Mount, from: Angle) -> Plan {
  require mount.azimuth.has_room(), mount.elevation.has_room()
  claim fits_upright_if_any_can(result, pass, mount.azimuth.travel)
  claim loses_least_upright(result, pass, mount)
  claim not result.tips()
  claim every at, direction in pass { result.elevations[at] == direction.elevation }

  fitting = fitting_route(pass, mount, from)
  fits = fitting is not none
  route = fitting else best_route(pass, Estimator.without_fit(mount, is_tipped: false), from)
  stays_upright.plan_along(route, pass, fits)
}

// Of the routes that fit, the one that expects to lose least, and then starts nearest to `from`.
pub fn fitting_route(pass: [Direction], mount: Mount, from: Angle) -> List<Heading>? {
  require mount.azimuth.has_room(), mount.elevation.has_room()
  claim if result is some(route) {
    points_along(route, pass) and stays_inside(route, mount.azimuth.travel)
  }

  claim every other: List<Heading> {
    if points_along(other, pass) and stays_inside(other, mount.azimuth.travel) {
      result is some(route)
        and loss_at_limits(route, pass, mount) <= loss_at_limits(other, pass, mount)
    }
  }

  // The route that loses the least time may unwind to keep off a limit, or stray past one while the
  // satellite is too low to see. A fine of more than the whole pass puts any route that fits first.
  estimator = Estimator.with_fit(mount)
  strict = Estimator { ..estimator, fine: pass.size + 1 }
  fitting = best_route(pass, strict, from)
  fits = is_fit(fitting, mount.azimuth.travel)
  prove every other: List<Heading> {
    if points_along(other, pass) and stays_inside(other, mount.azimuth.travel) {
      fits and route_loss(fitting, pass, estimator) <= route_loss(other, pass, estimator)
    }
  } by {
    only_misfits_are_fined(fitting, pass, estimator, strict)
    only_misfits_are_fined(other, pass, estimator, strict)
  }

  if fits { fitting } else { none }
}

fn is_fit(route: [Heading], limits: Span) -> Bool {
  claim result == stays_inside(route, limits)

  for at, azimuth in route {
    if not limits.has(azimuth) or (at > 0 and is_unwind(route[at - 1], azimuth)) { return false }
  }

  true
}

// The turns that can put a bearing on any Angle are numbered from 0, as lanes.
const lowest_turn = -3
const lane_count = 6
type Lane = Int where 0 <= it < lane_count
const lanes: [Lane; lane_count] = [0, 1, 2, 3, 4, 5]

fn azimuth_in(lane: Lane, direction: Direction) -> Heading {
  direction.azimuth + (lowest_turn + lane) * full_turn
}

// What lies ahead at the start of one second.
type Outlook {
  // For each lane, the least that the pass can lose from there on, and the fewest unwinds that
  // keep it to that.
  loss: [ExpectedLoss; lane_count] = [0; lane_count],
  unwinds: [Size; lane_count] = [0; lane_count],
  // The seconds in a row that the satellite is out of reach.
  spare: Size = 0,
}

// Returns the route that expects to lose least. Of those that tie, it has the fewest unwinds, and
// then starts nearest to `from`.
pub fn best_route(pass: [Direction], estimator: Estimator, from: Angle) -> List<Heading> {
  claim points_along(result, pass)
  claim is_best_route(result, pass, estimator)

  outlooks = find_outlooks(pass, estimator)
  var route = List<Heading>(), lane: Lane = 0
  for at, direction in pass {
    invariant if at > 0 { route[at - 1] == azimuth_in(lane, pass[at - 1]) }

    // What it has lost so far and what it still has to lose add up to the least of the first
    // outlook, and so do its unwinds.
    invariant if at > 0 {
      is_least(
        route_loss(route, pass, estimator)
          - waiting_loss(pass[at - 1], route[at - 1], estimator)
          + outlooks[at - 1].loss[lane],
        unwind_count(route) + outlooks[at - 1].unwinds[lane],
        outlooks[0],
      )
    }

    lane = if at == 0 {
      first_lane(from, direction, outlooks[at])
    } else {
      next_lane(route[at - 1], direction, outlooks[at], estimator)
    }

    route.push(azimuth_in(lane, direction))
  }

  spec loss = route_loss(route, pass, estimator)
  prove every other: List<Heading> {
    if pass.size > 0 and points_along(other, pass) and is_in_lanes(other) {
      (loss, unwind_count(route)) <= (route_loss(other, pass, estimator), unwind_count(other))
    }
  } by {
    none_loses_less(other, pass, estimator, outlooks, loss, unwind_count(route), pass.size - 1)
  }

  route
}

// Works back from the end of the pass, to find each second's outlook from the next one's.
fn find_outlooks(pass: [Direction], estimator: Estimator) -> List<Outlook> {
  claim knows_least_routes(result, pass, estimator)

  // There's one more for after the pass, when nothing is left to lose.
  var outlooks = List.filled(pass.size + 1, Outlook {})
  for at in reverse 0..pass.size {
    outlooks[at] = find_outlook(pass, at, outlooks[at + 1], estimator)
  }

  outlooks
}

fn find_outlook(pass: [Direction], at: Size, later: Outlook, estimator: Estimator) -> Outlook {
  require at < pass.size
  proved require later.spare == seconds_out_of_reach(pass, at + 1, estimator)
  claim knows_least_lanes(result, pass, at, later, estimator)

  var outlook = Outlook { spare: if estimator.reaches(pass[at]) { 0 } else { later.spare + 1 } }
  for lane in 0..lane_count {
    azimuth = azimuth_in(lane, pass[at])
    var total: i128 = estimator.find_waiting_loss(pass[at], azimuth)
    if pass.get(at + 1) is some(next) {
      (loss, unwinds) = later.least_from(azimuth, next, estimator)
      total += loss
      outlook.unwinds[lane] = Size.of(unwinds) else panic("no pass has more unwinds than seconds")
    }

    outlook.loss[lane] =
      ExpectedLoss.of(total) else panic("no pass that fits in memory loses this much")
  }

  outlook
}

fn Outlook.least_from(self, from: Heading, next: Direction, estimator: Estimator) -> (i128, Int) {
  claim result == least_onward(from, next, self, estimator)

  var least = @by_way_of(0, from, next, estimator)
  for lane in 1..lane_count { least = min(least, @by_way_of(lane, from, next, estimator)) }
  least
}

// The loss and the unwinds that lie ahead of a route that moves to a lane from the second before.
fn Outlook.by_way_of(
  self,
  lane: Lane,
  from: Heading,
  next: Direction,
  estimator: Estimator,
) -> (i128, Int) {
  to = azimuth_in(lane, next)
  unwinds = if is_unwind(from, to) { 1 } else { 0 }
  (estimator.find_unwinding_loss(from, to, @spare) + @loss[lane], unwinds + @unwinds[lane])
}

fn first_lane(from: Angle, direction: Direction, outlook: Outlook) -> Lane {
  claim is_least(outlook.loss[result], outlook.unwinds[result], outlook)

  best_lane(lane => {
    (outlook.loss[lane], outlook.unwinds[lane], (azimuth_in(lane, direction) - from).abs())
  })
}

// Where it's all the same to unwind now or later, this unwinds now. Otherwise the dish would wait
// at a limit while the satellite crossed a gap in its travel, and only then set off. Of unwinds
// that tie, it takes the one that loses most now, and then the quickest, since a long one may be
// free too.
fn next_lane(from: Heading, direction: Direction, outlook: Outlook, estimator: Estimator) -> Lane {
  claim onward(from, result, direction, outlook, estimator)
    == least_onward(from, direction, outlook, estimator)

  best_lane(lane => {
    to = azimuth_in(lane, direction)
    (loss, unwinds) = outlook.by_way_of(lane, from, direction, estimator)
    (
      loss,
      unwinds,
      not is_unwind(from, to),
      outlook.loss[lane],
      estimator.find_unwinding_loss(from, to, 0),
    )
  })
}

fn best_lane<Rank: Ordered>(rank: fn(Lane) -> Rank) -> Lane {
  lanes.min_by(rank) else panic("there's always a lane")
}
