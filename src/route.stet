// Chooses which turn of the cables the dish is on in each second of a pass. A route is a list of
// azimuths that aren't wrapped, one for each second. It unwinds wherever it jumps by more than half
// a turn.

part route_proofs

import ./crossing { Crossing, aim_at }
import ./mount { Angle, Axis, Mount, Span }
import ./sky { Direction, Heading, full_turn, half_turn }

// An elevation to aim at, which may be past the zenith.
pub type Tilt = Int where -90_000 <= it <= 270_000

// How the dish will follow a pass.
pub data Plan {
  // The whole turns that are added to the pass's first azimuth, after the 180 degrees of a tipped
  // start. It's 0 for an empty pass.
  starting_turn: Int,
  // Whether the whole pass stays inside the azimuth's travel limits without unwinding. If it tips,
  // its elevation also has to reach the satellite whenever it could upright.
  fits: Bool,
  // The azimuth to aim at in each second, which isn't wrapped. If one is past a limit, the dish
  // waits at that limit. A jump of more than half a turn is an unwind.
  azimuths: List<Heading>,
  // The elevation to aim at in each second.
  elevations: List<Tilt>,
  // Whether the dish starts over the zenith, with its azimuth 180 degrees from the satellite's.
  starts_tipped: Bool = false,
  // When it changes from that pose to the other, if it does. Meanwhile it's aimed off the
  // satellite.
  crossing: Crossing? = none,
} where elevations.size == azimuths.size

pub fn Plan.tips(self) -> Bool { @starts_tipped or @crossing is not none }

pub fn Plan.crosses_in(self, second: Int) -> Bool { @crossing is some(taken) and taken.has(second) }

// Whether an unwind begins in a second.
pub fn Plan.unwinds_in(self, second: Size) -> Bool {
  require second < @azimuths.size

  second > 0 and is_unwind(@azimuths[second - 1], @azimuths[second])
}

// Whether a route points the same way as the pass in every second.
pub spec fn points_along(route: [Heading], pass: [Direction]) -> Bool {
  route.size == pass.size
    and every at in 0..pass.size { (route[at] - pass[at].azimuth) % 360_000 == 0 }
}

// Whether a route stays inside the limits and never unwinds.
pub spec fn stays_inside(route: [Heading], limits: Span) -> Bool {
  (every at in 0..route.size { limits.min <= route[at] <= limits.max })
    and every at in 1..route.size { -180_000 <= route[at] - route[at - 1] <= 180_000 }
}

// Whether a plan is for this pass and says truly whether it fits, and does fit if there's any way
// at all to follow the whole pass without unwinding.
pub spec fn fits_if_any_can(chosen: Plan, pass: [Direction], limits: Span) -> Bool {
  points_along(chosen.azimuths, pass)
    and (pass.size == 0 or chosen.azimuths[0] == pass[0].azimuth + chosen.starting_turn * 360_000)
    and chosen.fits == stays_inside(chosen.azimuths, limits)
    and every other: List<Heading> {
      if points_along(other, pass) and stays_inside(other, limits) { chosen.fits }
    }
}

// Whether a plan expects to lose no more seconds than any other route that fits. If it can't fit,
// that goes for any route that keeps within three turns of north, and none that expects to lose the
// same has fewer unwinds. No mount's travel and beam go past two and a half turns.
pub spec fn loses_least(chosen: Plan, pass: [Direction], mount: Mount) -> Bool {
  opaque

  require mount.azimuth.has_room(), mount.elevation.has_room()

  azimuth = mount.azimuth
  costs = Costs { axis: azimuth, allowed: azimuth.reach(), visible: mount.elevation.reach() }
  if not chosen.fits {
    return is_cheapest(chosen.azimuths, pass, Costs { ..costs, leeway: mount.half_beamwidth })
  }

  chosen.azimuths.size == pass.size and every other: List<Heading> {
    if points_along(other, pass) and stays_inside(other, azimuth.travel) {
      expected_loss(chosen.azimuths, pass, costs) <= expected_loss(other, pass, costs)
    }
  }
}

// The seconds that a route can be expected to lose to the azimuth's limits, and to unwinding.
pub spec fn loss_along(route: [Heading], pass: [Direction], azimuth: Axis, elevation: Axis) -> Int {
  require azimuth.has_room(), elevation.has_room(), route.size <= pass.size

  expected_loss(route, pass, Costs {
    axis: azimuth,
    allowed: azimuth.reach(),
    visible: elevation.reach(),
  })
}

// The seconds that a route in one pose can be expected to lose if no route fits. That includes each
// one in which its elevation's aim is out of reach.
pub spec fn loss_without_fit(plan: Plan, pass: [Direction], mount: Mount) -> Int {
  require mount.azimuth.has_room(), mount.elevation.has_room(), plan.azimuths.size == pass.size

  costs = Costs {
    axis: mount.azimuth,
    allowed: mount.azimuth.reach(),
    visible: mount.elevation.reach(),
    leeway: mount.half_beamwidth,
    is_tipped: plan.starts_tipped,
  }

  expected_loss(plan.azimuths, if plan.starts_tipped { from_behind(pass) } else { pass }, costs)
    + pass.count(direction => not is_visible(direction, costs))
}

// A pass at the bearings that a tipped dish faces, and the satellite's own elevations.
pub spec fn from_behind(pass: [Direction]) -> [Direction] {
  pass.map(direction => Direction { ..direction, azimuth: (direction.azimuth + 180_000) % 360_000 })
}

spec fn is_cheapest(route: [Heading], pass: [Direction], costs: Costs) -> Bool {
  opaque

  route.size == pass.size and every other: List<Heading> {
    if points_along(other, pass) and is_in_lanes(other) {
      (expected_loss(route, pass, costs), unwind_count(route))
        <= (expected_loss(other, pass, costs), unwind_count(other))
    }
  }
}

pub spec fn is_in_lanes(route: [Heading]) -> Bool {
  every azimuth in route { azimuth.abs() < 3 * 360_000 }
}

pub spec fn unwind_count(route: [Heading]) -> Int {
  if route.size <= 1 { return 0 }
  at = route.size - 1
  unwind_count(route[..at]) + if -180_000 <= route[at] - route[at - 1] <= 180_000 { 0 } else { 1 }
}

// The seconds that a route for the start of a pass can be expected to lose.
spec fn expected_loss(route: [Heading], pass: [Direction], costs: Costs) -> Int {
  require route.size <= pass.size

  if route.size == 0 { return 0 }
  at = route.size - 1
  spare = seconds_out_of_reach(pass, at, costs)
  expected_loss(route[..at], pass, costs)
    + waiting_loss(pass[at], route[at], costs)
    + if at == 0 { 0 } else { unwinding_loss(route[at] - route[at - 1], spare, costs) }
}

// A second is lost if the dish could see the satellite, but can't turn far enough.
spec fn waiting_loss(direction: Direction, azimuth: Int, costs: Costs) -> Int {
  fine = if costs.axis.travel.min <= azimuth <= costs.axis.travel.max { 0 } else { costs.fine }
  is_covered = costs.allowed.min - costs.leeway <= azimuth <= costs.allowed.max + costs.leeway
  fine + if is_visible(direction, costs) and not is_covered { 1 } else { 0 }
}

// An unwind takes the time to cover its jump at top speed, and the time to start and stop. It loses
// those seconds, apart from the `spare` ones in which the satellite is out of reach anyway.
spec fn unwinding_loss(jump: Int, spare: Int, costs: Costs) -> Int {
  opaque

  if -180_000 <= jump <= 180_000 { return 0 }
  axis = costs.axis
  time = jump.abs().ceil_div(axis.max_speed) + axis.max_speed.ceil_div(axis.max_acceleration)
  costs.fine + max(time - spare, 0)
}

// The seconds of a pass in a row, starting with `at`, in which the satellite is out of reach.
spec fn seconds_out_of_reach(pass: [Direction], at: Int, costs: Costs) -> Int {
  require 0 <= at <= pass.size
  claim 0 <= result <= pass.size - at
  decreases pass.size - at

  if at == pass.size or is_in_reach(pass[at], costs) { return 0 }
  1 + seconds_out_of_reach(pass, at + 1, costs)
}

// Whether the motors may go to a direction's elevation, and to within the leeway of its azimuth on
// some turn.
spec fn is_in_reach(direction: Direction, costs: Costs) -> Bool {
  is_visible(direction, costs)
    and any azimuth in costs.allowed.min - costs.leeway..=costs.allowed.max + costs.leeway {
      points_at(azimuth, direction)
    }
}

spec fn is_visible(direction: Direction, costs: Costs) -> Bool {
  aim = if costs.is_tipped { 180_000 - direction.elevation } else { direction.elevation }
  costs.visible.min <= aim <= costs.visible.max
}

spec fn points_at(azimuth: Int, direction: Direction) -> Bool {
  (azimuth - direction.azimuth) % 360_000 == 0
}

// Plans a pass for an upright dish whose azimuth is now `from`.
pub fn plan(pass: [Direction], mount: Mount, from: Angle) -> Plan {
  require mount.azimuth.has_room(), mount.elevation.has_room()
  claim fits_if_any_can(result, pass, mount.azimuth.travel)
  claim loses_least(result, pass, mount)
  claim not result.tips()
  claim every at, direction in pass { result.elevations[at] == direction.elevation }

  fitting = fitting_route(pass, mount.azimuth, mount.elevation, from)
  fits = fitting is not none
  route = fitting else cheapest_route(pass, Costs.without_fit(mount, is_tipped: false), from)
  starting_turn = if pass.is_empty() { 0 } else { (route[0] - pass[0].azimuth) / full_turn }
  elevations: List<Tilt> = pass.map(direction => direction.elevation)
  Plan { starting_turn, fits, azimuths: route, elevations }
}

// Plans a pass that no route fits, for a dish that stays tipped throughout.
pub fn tipped_plan(pass: [Direction], mount: Mount, from: Angle) -> Plan {
  require mount.azimuth.has_room(), mount.elevation.has_room(), pass.size > 0
  claim result.starts_tipped and result.crossing is none and not result.fits
  claim points_along(result.azimuths, from_behind(pass))
  claim every at, direction in pass { result.elevations[at] == 180_000 - direction.elevation }
  claim result.azimuths[0] == pass[0].azimuth + 180_000 + result.starting_turn * 360_000
  claim every other: Plan {
    if other.starts_tipped
        and points_along(other.azimuths, from_behind(pass))
        and is_in_lanes(other.azimuths) {
      (loss_without_fit(result, pass, mount), unwind_count(result.azimuths))
        <= (loss_without_fit(other, pass, mount), unwind_count(other.azimuths))
    }
  }

  costs = Costs.without_fit(mount, is_tipped: true)
  azimuths = cheapest_route(facing(pass, is_tipped: true), costs, from)
  Plan {
    starting_turn: (azimuths[0] - aim_at(pass[0], is_tipped: true).azimuth) / full_turn,
    fits: false,
    azimuths,
    elevations: pass.map(direction => aim_at(direction, is_tipped: true).elevation),
    starts_tipped: true,
  }
}

// The seconds that a plan expects to lose, if it doesn't fit.
pub fn charge_without_fit(plan: Plan, pass: [Direction], mount: Mount) -> i128 {
  require mount.azimuth.has_room(), mount.elevation.has_room(), plan.azimuths.size == pass.size
  claim result == loss_without_fit(plan, pass, mount)

  costs = Costs.without_fit(mount, plan.starts_tipped)
  costs.of_route(plan.azimuths, facing(pass, plan.starts_tipped))
    + pass.count(direction => not costs.sees(direction))
}

// A pass at the bearings that the dish faces in one pose, and the satellite's own elevations.
fn facing(pass: [Direction], is_tipped: Bool) -> List<Direction> {
  claim result == if is_tipped { from_behind(pass) } else { pass }

  if not is_tipped { return pass }
  pass.map(direction => Direction {
    ..direction,
    azimuth: (direction.azimuth + half_turn) % full_turn,
  })
}

// Of the routes that fit, the one that expects to lose least, and then starts nearest to `from`.
pub fn fitting_route(
  pass: [Direction],
  azimuth: Axis,
  elevation: Axis,
  from: Angle,
) -> List<Heading>? {
  require azimuth.has_room(), elevation.has_room()
  claim if result is some(route) {
    points_along(route, pass) and stays_inside(route, azimuth.travel)
  }

  claim every other: List<Heading> {
    if points_along(other, pass) and stays_inside(other, azimuth.travel) {
      result is some(route)
        and loss_along(route, pass, azimuth, elevation)
          <= loss_along(other, pass, azimuth, elevation)
    }
  }

  // The route that loses the least time may unwind to keep off a limit, or stray past one while the
  // satellite is too low to see. A fine of more than the whole pass puts any route that fits first.
  costs = Costs.new(azimuth, elevation)
  strict = Costs { ..costs, fine: pass.size + 1 }
  fitting = cheapest_route(pass, strict, from)
  fits = is_fit(fitting, azimuth.travel)
  prove every other: List<Heading> {
    if points_along(other, pass) and stays_inside(other, azimuth.travel) {
      fits and expected_loss(fitting, pass, costs) <= expected_loss(other, pass, costs)
    }
  } by {
    only_misfits_are_fined(fitting, pass, costs, strict)
    only_misfits_are_fined(other, pass, costs, strict)
  }

  if fits { fitting } else { none }
}

// The seconds in which the dish could see the satellite, but its motor stops short of the route.
pub fn seconds_at_limits(
  route: [Heading],
  pass: [Direction],
  azimuth: Axis,
  elevation: Axis,
) -> Size {
  require azimuth.has_room(), elevation.has_room(), route.size == pass.size
  proved require stays_inside(route, azimuth.travel)
  claim result == loss_along(route, pass, azimuth, elevation)

  costs = Costs.new(azimuth, elevation)
  var seconds = 0
  for at, direction in pass { seconds += costs.of_second(direction, route[at]) }

  seconds
}

pub fn is_unwind(from: Heading, to: Heading) -> Bool { (to - from).abs() > half_turn }

fn is_fit(route: [Heading], limits: Span) -> Bool {
  claim result == stays_inside(route, limits)

  for at, azimuth in route {
    if not limits.has(azimuth) or (at > 0 and is_unwind(route[at - 1], azimuth)) { return false }
  }

  true
}

// A route costs the seconds that it can be expected to lose. Those are the seconds that it spends
// unwinding once the satellite is in reach, and those in which the elevation's aim is `visible` but
// the route is more than the `leeway` past what's `allowed`. It also pays the `fine` for each
// unwind, and for each second past a travel limit.
type Costs {
  axis: Axis,
  allowed: Span,
  visible: Span,
  is_tipped: Bool = false,
  leeway: Size = 0,
  fine: Size = 0,
}

fn Costs.new(azimuth: Axis, elevation: Axis) -> Costs {
  require azimuth.has_room(), elevation.has_room()

  Costs { axis: azimuth, allowed: azimuth.reach(), visible: elevation.reach() }
}

// If no route fits, the beam of a dish that waits at a limit counts toward its reach.
fn Costs.without_fit(mount: Mount, is_tipped: Bool) -> Costs {
  require mount.azimuth.has_room(), mount.elevation.has_room()

  Costs { ..Costs.new(mount.azimuth, mount.elevation), is_tipped, leeway: mount.half_beamwidth }
}

fn Costs.sees(self, direction: Direction) -> Bool {
  @visible.has(aim_at(direction, @is_tipped).elevation)
}

fn Costs.covers(self, azimuth: Int) -> Bool {
  @allowed.min - @leeway <= azimuth <= @allowed.max + @leeway
}

fn Costs.of_second(self, direction: Direction, azimuth: Int) -> Int {
  claim result == waiting_loss(direction, azimuth, self)

  fine = if @axis.travel.has(azimuth) { 0 } else { @fine }
  fine + if @sees(direction) and not @covers(azimuth) { 1 } else { 0 }
}

fn Costs.of_move(self, from: Heading, to: Heading, spare: Size) -> Int {
  claim result == unwinding_loss(to - from, spare, self)

  if not is_unwind(from, to) { return 0 }
  @fine + max(@axis.seconds_to_turn(to - from) - spare, 0)
}

fn Costs.of_route(self, route: [Heading], pass: [Direction]) -> Cost {
  require route.size == pass.size
  claim result == expected_loss(route, pass, self)

  var total: Cost = 0, spare: Size = 0
  for at in reverse 0..pass.size {
    invariant spare == seconds_out_of_reach(pass, at, self)
    invariant expected_loss(route[..at], pass, self) + total == expected_loss(route, pass, self)

    spare = if @can_reach(pass[at]) { 0 } else { spare + 1 }
    move = if at == 0 { 0 } else { @of_move(route[at - 1], route[at], spare) }
    total = Cost.of(total + move + @of_second(pass[at], route[at]))
      else panic("no pass that fits in memory costs this much")
  }

  total
}

fn Costs.can_reach(self, direction: Direction) -> Bool {
  claim result == is_in_reach(direction, self)

  edge = @allowed.min - @leeway
  lowest = edge + (direction.azimuth - edge).floor_mod(full_turn)
  prove points_at(lowest, direction)
  @sees(direction) and @covers(lowest)
}

// The turns that can put a bearing on any Angle are numbered from 0, as lanes.
const lowest_turn = -3
const lane_count = 6
type Lane = Int where 0 <= it < lane_count
const lanes: [Lane; lane_count] = [0, 1, 2, 3, 4, 5]

fn azimuth_in(lane: Lane, direction: Direction) -> Heading {
  direction.azimuth + (lowest_turn + lane) * full_turn
}

// Fines can add up to the square of a pass's length, which may be too much for an Int.
type Cost = i128 where 0 <= it <= 1 << 120

// What lies ahead at the start of one second.
type Outlook {
  // For each lane, the least that the pass can cost from there on, and the fewest unwinds that
  // keep it to that.
  cost: [Cost; lane_count] = [0; lane_count],
  unwinds: [Size; lane_count] = [0; lane_count],
  // The seconds in a row that the satellite is out of reach.
  spare: Size = 0,
}

// Returns the route that costs least. Of those that tie, it has the fewest unwinds, and then starts
// nearest to `from`.
fn cheapest_route(pass: [Direction], costs: Costs, from: Angle) -> List<Heading> {
  claim points_along(result, pass)
  claim is_cheapest(result, pass, costs)

  outlooks = find_outlooks(pass, costs)
  var route = List<Heading>(), lane: Lane = 0
  for at, direction in pass {
    invariant if at > 0 { route[at - 1] == azimuth_in(lane, pass[at - 1]) }

    // What it has lost so far and what it still has to lose add up to the least of the first
    // outlook, and so do its unwinds.
    invariant if at > 0 {
      is_least(
        expected_loss(route, pass, costs)
          - waiting_loss(pass[at - 1], route[at - 1], costs)
          + outlooks[at - 1].cost[lane],
        unwind_count(route) + outlooks[at - 1].unwinds[lane],
        outlooks[0],
      )
    }

    lane = if at == 0 {
      first_lane(from, direction, outlooks[at])
    } else {
      next_lane(route[at - 1], direction, outlooks[at], costs)
    }

    route.push(azimuth_in(lane, direction))
  }

  spec loss = expected_loss(route, pass, costs)
  prove every other: List<Heading> {
    if pass.size > 0 and points_along(other, pass) and is_in_lanes(other) {
      (loss, unwind_count(route)) <= (expected_loss(other, pass, costs), unwind_count(other))
    }
  } by {
    none_costs_less(other, pass, costs, outlooks, loss, unwind_count(route), pass.size - 1)
  }

  route
}

// Works back from the end of the pass, to find each second's outlook from the next one's.
fn find_outlooks(pass: [Direction], costs: Costs) -> List<Outlook> {
  claim knows_least_routes(result, pass, costs)

  // There's one more for after the pass, when nothing is left to lose.
  var outlooks = List.filled(pass.size + 1, Outlook {})
  for at in reverse 0..pass.size {
    outlooks[at] = find_outlook(pass, at, outlooks[at + 1], costs)
  }

  outlooks
}

fn find_outlook(pass: [Direction], at: Size, later: Outlook, costs: Costs) -> Outlook {
  require at < pass.size
  proved require later.spare == seconds_out_of_reach(pass, at + 1, costs)
  claim knows_least_lanes(result, pass, at, later, costs)

  var outlook = Outlook { spare: if costs.can_reach(pass[at]) { 0 } else { later.spare + 1 } }
  for lane in 0..lane_count {
    azimuth = azimuth_in(lane, pass[at])
    var total: i128 = costs.of_second(pass[at], azimuth)
    if pass.get(at + 1) is some(next) {
      (cost, unwinds) = later.least_from(azimuth, next, costs)
      total += cost
      outlook.unwinds[lane] = Size.of(unwinds) else panic("no pass has more unwinds than seconds")
    }

    outlook.cost[lane] = Cost.of(total) else panic("no pass that fits in memory costs this much")
  }

  outlook
}

fn Outlook.least_from(self, from: Heading, next: Direction, costs: Costs) -> (i128, Int) {
  claim result == least_onward(from, next, self, costs)

  var least = @by_way_of(0, from, next, costs)
  for lane in 1..lane_count { least = min(least, @by_way_of(lane, from, next, costs)) }
  least
}

// The cost and the unwinds that lie ahead of a route that moves to a lane from the second before.
fn Outlook.by_way_of(
  self,
  lane: Lane,
  from: Heading,
  next: Direction,
  costs: Costs,
) -> (i128, Int) {
  to = azimuth_in(lane, next)
  unwinds = if is_unwind(from, to) { 1 } else { 0 }
  (costs.of_move(from, to, @spare) + @cost[lane], unwinds + @unwinds[lane])
}

fn first_lane(from: Angle, direction: Direction, outlook: Outlook) -> Lane {
  claim is_least(outlook.cost[result], outlook.unwinds[result], outlook)

  best_lane(lane => {
    (outlook.cost[lane], outlook.unwinds[lane], (azimuth_in(lane, direction) - from).abs())
  })
}

// Where it's all the same to unwind now or later, this unwinds now. Otherwise the dish would wait
// at a limit while the satellite crossed a gap in its travel, and only then set off. Of unwinds
// that tie, it takes the one that pays most now, and then the quickest, since a long one may be
// free too.
fn next_lane(from: Heading, direction: Direction, outlook: Outlook, costs: Costs) -> Lane {
  claim onward(from, result, direction, outlook, costs)
    == least_onward(from, direction, outlook, costs)

  best_lane(lane => {
    to = azimuth_in(lane, direction)
    (cost, unwinds) = outlook.by_way_of(lane, from, direction, costs)
    (cost, unwinds, not is_unwind(from, to), outlook.cost[lane], costs.of_move(from, to, 0))
  })
}

fn best_lane<Rank: Ordered>(rank: fn(Lane) -> Rank) -> Lane {
  lanes.min_by(rank) else panic("there's always a lane")
}
