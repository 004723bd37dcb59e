// Why the plan fits if any route does, and why no route costs less.

part of route

// A route that fits pays no fine and loses at most every second. Any other pays at least one fine.
proof fn only_misfits_are_fined(route: [Heading], pass: [Direction], plain: Costs, strict: Costs) {
  require route.size <= pass.size, plain == Costs { ..strict, fine: 0 }

  spec fits = stays_inside(route, strict.axis.travel)
  spec loss = expected_loss(route, pass, strict)

  claim if fits {
    loss == expected_loss(route, pass, plain) and 0 <= loss <= route.size
  }

  claim if not fits { loss >= strict.fine }

  decreases route.size

  if route.size > 0 {
    only_misfits_are_fined(route[..route.size - 1], pass, plain, strict)
  }
}

// What a route that fits loses depends on the satellite's elevations alone.
pub proof fn bearings_dont_matter(
  route: [Heading],
  pass: [Direction],
  other: [Direction],
  azimuth: Axis,
  elevation: Axis,
) {
  require azimuth.has_room(), elevation.has_room(), stays_inside(route, azimuth.travel)
  require route.size <= pass.size, other.size == pass.size
  require every at, direction in pass { other[at].elevation == direction.elevation }
  claim loss_along(route, pass, azimuth, elevation) == loss_along(route, other, azimuth, elevation)
  decreases route.size

  if route.size > 0 {
    bearings_dont_matter(route[..route.size - 1], pass, other, azimuth, elevation)
  }
}

spec fn lane_of(azimuth: Int, direction: Direction) -> Int {
  (azimuth - direction.azimuth) / full_turn - lowest_turn
}

// Why no route costs less than the cheapest: an outlook is the least that the rest of the pass can
// cost from each lane. A loss and its unwinds are compared as a pair, so the unwinds only break
// ties.

spec fn is_least(loss: Int, unwinds: Int, outlook: Outlook) -> Bool {
  every lane: Lane {
    (loss, unwinds) <= (Int(outlook.cost[lane]), Int(outlook.unwinds[lane]))
  }
}

spec fn onward(from: Int, lane: Lane, next: Direction, later: Outlook, costs: Costs) -> (Int, Int) {
  jump = azimuth_in(lane, next) - from
  unwinds = if -180_000 <= jump <= 180_000 { 0 } else { 1 }
  (unwinding_loss(jump, later.spare, costs) + later.cost[lane], unwinds + later.unwinds[lane])
}

spec fn least_onward(from: Int, next: Direction, later: Outlook, costs: Costs) -> (Int, Int) {
  opaque

  claim every lane: Lane { result <= onward(from, lane, next, later, costs) }

  var least = onward(from, 0, next, later, costs)
  for lane in 1..lane_count {
    other = onward(from, lane, next, later, costs)
    if other < least { least = other }
  }

  least
}

spec fn knows_least_lanes(
  outlook: Outlook,
  pass: [Direction],
  at: Int,
  later: Outlook,
  costs: Costs,
) -> Bool {
  0 <= at < pass.size
    and outlook.spare == seconds_out_of_reach(pass, at, costs)
    and every lane: Lane {
      azimuth = azimuth_in(lane, pass[at])
      (loss, unwinds) = if at + 1 == pass.size {
        (0, 0)
      } else {
        least_onward(azimuth, pass[at + 1], later, costs)
      }

      outlook.cost[lane] == waiting_loss(pass[at], azimuth, costs) + loss
        and outlook.unwinds[lane] == unwinds
    }
}

spec fn knows_least_routes(outlooks: [Outlook], pass: [Direction], costs: Costs) -> Bool {
  outlooks.size == pass.size + 1 and every at in 0..pass.size {
    knows_least_lanes(outlooks[at], pass, at, outlooks[at + 1], costs)
  }
}

proof fn none_costs_less(
  route: [Heading],
  pass: [Direction],
  costs: Costs,
  outlooks: [Outlook],
  loss: Int,
  unwinds: Int,
  at: Int,
) {
  require knows_least_routes(outlooks, pass, costs), 0 <= at < pass.size
  require points_along(route, pass), is_in_lanes(route), is_least(loss, unwinds, outlooks[0])

  spec lane = lane_of(route[at], pass[at])

  claim 0 <= lane < lane_count
  claim azimuth_in(lane, pass[at]) == route[at]
  claim (loss, unwinds)
    <= (
      expected_loss(route[..at + 1], pass, costs)
        - waiting_loss(pass[at], route[at], costs)
        + outlooks[at].cost[lane],
      unwind_count(route[..at + 1]) + outlooks[at].unwinds[lane],
    )

  decreases at

  if at > 0 {
    none_costs_less(route, pass, costs, outlooks, loss, unwinds, at - 1)
  }
}
