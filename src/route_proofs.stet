// Why the plan fits if any route does, and why no route costs less.

part of route

// A route that fits pays no fine and loses at most every second. Any other pays at least one fine.
proof fn only_misfits_are_fined(route: [Heading], pass: [Direction], plain: Costs, strict: Costs) {
  require route.size <= pass.size, plain == Costs { ..strict, fine: 0 }

  spec fits = stays_inside(route, strict.axis.travel)
  spec loss = expected_loss(route, pass, strict)

  claim if fits {
    loss == expected_loss(route, pass, plain) and 0 <= loss <= route.size
  }

  claim if not fits { loss >= strict.fine }

  decreases route.size

  if route.size > 0 {
    only_misfits_are_fined(route[..route.size - 1], pass, plain, strict)
  }
}

spec fn lane_of(azimuth: Int, direction: Direction) -> Int {
  (azimuth - direction.azimuth) / full_turn - lowest_turn
}

// Why no route costs less than the cheapest: an outlook is the least that the rest of the pass can
// cost from each lane.

spec fn is_least(loss: Int, outlook: Outlook) -> Bool {
  every lane: Lane { loss <= outlook[lane] }
}

spec fn onward_loss(from: Int, lane: Lane, next: Direction, later: Outlook, costs: Costs) -> Int {
  unwinding_loss(azimuth_in(lane, next) - from, 0, costs) + later[lane]
}

spec fn least_onward_loss(from: Int, next: Direction, later: Outlook, costs: Costs) -> Int {
  opaque

  claim every lane: Lane { result <= onward_loss(from, lane, next, later, costs) }

  var least = onward_loss(from, 0, next, later, costs)
  for lane in 1..lane_count {
    least = min(least, onward_loss(from, lane, next, later, costs))
  }

  least
}

spec fn knows_least_lanes(
  outlook: Outlook,
  pass: [Direction],
  at: Int,
  later: Outlook,
  costs: Costs,
) -> Bool {
  0 <= at < pass.size and every lane: Lane {
    outlook[lane]
      == waiting_loss(pass[at], azimuth_in(lane, pass[at]), costs)
        + if at + 1 == pass.size {
          0
        } else {
          least_onward_loss(azimuth_in(lane, pass[at]), pass[at + 1], later, costs)
        }
  }
}

spec fn knows_least_routes(outlooks: [Outlook], pass: [Direction], costs: Costs) -> Bool {
  outlooks.size == pass.size + 1 and every at in 0..pass.size {
    knows_least_lanes(outlooks[at], pass, at, outlooks[at + 1], costs)
  }
}

proof fn none_costs_less(
  route: [Heading],
  pass: [Direction],
  costs: Costs,
  outlooks: [Outlook],
  least: Int,
  at: Int,
) {
  require knows_least_routes(outlooks, pass, costs), 0 <= at < pass.size
  require points_along(route, pass), is_in_lanes(route), is_least(least, outlooks[0])
  claim 0 <= lane_of(route[at], pass[at]) < lane_count
  claim azimuth_in(lane_of(route[at], pass[at]), pass[at]) == route[at]
  claim least
    <= expected_loss(route[..at + 1], pass, costs)
      - waiting_loss(pass[at], route[at], costs)
      + outlooks[at][lane_of(route[at], pass[at])]
  decreases at

  if at > 0 { none_costs_less(route, pass, costs, outlooks, least, at - 1) }
}
