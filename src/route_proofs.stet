// Why the cheapest route fits if any does: an outlook is zero exactly where the rest of the pass
// can be followed without leaving what's allowed, and without unwinding.

part of route

// Whether the dish can move on from an azimuth, without unwinding, to a lane that costs nothing.
spec fn can_go_on_free(from: Int, next: Direction, later: Outlook) -> Bool {
  any lane: Lane {
    -half_turn <= azimuth_in(lane, next) - from <= half_turn and later[lane] == 0
  }
}

spec fn knows_free_lanes(
  outlook: Outlook,
  pass: [Direction],
  at: Int,
  later: Outlook,
  costs: Costs,
) -> Bool {
  0 <= at < pass.size and every lane: Lane {
    (outlook[lane] == 0)
      == (costs.of_second(pass[at], azimuth_in(lane, pass[at])) == 0
        and (at + 1 == pass.size
          or can_go_on_free(azimuth_in(lane, pass[at]), pass[at + 1], later)))
  }
}

spec fn knows_free_routes(outlooks: [Outlook], pass: [Direction], costs: Costs) -> Bool {
  outlooks.size == pass.size + 1 and every at in 0..pass.size {
    knows_free_lanes(outlooks[at], pass, at, outlooks[at + 1], costs)
  }
}

spec fn lane_of(azimuth: Int, direction: Direction) -> Int {
  (azimuth - direction.azimuth) / full_turn - lowest_turn
}

proof fn fit_costs_nothing(
  route: [Heading],
  pass: [Direction],
  costs: Costs,
  outlooks: [Outlook],
  at: Int,
) {
  require knows_free_routes(outlooks, pass, costs), 0 <= at < pass.size
  require points_along(route, pass), stays_inside(route, costs.allowed)
  claim 0 <= lane_of(route[at], pass[at]) < lane_count
  claim azimuth_in(lane_of(route[at], pass[at]), pass[at]) == route[at]
  claim outlooks[at][lane_of(route[at], pass[at])] == 0
  decreases pass.size - at

  if at + 1 < pass.size { fit_costs_nothing(route, pass, costs, outlooks, at + 1) }
}

// Why no route costs less than the cheapest: an outlook is the least that the rest of the pass can
// cost from each lane.

spec fn is_least(loss: Int, outlook: Outlook) -> Bool {
  every lane: Lane { loss <= outlook[lane] }
}

spec fn onward_loss(from: Int, lane: Lane, next: Direction, later: Outlook, costs: Costs) -> Int {
  unwinding_loss(azimuth_in(lane, next) - from, costs.axis) + later[lane]
}

spec fn least_onward_loss(from: Int, next: Direction, later: Outlook, costs: Costs) -> Int {
  opaque

  claim every lane: Lane { result <= onward_loss(from, lane, next, later, costs) }

  var least = onward_loss(from, 0, next, later, costs)
  for lane in 1..lane_count {
    least = min(least, onward_loss(from, lane, next, later, costs))
  }

  least
}

spec fn knows_least_lanes(
  outlook: Outlook,
  pass: [Direction],
  at: Int,
  later: Outlook,
  costs: Costs,
) -> Bool {
  0 <= at < pass.size and every lane: Lane {
    outlook[lane]
      == waiting_loss(pass[at], azimuth_in(lane, pass[at]), costs)
        + if at + 1 == pass.size {
          0
        } else {
          least_onward_loss(azimuth_in(lane, pass[at]), pass[at + 1], later, costs)
        }
  }
}

spec fn knows_least_routes(outlooks: [Outlook], pass: [Direction], costs: Costs) -> Bool {
  outlooks.size == pass.size + 1 and every at in 0..pass.size {
    knows_least_lanes(outlooks[at], pass, at, outlooks[at + 1], costs)
  }
}

proof fn none_costs_less(
  route: [Heading],
  pass: [Direction],
  costs: Costs,
  outlooks: [Outlook],
  least: Int,
  at: Int,
) {
  require knows_least_routes(outlooks, pass, costs), 0 <= at < pass.size
  require points_along(route, pass), is_in_lanes(route), is_least(least, outlooks[0])
  claim 0 <= lane_of(route[at], pass[at]) < lane_count
  claim azimuth_in(lane_of(route[at], pass[at]), pass[at]) == route[at]
  claim least
    <= expected_loss(route[..at + 1], pass, costs)
      - waiting_loss(pass[at], route[at], costs)
      + outlooks[at][lane_of(route[at], pass[at])]
  decreases at

  if at > 0 {
    none_costs_less(route, pass, costs, outlooks, least, at - 1)
    prove least_onward_loss(route[at - 1], pass[at], outlooks[at], costs)
      <= onward_loss(route[at - 1], lane_of(route[at], pass[at]), pass[at], outlooks[at], costs)
  }
}
