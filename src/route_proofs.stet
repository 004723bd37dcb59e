// Why the plan fits if any route does, and why no route expects to lose less.

part of route

// A route that fits pays no fine and loses at most every second. Any other pays at least one fine.
proof fn only_misfits_are_fined(
  route: [Heading],
  pass: [Direction],
  plain: Estimator,
  strict: Estimator,
) {
  require route.size <= pass.size, plain == Estimator { ..strict, fine: 0 }

  spec fits = stays_inside(route, strict.azimuth_axis.travel)
  spec loss = route_loss(route, pass, strict)

  claim if fits {
    loss == route_loss(route, pass, plain) and 0 <= loss <= route.size
  }

  claim if not fits { loss >= strict.fine }

  decreases route.size

  if route.size > 0 {
    only_misfits_are_fined(route[..route.size - 1], pass, plain, strict)
  }
}

spec fn lane_of(azimuth: Int, direction: Direction) -> Int {
  (azimuth - direction.azimuth) / full_turn - lowest_turn
}

// Why no route loses less than the best: an outlook is the least that the rest of the pass can
// lose from each lane. A loss and its unwinds are compared as a pair, so the unwinds only break
// ties.

spec fn is_least(loss: Int, unwinds: Int, outlook: Outlook) -> Bool {
  every lane: Lane {
    (loss, unwinds) <= (Int(outlook.loss[lane]), Int(outlook.unwinds[lane]))
  }
}

spec fn onward(
  from: Int,
  lane: Lane,
  next: Direction,
  later: Outlook,
  estimator: Estimator,
) -> (Int, Int) {
  jump = azimuth_in(lane, next) - from
  unwinds = if -180_000 <= jump <= 180_000 { 0 } else { 1 }
  (unwinding_loss(jump, later.spare, estimator) + later.loss[lane], unwinds + later.unwinds[lane])
}

spec fn least_onward(
  from: Int,
  next: Direction,
  later: Outlook,
  estimator: Estimator,
) -> (Int, Int) {
  opaque

  claim every lane: Lane { result <= onward(from, lane, next, later, estimator) }

  var least = onward(from, 0, next, later, estimator)
  for lane in 1..lane_count {
    other = onward(from, lane, next, later, estimator)
    if other < least { least = other }
  }

  least
}

spec fn knows_least_lanes(
  outlook: Outlook,
  pass: [Direction],
  at: Int,
  later: Outlook,
  estimator: Estimator,
) -> Bool {
  0 <= at < pass.size
    and outlook.spare == seconds_out_of_reach(pass, at, estimator)
    and every lane: Lane {
      azimuth = azimuth_in(lane, pass[at])
      (loss, unwinds) = if at + 1 == pass.size {
        (0, 0)
      } else {
        least_onward(azimuth, pass[at + 1], later, estimator)
      }

      outlook.loss[lane] == waiting_loss(pass[at], azimuth, estimator) + loss
        and outlook.unwinds[lane] == unwinds
    }
}

spec fn knows_least_routes(outlooks: [Outlook], pass: [Direction], estimator: Estimator) -> Bool {
  outlooks.size == pass.size + 1 and every at in 0..pass.size {
    knows_least_lanes(outlooks[at], pass, at, outlooks[at + 1], estimator)
  }
}

proof fn none_loses_less(
  route: [Heading],
  pass: [Direction],
  estimator: Estimator,
  outlooks: [Outlook],
  loss: Int,
  unwinds: Int,
  at: Int,
) {
  require knows_least_routes(outlooks, pass, estimator), 0 <= at < pass.size
  require points_along(route, pass), is_in_lanes(route), is_least(loss, unwinds, outlooks[0])

  spec lane = lane_of(route[at], pass[at])

  claim 0 <= lane < lane_count
  claim azimuth_in(lane, pass[at]) == route[at]
  claim (loss, unwinds)
    <= (
      route_loss(route[..at + 1], pass, estimator)
        - waiting_loss(pass[at], route[at], estimator)
        + outlooks[at].loss[lane],
      unwind_count(route[..at + 1]) + outlooks[at].unwinds[lane],
    )

  decreases at

  if at > 0 {
    none_loses_less(route, pass, estimator, outlooks, loss, unwinds, at - 1)
  }
}
