// When the dish follows a pass upright, tipped or crossing, and how it then fares.

import random
import /dish { Dish, pedestal_of, upright_copy }
import /src/crossing { Crossing }
import /src/mount { Axis, Mount }
import /src/plan { Plan }
import /src/report { Loss }
import ./support/calls { calm_report, follow_in_calm }
import ./support/measures { rounding, separation, unwinds }
import ./support/mounts {
  draw_mount, draw_position, draw_tipper, kept_upright, northern, place, springy, tipper,
  with_azimuth, with_elevation,
}
import ./support/passes { across_north, draw_high_pass, near_miss, overhead, rising, sweep }
import ./support/weather { draw_weather, draw_winds }

// **Tipping for the whole of a pass that fits.**

test "a pass that would have to be unwound is followed tipped" {
  report = calm_report(with_elevation(tipper, 0, each(180, 150)), across_north)
  expect report.plan == Plan {
    starting_turn: -1,
    fits: true,
    azimuths: List.filled_by(200, at => 140_000 + 400 * at),
    elevations: List.filled(200, 150_000),
    starts_tipped: true,
  }

  expect report.tracked_seconds == 200
}

test "the dish tips to gain a fit, even if it has no lead-in and waiting at a limit would lose less" {
  pass = across_north[..102]
  var tipped = Dish.new(tipper, place(320, 30))
  var upright = Dish.new(kept_upright(tipper), place(320, 30))
  expect follow_in_calm(edit tipped, pass, lead_in: 0).losses
    == [Loss { start: 0, end: 41, reason: :slewing }]
  expect follow_in_calm(edit upright, pass, lead_in: 0).losses
    == [Loss { start: 100, end: 102, reason: :travel_limit }]
}

test "the dish tips for a pass that fits upright, if that keeps it off a limit" {
  mount = Mount { ..tipper, azimuth: Axis { ..tipper.azimuth, frame: springy } }
  expect calm_report(kept_upright(mount), sweep(0, 0, 20)).tracked_seconds == 0
  report = calm_report(mount, sweep(0, 0, 20))
  expect report.plan.starts_tipped and report.tracked_seconds == 20
}

test "the dish doesn't tip if its elevation couldn't then reach the satellite" {
  mount = with_elevation(tipper, 0, 149)
  expect calm_report(mount, across_north) == calm_report(kept_upright(mount), across_north)
}

test "the dish doesn't tip for a pass that fits upright, even if it's tipped already" {
  (mount, start) = (with_azimuth(tipper, -190, 190), each(place(180, 90), place(140, 150)))
  report = calm_report(mount, across_north, start)
  expect report == calm_report(kept_upright(mount), across_north, start)
  expect not report.plan.tips() and report.plan.starting_turn == -1
  expect report.tracked_seconds == 200
}

test "the dish doesn't tip just to reach an elevation" {
  pass = sweep(100, 0, 100, elevation: 10)
  report = calm_report(with_elevation(tipper, 15, 180), pass, lead_in: 300)
  expect report.plan.fits and not report.plan.tips()
  expect report.losses == [Loss { start: 0, end: 100, reason: :travel_limit }]
}

test "an empty pass doesn't tip" {
  expect Dish.new(tipper, place(140, 150)).plan([])
    == Plan { starting_turn: 0, fits: true, azimuths: [], elevations: [] }
}

// **Crossing.**

test "the dish tips over the zenith with a pass that's straight overhead, and tracks it all" {
  report = calm_report(tipper, overhead())
  expect report.plan == Plan {
    starting_turn: 0,
    fits: true,
    azimuths: List.filled(121, 90_000),
    elevations: List.filled_by(121, at => 60_000 + 500 * at),
    crossing: Crossing { start: 59, length: 2 },
  }

  expect report.tracked_seconds == 121
  expect calm_report(kept_upright(tipper), overhead()).tracked_seconds == 90
}

test "the dish crosses from tipped to upright if only that fits" {
  report = calm_report(with_azimuth(tipper, 180, 360), overhead(), start: place(180, 90))
  expect report.plan == Plan {
    starting_turn: 0,
    fits: true,
    azimuths: List.filled(121, 270_000),
    elevations: List.filled_by(121, at => 120_000 - 500 * at),
    starts_tipped: true,
    crossing: Crossing { start: 59, length: 2 },
  }

  expect report.tracked_seconds == 121
}

test "the dish doesn't cross if its elevation couldn't follow the rest of the pass" {
  mount = with_elevation(tipper, 0, 110)
  report = calm_report(mount, overhead())
  expect report == calm_report(kept_upright(mount), overhead())
  expect report.losses == [Loss { start: 60, end: 91, reason: :outrun }]
}

test "the dish crosses in a pass that just misses the zenith, and loses less than by swinging" {
  report = calm_report(tipper, near_miss(1.0))
  plan = report.plan
  expect not plan.starts_tipped and plan.crossing == Crossing { start: 56, length: 10 }
  expect plan.azimuths[56..67] == List.filled_by(11, at => 243_435 + 4_500 * at)
  expect plan.elevations[56..67] == List.filled_by(11, at => 87_764 + 5_398 * at / 10)
  expect 121 - report.tracked_seconds <= 15
  expect report.losses.map(loss => loss.reason) == [:crossing]
  expect calm_report(kept_upright(tipper), near_miss(1.0)).tracked_seconds == 121 - 24
}

test "the dish swings round if that takes no more than twice as long as crossing" {
  expect calm_report(tipper, near_miss(2.0)) == calm_report(kept_upright(tipper), near_miss(2.0))

  // The crossing takes 2 seconds, and the swing takes the rest of the pass, from second 59.
  dish = Dish.new(tipper, place(180, 90))
  expect not dish.plan(overhead()[..63]).tips() and dish.plan(overhead()[..64]).tips()
}

// **If no route fits.**

fn held_at_a_limit(start: Int, end: Int) -> List<Loss> {
  [Loss { start, end, reason: :travel_limit }]
}

test "the dish tips for a pass that it can't reach upright, though the lowest degree is lost" {
  report = calm_report(with_elevation(northern, 0, 179), rising(120, 200, 600))
  expect report.plan == Plan {
    starting_turn: -1,
    fits: false,
    azimuths: List.filled_by(600, at => -60_000 + 200 * at),
    elevations: List.filled_by(600, at => 180_000 - 100 * at),
    starts_tipped: true,
  }

  expect report.losses == held_at_a_limit(0, 9)
}

test "a pass that fits in neither pose is followed in the one that loses less, or upright on a tie" {
  (may_tip, azimuth, seconds, start, lost) = each(
    (true, 70, 600, -110_000, held_at_a_limit(0, 80)),
    (false, 70, 600, 70_000, held_at_a_limit(80, 600)),
    (true, 0, 600, 0, held_at_a_limit(360, 600)),
    (true, 50, 321, 50_000, held_at_a_limit(160, 321)),
  )

  report = calm_report(Mount { ..northern, may_tip }, sweep(azimuth, 250, seconds))
  expect not report.plan.fits and report.plan.azimuths[0] == start
  expect report.plan.starts_tipped == (start < 0) and report.losses == lost
}

test "the dish tips to save an unwind, unless its elevation would then lose more" {
  tipped = calm_report(with_elevation(tipper, 0, 179), rising(320, 400, 200))
  expect not tipped.plan.fits and tipped.plan.starts_tipped and tipped.plan.azimuths[0] == 140_000
  expect tipped.losses == held_at_a_limit(0, 9)

  upright = calm_report(with_elevation(tipper, 0, 170), rising(320, 400, 200))
  expect not upright.plan.fits and not upright.plan.tips()
  expect upright.losses == [Loss { start: 100, end: 158, reason: :unwinding }]
}

test "a dish that may tip tracks a slow pass as well as it would if it were held in either pose" (
  seed: Int,
) {
  var rng = random.new(seed)
  (low, high) = (-rng.between(30, 80), rng.between(30, 80))
  (lowest, highest) = (rng.below(10), rng.between(165, 180))
  mount = with_elevation(with_azimuth(tipper, low, high), lowest, highest)

  // It goes further than the travel, so it can't fit, but not far enough to come round again.
  pass = rising(rng.below(360), each(900, -900), 190)
  tracked = calm_report(mount, pass).tracked_seconds

  // This one stands upright just where the other would stand tipped.
  mirrored = with_elevation(with_azimuth(mount, low + 180, high + 180), 180 - highest, 180 - lowest)
  held = kept_upright(each(mount, mirrored))

  // The estimate goes by each second's start, so it can miss the one in which a limit is passed.
  expect tracked >= calm_report(held, pass).tracked_seconds - 2
}

// **On drawn mounts.**

test "a dish that doesn't tip for a pass reports just what one that may not tip does" (seed: Int) {
  var rng = random.new(seed)
  mount = draw_tipper(edit rng)
  var dish = Dish.new(mount, draw_position(edit rng, mount))
  for _ in 0..3 {
    var upright = upright_copy(dish)
    pass = draw_high_pass(edit rng, mount)
    (lead_in, winds) = (draw_weather(edit rng, rng.below(20)), draw_weather(edit rng, pass.size))
    (report, expected) = (dish.follow(lead_in, pass, winds), upright.follow(lead_in, pass, winds))
    expect not expected.plan.tips()
    if not report.plan.tips() {
      expect report == expected and pedestal_of(dish) == pedestal_of(upright)
    } else if report.plan.fits {
      expect unwinds(report.plan) == []
    } else {
      expect not expected.plan.fits and report.plan.crossing is none
    }
  }
}

test "tipped or crossing, the dish keeps its limits, and tracks only what's in its beam" (
  seed: Int,
) {
  var rng = random.new(seed)
  mount = draw_tipper(edit rng)
  var dish = Dish.new(mount, draw_position(edit rng, mount))
  pass = draw_high_pass(edit rng, mount)
  lead_in = draw_winds(edit rng, 0, 10_000, each(0, 80))
  report = dish.follow(lead_in, pass, draw_winds(edit rng, 0, 10_000, pass.size))
  for at, second in report.seconds {
    expect mount.allows(second.position)
    if report.plan.crosses_in(at) {
      expect second.lost is not some(:slewing | :outrun | :unwinding)
    } else if second.lost is some(:crossing) {
      expect report.plan.crossing is some(taken) and at >= taken.end()
    }

    (now, before) = (pass[at], pass[max(at - 1, 0)])
    satellite = match pass.get(at + 1) {
      some(next) => (next.azimuth, next.elevation)
      none => (2 * now.azimuth - before.azimuth, 2 * now.elevation - before.elevation)
    }

    miss = separation((second.position.azimuth, second.position.elevation), satellite)
    expect miss <= second.pointing_error + rounding
    if second.lost is none { expect miss <= F64(mount.half_beamwidth) + rounding }
  }
}

test "a pass that's followed tipped fares as it would upright, with the travel turned to suit" (
  seed: Int,
) {
  var rng = random.new(seed)
  drawn = draw_mount(edit rng)
  mount = with_elevation(with_azimuth(Mount { ..drawn, may_tip: true }, 100, 260), 0, 180)
  pass = sweep(rng.between(-20, 20), rng.between(-900, 900), 40, elevation: rng.between(10, 80))
  winds = draw_winds(edit rng, 0, 24_999, pass.size)
  var tipped = Dish.new(mount, place(180, 135))
  var upright = Dish.new(with_azimuth(kept_upright(mount), -80, 260), place(0, 45))
  (report, expected) = (tipped.follow([], pass, winds), upright.follow([], pass, winds))
  expect report.plan.starts_tipped

  // The wind's push goes by a position that's rounded to a millidegree.
  for at, second in report.seconds {
    expect second.pointing_error.is_near(expected.seconds[at].pointing_error, 0.1)
  }
}
