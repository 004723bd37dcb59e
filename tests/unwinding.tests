// Whether a dish unwinds or waits at a limit in a pass that doesn't fit, and what it then loses.

import random
import /dish { Dish }
import /src/mount { Axis, Mount, Position, Span, Storm }
import /src/report { Loss }
import /src/sky { Direction }
import ./support/calls { calm_report, follow_in_calm }
import ./support/measures { slew_time, unwinds }
import ./support/mounts {
  centered, draw_mount, draw_position, gapped, kept_upright, place, station, stiffened_mount,
  tipper, with_azimuth, with_elevation,
}
import ./support/passes { across_north, sweep }

test "a pass that's longer than the travel loses the time that it takes to unwind" {
  var dish = Dish.new(station, place(0, 30))
  report = follow_in_calm(edit dish, sweep(0, 500, 1_200))

  // It turns back at 270 degrees, and closes on the satellite at 6.5 degrees a second.
  expect not report.plan.fits
  expect report.losses == [Loss { start: 541, end: 599, reason: :unwinding }]

  // The dish keeps pace right up to the unwind, trailing by half of its slack.
  expect report.seconds[540].position.azimuth == 270_490
}

test "a pass that can't fit loses no more than the better of waiting and unwinding" {
  // The satellite takes a second to cross north, and going round to it takes 358 / 6 + 2 more.
  one_turn = Mount {
    ..station,
    azimuth: Axis { ..station.azimuth, travel: Span { min: 0, max: 360_000 } },
  }

  seconds = each(30, 61, 62, 63, 90)
  var dish = Dish.new(one_turn, place(359, 30))
  report = follow_in_calm(edit dish, sweep(359, 0, 100) + sweep(1, 0, seconds))
  expect report.seconds.size - report.tracked_seconds == 1 + min(seconds, 62)
}

test "a mount that may not tip unwinds, however far its elevation goes" {
  report = calm_report(kept_upright(tipper), across_north)
  expect unwinds(report.plan) == [100] and report.tracked_seconds == 142
}

test "a tipped dish unwinds just as an upright one does" {
  // The satellite crosses north twice, and south only once.
  pass = sweep(270, 1_000, 540)
  report = calm_report(tipper, pass)
  expect report.plan.starts_tipped and not report.plan.fits and unwinds(report.plan) == [270]
  expect report.losses.map(loss => loss.reason) == [:unwinding]
  expect report.losses == calm_report(with_azimuth(kept_upright(tipper), 180, 540), pass).losses
}

// **While the satellite is out of reach.**

test "the dish goes round to meet a satellite that's crossing the gap in its travel" {
  (azimuth, leaves) = each((320, 150), (342, 40))
  report = calm_report(gapped, sweep(azimuth, 200, 290), start: place(20, 10))
  expect report.plan.starting_turn == 0 and not report.plan.fits
  expect unwinds(report.plan) == [leaves + 1]
  expect report.losses == [Loss { start: leaves, end: leaves + 100, reason: :travel_limit }]
  expect report.tracked_seconds == 190
}

test "the dish doesn't unwind for a pass that ends in the gap, though that would be free" {
  report = calm_report(gapped, sweep(320, 200, 240), start: place(20, 10))
  expect unwinds(report.plan) == [] and report.tracked_seconds == 150
}

test "an unwind that outlasts the gap expects to lose the rest, and has to gain more than that" {
  // The satellite is out of reach for 39 seconds, so the rest is 23.
  (seconds, planned, tracked) = each((163, List<Int>(), 100), (164, [101], 106))
  report = calm_report(gapped, sweep(300, 500, seconds), start: place(20, 10))
  expect unwinds(report.plan) == planned and report.tracked_seconds == tracked
}

test "the dish unwinds as soon as the satellite dips too low to see" {
  azimuth = Axis { ..gapped.azimuth, travel: Span { min: 0, max: 360_000 } }
  pass = List.filled_by(130, at => Direction {
    azimuth: (350_100 + 200 * at) % 360_000,
    elevation: if 30 <= at <= 99 { 4_000 } else { 6_000 },
  })

  plan = calm_report(Mount { ..gapped, azimuth }, pass, start: place(20, 10)).plan
  expect plan.starting_turn == 0 and unwinds(plan) == [30]
}

test "a dish that has time to go round while a satellite is out of reach gives up no signal" (
  seed: Int,
) {
  var rng = random.new(seed)
  drawn = stiffened_mount(draw_mount(edit rng))
  rate = each(1, -1) * rng.between(200, 500)

  // The satellite is away for long enough to go round in. It's either in a gap in the azimuth's
  // travel, or too low to see as it crosses the point where the two limits meet.
  is_low = each(false, true)
  away = slew_time(drawn.azimuth, 360_000.0).to_int_clamped(0, 1_000) + rng.between(3, 30)
  low = drawn.azimuth.travel.min
  travel = Span { min: low, max: low + 360_000 - if is_low { 0 } else { away * rate.abs() } }
  storm = Storm { ..drawn.storm, position: Position { ..drawn.storm.position, azimuth: low } }
  mount = Mount { ..drawn, azimuth: Axis { ..drawn.azimuth, travel }, half_beamwidth: 200, storm }

  (before, after) = (rng.between(2, 90), rng.between(2, 90))
  limit = if rate > 0 { travel.max } else { travel.min }
  crossing = before + if is_low { rng.below(away) } else { 0 }
  pass = List.filled_by(before + away + after, at => Direction {
    azimuth: (limit + rate * (at - crossing) + rate / 2).floor_mod(360_000),
    elevation: mount.elevation.travel.min
      - if is_low and before <= at < before + away { 1 } else { 0 },
  })

  var dish = Dish.new(mount, draw_position(edit rng, mount))
  seconds = follow_in_calm(edit dish, pass).seconds
  expect seconds[..before - 1].all(second => second.lost is none)
  expect seconds[before + away..].all(second => second.lost is none)
}

// **While the beam covers a satellite that's past a limit.**

const wide_beamed = Mount { ..kept_upright(tipper), half_beamwidth: 5_000 }

test "the dish waits at a limit for a satellite that stays in its beam" {
  report = calm_report(wide_beamed, sweep(350, 20, 700))
  expect not report.plan.fits and unwinds(report.plan) == [] and report.losses == []
}

test "the dish unwinds as soon as its beam would reach the satellite from the other limit" {
  report = calm_report(wide_beamed, sweep(350, 20, 1_500))
  expect unwinds(report.plan) == [250]
  expect report.losses == [Loss { start: 251, end: 311, reason: :unwinding }]
}

test "the dish doesn't unwind for a satellite that wanders across north" {
  pass = List.filled_by(3_600, at => Direction {
    azimuth: if at / 600 % 2 == 0 { 50 } else { 359_950 },
    elevation: 30_000,
  })

  report = calm_report(kept_upright(tipper), pass)
  expect not report.plan.fits and unwinds(report.plan) == [] and report.losses == []
}

test "a dish gives up no signal from a satellite that it could track by waiting at a limit" (
  seed: Int,
) {
  var rng = random.new(seed)
  drawn = stiffened_mount(draw_mount(edit rng))
  low = drawn.azimuth.travel.min
  travel = Span { min: low, max: low + 360_000 - rng.below(2) * rng.below(2_000) }
  mount = Mount { ..drawn, azimuth: Axis { ..drawn.azimuth, travel } }

  // The satellite drifts out from 2 degrees inside a limit, and stops up to a half beamwidth past
  // it.
  (limit, outward) = each((travel.max, 1), (travel.min, -1))
  past = rng.between(1, mount.half_beamwidth)
  pass = List.filled_by(300, at => Direction {
    azimuth: (limit + outward * min(20 * at - 2_000, past)).floor_mod(360_000),
    elevation: 45_000,
  })

  report = calm_report(centered(with_elevation(mount, 0, 90)), pass)
  expect not report.plan.fits and unwinds(report.plan) == [] and report.losses == []
}
