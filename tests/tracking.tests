// How closely the dish follows a pass, and the pointing error that it reports.

import random
import /dish { Dish }
import /src/mount { Axis, Frame, Mount, Position, Span, Storm }
import /src/sky { Direction, Wind }
import ./support/calls { follow_in_calm }
import ./support/measures { cosine, rounding, separation }
import ./support/mounts { draw_mount, draw_position, place, station, stiffened_mount }
import ./support/passes { draw_pass, flyover, sweep }
import ./support/weather { blowing, draw_winds }

// **The motors.**

test "a slow pass is followed to within the slack, on the turn that was planned" {
  var dish = Dish.new(station, place(300, 80))
  report = follow_in_calm(edit dish, sweep(330, 500, 120, elevation: 60))
  expect report.plan.starting_turn == -1

  // The gears trail by 10 in each axis, and at this elevation the azimuth's share is halved.
  expect report.seconds[5..].all(second => second.pointing_error.is_near(125.0.sqrt(), 0.6))
  expect report.seconds[119].position == Position { azimuth: 29_990, elevation: 60_010 }
  expect report.seconds[119].cable_twist == -105_010
  expect dish.position() == report.seconds[119].position
}

test "a pass that's well to one side is tracked throughout" {
  var dish = Dish.new(station, place(0, 30))
  report = follow_in_calm(edit dish, flyover(200.0))
  expect report.tracked_seconds == 300 and report.losses == []
}

test "a pass may last one second" {
  var dish = Dish.new(station, place(10, 30))
  expect follow_in_calm(edit dish, sweep(10, 0, 1)).seconds[0].pointing_error < 0.001
}

test "a dish falls behind a pass that's faster than its motor" {
  var dish = Dish.new(station, place(0, 30))
  seconds = follow_in_calm(edit dish, sweep(0, 10_000, 20)).seconds
  expect seconds[19].position.azimuth - seconds[9].position.azimuth == 60_000
  expect seconds[19].pointing_error > 60_000.0
}

test "in the lead-in, each motor covers just its top speed in each second" {
  var dish = Dish.new(station, place(0, 10))
  _ = follow_in_calm(edit dish, sweep(200, 0, 1, elevation: 80), lead_in: 9)
  before = dish.position()
  _ = follow_in_calm(edit dish, sweep(200, 0, 1, elevation: 80), lead_in: 9)
  expect dish.position().azimuth - before.azimuth == 10 * 6_000
  expect dish.position().elevation - before.elevation == 10 * 3_000
}

test "a gentle pass inside the limits is followed along its plan, and tracked throughout" (
  seed: Int,
) {
  var rng = random.new(seed)
  drawn = draw_mount(edit rng)

  // The slack and the bend, and what a motor loses while it gets up to the satellite's speed.
  (azimuth_play, elevation_play) = (drawn.azimuth.margin(), drawn.elevation.margin())
  mount = Mount { ..drawn, half_beamwidth: azimuth_play + elevation_play + 200 }
  travel = mount.azimuth.travel
  start = rng.between(travel.min + 20_000, travel.max - 20_000)
  (rate, climb) = (rng.between(-500, 500), rng.between(-300, 300))
  pass = List.filled_by(30, at => Direction {
    azimuth: (start + rate * at).floor_mod(360_000),
    elevation: 45_000 + climb * at,
  })

  var dish = Dish.new(mount, draw_position(edit rng, mount))
  report = dish.follow(blowing(0, 150), pass, draw_winds(edit rng, 0, 24_999, 30))
  expect report.plan.fits and report.tracked_seconds == 30
  for at in 2..30 {
    position = report.seconds[at].position
    expect (position.azimuth - (report.plan.azimuths[at] + rate)).abs() <= azimuth_play
    expect (position.elevation - (pass[at].elevation + climb)).abs() <= elevation_play
  }
}

// **The pointing error.**

test "a second that starts and ends on the satellite is lost if the beam leaves it in between" {
  // With no damping, a gust swings the frame out to twice its bend and back in just one second.
  frame = Frame { frequency: 1_000, damping: 0, wind_bend: 80, max_bend: 300 }
  var dish =
    Dish.new(Mount { ..station, elevation: Axis { ..station.elevation, frame } }, place(0, 30))
  [second] = dish.follow([], sweep(0, 0, 1), blowing(10, 1)).seconds else panic("not one second")
  expect second.position == place(0, 30)
  expect second.lost == :flexing and second.pointing_error.is_near(80.0 * (3.0).sqrt(), 0.1)
}

test "no second's pointing error is less than its position shows" (seed: Int) {
  var rng = random.new(seed)
  mount = draw_mount(edit rng)
  var dish = Dish.new(mount, draw_position(edit rng, mount))
  pass = draw_pass(edit rng, draw_position(edit rng, mount), 60)
  lead_in = draw_winds(edit rng, 0, 10_000, rng.below(40))
  report = dish.follow(lead_in, pass, draw_winds(edit rng, 0, each(10_000, 26_000), 60))

  last = (2 * pass[59].azimuth - pass[58].azimuth, 2 * pass[59].elevation - pass[58].elevation)
  for at, second in report.seconds {
    satellite = if at < 59 { (pass[at + 1].azimuth, pass[at + 1].elevation) } else { last }
    miss = separation((second.position.azimuth, second.position.elevation), satellite)
    expect miss <= second.pointing_error + rounding
    if second.lost is none { expect miss <= F64(mount.half_beamwidth) + rounding }
  }
}

test "a dish that's standing still is as far off as the satellite gets" (seed: Int) {
  var rng = random.new(seed)
  mount = stiffened_mount(draw_mount(edit rng))
  var dish = Dish.new(mount, mount.storm.position)
  beam = (mount.storm.position.azimuth, mount.storm.position.elevation)
  pass = draw_pass(edit rng, draw_position(edit rng, mount), 20)
  report = dish.follow([], pass, blowing(30, 20))
  for at in 0..19 {
    from = (pass[at].azimuth, pass[at].elevation)
    to = (pass[at + 1].azimuth, pass[at + 1].elevation)
    expected = furthest(separation(beam, from), separation(beam, to), separation(from, to))
    expect report.seconds[at].pointing_error.is_near(expected, 0.01)
  }
}

// The furthest that a satellite is from a still beam at any of 100 steps along a straight line.
// It's worked out from how far off the line starts and ends, and the angle between its ends.
fn furthest(start: F64, end: F64, length: F64) -> F64 {
  var least = 1.0
  for step in 1..=100 {
    (gone, left) = (F64(step) / 100.0, F64(100 - step) / 100.0)
    range = (left * left + gone * gone + 2.0 * left * gone * cosine(length)).sqrt()
    least = min(least, (left * cosine(start) + gone * cosine(end)) / range)
  }

  max(least, -1.0).acos().to_degrees() * 1000.0
}

// **Any input at all.**

// A lead-in and a pass, in which anything may change from one second to the next.
type Job {
  lead_in: List<Wind> where it.size <= 20,
  pass: List<(Direction, Wind)> where it.size <= 20,
}

type Jobs = List<Job> where it.size <= 3

// Gives a generated axis enough travel to be accepted, by taking away some of its play.
fn usable(axis: Axis) -> Axis {
  (a, b) = (axis.travel.min, axis.travel.max)
  ordered = Axis { ..axis, travel: Span { min: min(a, b), max: max(a, b) } }
  if ordered.has_room() { return ordered }
  Axis { ..ordered, slack: 0, frame: Frame { ..axis.frame, max_bend: (b - a).abs() / 3 / 2 } }
}

test "any mount keeps its limits and its count in any weather" (drawn: Mount, jobs: Jobs) {
  (azimuth, elevation) = (usable(drawn.azimuth), usable(drawn.elevation))
  storm = Storm {
    ..drawn.storm,
    position: Position { azimuth: azimuth.travel.max, elevation: elevation.travel.max },
    retreat_wind: max(drawn.storm.retreat_wind, 1),
    calm_wind: drawn.storm.retreat_wind / 2,
  }

  start = Position { azimuth: azimuth.travel.min, elevation: elevation.travel.min }
  may_tip = drawn.may_tip and elevation.can_tip()
  var dish = Dish.new(Mount { ..drawn, azimuth, elevation, storm, may_tip }, start)
  for job in jobs {
    report = dish.follow(job.lead_in, job.pass.map(item => item.0), job.pass.map(item => item.1))
    for at, second in report.seconds {
      expect azimuth.travel.min <= second.position.azimuth <= azimuth.travel.max
      expect elevation.travel.min <= second.position.elevation <= elevation.travel.max
      expect 0.0 <= second.pointing_error <= 180_000.0

      losses = report.losses.filter(loss => loss.start <= at < loss.end)
      expect losses.size <= 1 and losses.first()?.reason == second.lost
      retreats = report.retreats.count(retreat => retreat.start <= at < retreat.end)
      expect retreats == if second.lost is some(:storm) { 1 } else { 0 }
    }
  }
}
