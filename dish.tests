import random
import ./src/mount { Frame, Span, Storm }
import ./tests/support/calls { follow_in_calm, idle }
import ./tests/support/measures { cosine, rounding, separation }
import ./tests/support/mounts {
  axis, degrees, draw_mount, draw_position, kept_upright, place, springy, station, stiffened_mount,
  tipper,
}
import ./tests/support/passes { draw_pass, flyover, sweep }
import ./tests/support/weather { blowing, draw_winds }

test "a new dish is where it was put, and its cables are twisted from the middle of the travel" {
  dish = Dish.new(station, place(-45, 30))
  expect dish.position() == place(-45, 30) and dish.cable_twist() == -180_000
}

test "a dish that's put on its limits starts as near as its motors go" {
  expect Dish.new(station, place(-90, 90)).position()
    == Position { azimuth: -89_690, elevation: 89_690 }
}

test "a mount with no room to move is refused" {
  cramped = Axis {
    ..station.azimuth,
    travel: each(Span { min: 0, max: 619 }, Span { min: 9_000, max: 0 }),
  }

  expect Dish.new(Mount { ..station, azimuth: cramped }, place(0, 30)) fails :no_azimuth_travel
  expect Dish.new(Mount { ..station, elevation: cramped }, place(0, 0)) fails :no_elevation_travel
}

test "a start outside the travel is refused" {
  expect Dish.new(station, each(place(361, 30), place(0, 4))) fails :start_outside_travel
}

test "a plan starts from where the dish is" {
  expect Dish.new(station, place(0, 30)).plan(sweep(300, 100, 60)).starting_turn == -1
  expect Dish.new(station, place(200, 30)).plan(sweep(300, 100, 60)).starting_turn == 0
}

test "a slow pass is followed to within the slack, on the turn that was planned" {
  var dish = Dish.new(station, place(300, 80))
  report = follow_in_calm(edit dish, sweep(330, 500, 120, elevation: 60))
  expect report.plan.starting_turn == -1

  // The gears trail by 10 in each axis, and at this elevation the azimuth's share is halved.
  expect report.seconds[5..].all(second => second.pointing_error.is_near(125.0.sqrt(), 0.6))
  expect report.seconds[119].position == Position { azimuth: 29_990, elevation: 60_010 }
  expect report.seconds[119].cable_twist == -105_010
  expect dish.position() == report.seconds[119].position
}

test "a dish falls behind a pass that's faster than its motor" {
  var dish = Dish.new(station, place(0, 30))
  seconds = follow_in_calm(edit dish, sweep(0, 10_000, 20)).seconds
  expect seconds[19].position.azimuth - seconds[9].position.azimuth == 60_000
  expect seconds[19].pointing_error > 60_000.0
}

test "in the lead-in, each motor covers just its top speed in each second" {
  var dish = Dish.new(station, place(0, 10))
  _ = follow_in_calm(edit dish, sweep(200, 0, 1, elevation: 80), lead_in: 9)
  before = dish.position()
  _ = follow_in_calm(edit dish, sweep(200, 0, 1, elevation: 80), lead_in: 9)
  expect dish.position().azimuth - before.azimuth == 10 * 6_000
  expect dish.position().elevation - before.elevation == 10 * 3_000
}

test "the wind bends the dish by the square of its speed, and away from where it comes from" {
  // At 60 degrees of elevation, the dish feels half of the wind's push.
  (speed, from, azimuth, elevation) =
    each((10, 90, -20, 0), (10, 270, 20, 0), (10, 0, 0, 20), (15, 180, 0, -45))

  var dish = Dish.new(station, place(0, 60))
  for _ in 0..3 { _ = dish.follow(blowing(speed, 10, from), [], []) }
  expect dish.position() == Position { azimuth, elevation: 60_000 + elevation }
}

test "a pass may last one second" {
  var dish = Dish.new(station, place(10, 30))
  expect follow_in_calm(edit dish, sweep(10, 0, 1)).seconds[0].pointing_error < 0.001
}

test "a pass that's well to one side is tracked throughout" {
  var dish = Dish.new(station, place(0, 30))
  report = follow_in_calm(edit dish, flyover(200.0))
  expect report.tracked_seconds == 300 and report.losses == []
}

test "a second that starts and ends on the satellite is lost if the beam leaves it in between" {
  // With no damping, a gust swings the frame out to twice its bend and back in just one second.
  frame = Frame { frequency: 1_000, damping: 0, wind_bend: 80, max_bend: 300 }
  var dish =
    Dish.new(Mount { ..station, elevation: Axis { ..station.elevation, frame } }, place(0, 30))
  [second] = dish.follow([], sweep(0, 0, 1), blowing(10, 1)).seconds else panic("not one second")
  expect second.position == place(0, 30)
  expect second.lost == :flexing and second.pointing_error.is_near(80.0 * (3.0).sqrt(), 0.1)
}

test "a storm rule that can't work is refused" {
  unreachable = Mount { ..station, storm: Storm { ..station.storm, position: place(0, 91) } }
  expect Dish.new(unreachable, place(0, 30)) fails :storm_position_outside_travel
  restless = Mount { ..station, storm: Storm { ..station.storm, calm_wind: 25_000 } }
  expect Dish.new(restless, place(0, 30)) fails :calm_not_below_retreat
}

// A lead-in and a pass, in which anything may change from one second to the next.
type Job {
  lead_in: List<Wind> where it.size <= 20,
  pass: List<(Direction, Wind)> where it.size <= 20,
}

type Jobs = List<Job> where it.size <= 3

// Gives a generated axis enough travel to be accepted, by taking away some of its play.
fn usable(axis: Axis) -> Axis {
  (a, b) = (axis.travel.min, axis.travel.max)
  ordered = Axis { ..axis, travel: Span { min: min(a, b), max: max(a, b) } }
  if ordered.has_room() { return ordered }
  Axis { ..ordered, slack: 0, frame: Frame { ..axis.frame, max_bend: (b - a).abs() / 3 / 2 } }
}

test "any mount keeps its limits and its count in any weather" (drawn: Mount, jobs: Jobs) {
  (azimuth, elevation) = (usable(drawn.azimuth), usable(drawn.elevation))
  storm = Storm {
    ..drawn.storm,
    position: Position { azimuth: azimuth.travel.max, elevation: elevation.travel.max },
    retreat_wind: max(drawn.storm.retreat_wind, 1),
    calm_wind: drawn.storm.retreat_wind / 2,
  }

  start = Position { azimuth: azimuth.travel.min, elevation: elevation.travel.min }
  may_tip = drawn.may_tip and elevation.can_tip()
  var dish = Dish.new(Mount { ..drawn, azimuth, elevation, storm, may_tip }, start)
  for job in jobs {
    report = dish.follow(job.lead_in, job.pass.map(item => item.0), job.pass.map(item => item.1))
    for at, second in report.seconds {
      expect azimuth.travel.min <= second.position.azimuth <= azimuth.travel.max
      expect elevation.travel.min <= second.position.elevation <= elevation.travel.max
      expect 0.0 <= second.pointing_error <= 180_000.0

      losses = report.losses.filter(loss => loss.start <= at < loss.end)
      expect losses.size <= 1 and losses.first()?.reason == second.lost
      retreats = report.retreats.count(retreat => retreat.start <= at < retreat.end)
      expect retreats == if second.lost is some(:storm) { 1 } else { 0 }
    }
  }
}

test "the stiffest frame in the strongest wind still gives a pointing error" {
  most = Int.max_value()
  frame = Frame { frequency: most, damping: each(0, most), wind_bend: 360_000, max_bend: 300 }
  storm = Storm { ..station.storm, retreat_wind: 1 << 56 }
  var dish =
    Dish.new(Mount { ..station, azimuth: Axis { ..station.azimuth, frame }, storm }, place(0, 30))
  gale = List.filled(5, Wind { speed: (1 << 56) - 1, from: 90_000 })
  report = dish.follow([], sweep(0, 0, 10), gale + blowing(0, 5))
  expect report.seconds.all(second => second.pointing_error < 500.0)
}

test "a very stiff frame takes up its bend in a steady wind, and doesn't shake the signal away" {
  // The wind bends it by 80 cos 30, which is well inside the beam.
  frame = Frame { frequency: 1_000_000_000, damping: 1_000, wind_bend: 80, max_bend: 300 }
  var dish =
    Dish.new(Mount { ..station, elevation: Axis { ..station.elevation, frame } }, place(0, 30))
  report = dish.follow([], sweep(0, 0, 60), blowing(10, 60))
  expect report.losses == []
  expect report.seconds.all(second => second.pointing_error.is_near(69.3, 0.1))
}

test "no second's pointing error is less than its position shows" (seed: Int) {
  var rng = random.new(seed)
  mount = draw_mount(edit rng)
  var dish = Dish.new(mount, draw_position(edit rng, mount))
  pass = draw_pass(edit rng, draw_position(edit rng, mount), 60)
  lead_in = draw_winds(edit rng, 0, 10_000, rng.below(40))
  report = dish.follow(lead_in, pass, draw_winds(edit rng, 0, each(10_000, 26_000), 60))

  last = (2 * pass[59].azimuth - pass[58].azimuth, 2 * pass[59].elevation - pass[58].elevation)
  for at, second in report.seconds {
    satellite = if at < 59 { (pass[at + 1].azimuth, pass[at + 1].elevation) } else { last }
    miss = separation((second.position.azimuth, second.position.elevation), satellite)
    expect miss <= second.pointing_error + rounding
    if second.lost is none { expect miss <= F64(mount.half_beamwidth) + rounding }
  }
}

test "a dish that's standing still is as far off as the satellite gets" (seed: Int) {
  var rng = random.new(seed)
  mount = stiffened_mount(draw_mount(edit rng))
  var dish = Dish.new(mount, mount.storm.position)
  beam = (mount.storm.position.azimuth, mount.storm.position.elevation)
  pass = draw_pass(edit rng, draw_position(edit rng, mount), 20)
  report = dish.follow([], pass, blowing(30, 20))
  for at in 0..19 {
    from = (pass[at].azimuth, pass[at].elevation)
    to = (pass[at + 1].azimuth, pass[at + 1].elevation)
    expected = furthest(separation(beam, from), separation(beam, to), separation(from, to))
    expect report.seconds[at].pointing_error.is_near(expected, 0.01)
  }
}

// The furthest that a satellite is from a still beam at any of 100 steps along a straight line.
// It's worked out from how far off the line starts and ends, and the angle between its ends.
fn furthest(start: F64, end: F64, length: F64) -> F64 {
  var least = 1.0
  for step in 1..=100 {
    (gone, left) = (F64(step) / 100.0, F64(100 - step) / 100.0)
    range = (left * left + gone * gone + 2.0 * left * gone * cosine(length)).sqrt()
    least = min(least, (left * cosine(start) + gone * cosine(end)) / range)
  }

  max(least, -1.0).acos().to_degrees() * 1000.0
}

test "a gentle pass inside the limits is followed along its plan, and tracked throughout" (
  seed: Int,
) {
  var rng = random.new(seed)
  drawn = draw_mount(edit rng)

  // The slack and the bend, and what a motor loses while it gets up to the satellite's speed.
  (azimuth_play, elevation_play) = (drawn.azimuth.margin(), drawn.elevation.margin())
  mount = Mount { ..drawn, half_beamwidth: azimuth_play + elevation_play + 200 }
  travel = mount.azimuth.travel
  start = rng.between(travel.min + 20_000, travel.max - 20_000)
  (rate, climb) = (rng.between(-500, 500), rng.between(-300, 300))
  pass = List.filled_by(30, at => Direction {
    azimuth: (start + rate * at).floor_mod(360_000),
    elevation: 45_000 + climb * at,
  })

  var dish = Dish.new(mount, draw_position(edit rng, mount))
  report = dish.follow(blowing(0, 150), pass, draw_winds(edit rng, 0, 24_999, 30))
  expect report.plan.fits and report.tracked_seconds == 30
  for at in 2..30 {
    position = report.seconds[at].position
    expect (position.azimuth - (report.plan.azimuths[at] + rate)).abs() <= azimuth_play
    expect (position.elevation - (pass[at].elevation + climb)).abs() <= elevation_play
  }
}

test "a head wind lifts the beam, whichever side of the zenith the dish is on" {
  (start, elevation) = each((place(100, 30), 30_087), (place(280, 150), 149_913))
  mount = Mount {
    ..tipper,
    elevation: Axis { ..tipper.elevation, frame: springy },
    may_tip: each(false, true),
  }

  var dish = Dish.new(mount, start)
  idle(edit dish, blowing(10, 100, from: 100), 100)
  expect dish.position() == Position { ..start, elevation }
}

test "any wind bends a dish that's past 90 degrees to where it bends an upright one" (seed: Int) {
  var rng = random.new(seed)
  mount = Mount {
    ..kept_upright(tipper),
    azimuth: Axis { ..tipper.azimuth, travel: degrees(-10, 550), frame: springy },
    elevation: Axis { ..tipper.elevation, frame: springy },
  }

  (azimuth, elevation) = (rng.below(360), rng.between(1, 89))
  var upright = Dish.new(mount, place(azimuth, elevation))
  var tipped = Dish.new(mount, place(azimuth + 180, 180 - elevation))
  winds = blowing(rng.below(22), 20, from: rng.below(360))
  idle(edit upright, winds, 20)
  idle(edit tipped, winds, 20)

  // Each position is rounded to a millidegree.
  expect (tipped.position().azimuth - 180_000 - upright.position().azimuth).abs() <= 1
  expect (180_000 - tipped.position().elevation - upright.position().elevation).abs() <= 1
}

test "a mount that may tip is refused unless its elevation's motor can go to both sides of 90" {
  (min, max, has_room) =
    each((0, 90_500, false), (89_500, 180_000, false), (0, 90_501, true), (89_499, 180_000, true))

  mount = Mount {
    ..tipper,
    elevation: Axis { ..tipper.elevation, travel: Span { min, max }, frame: springy },
  }

  _ = Dish.new(Mount { ..mount, may_tip: false }, place(180, 90))
  if has_room {
    _ = Dish.new(mount, place(180, 90))
  } else {
    expect Dish.new(mount, place(180, 90)) fails :no_room_to_tip
  }
}

test "having no room to tip is the last reason to refuse a mount" {
  restless = Mount { ..station, storm: Storm { ..station.storm, calm_wind: 25_000 }, may_tip: true }
  expect Dish.new(restless, place(0, 30)) fails :calm_not_below_retreat
}

pub fn pedestal_of(dish: Dish) -> Pedestal { dish.pedestal }

pub fn set_resting_place(edit dish: Dish, position: Position) { dish.resting_place = position }

// A dish that's in just the same state, but may not tip.
pub fn upright_copy(dish: Dish) -> Dish { Dish { ..dish, mount: kept_upright(dish.mount) } }
