// Which reason a lost second is given. Storms have their own tests.

import random
import /dish { Dish }
import /src/crossing { Crossing }
import /src/leg { Leg, Sweep }
import /src/mount { Axis, Mount, Position, Span }
import /src/report { Loss, Reason, Report }
import /src/sky { Direction, Ray }
import /src/storm { Retreat }
import ./support/calls { calm_report, follow_in_calm }
import ./support/measures { rounding, separation, unwinds }
import ./support/mounts {
  centered, draw_mount, draw_position, kept_upright, place, station, stiffened, stiffened_mount,
  tipper,
}
import ./support/passes { across_north, draw_pass, flyover, near_miss, orbit, overhead, sweep }
import ./support/weather { blowing, draw_winds }

// **Slewing, and being outrun.**

test "a dish with too short a lead-in is still slewing when the pass begins" {
  // It takes 120 / 6 seconds, and 2 more to start and stop.
  var dish = Dish.new(station, place(0, 30))
  report = follow_in_calm(edit dish, sweep(120, 0, 60), lead_in: 10)
  expect report.losses == [Loss { start: 0, end: 12, reason: :slewing }]
}

test "a dish that's on the last of its way to a still satellite is slewing, and isn't outrun" {
  // After 2 seconds the motors are just inside the beam, and the wind keeps the dish outside it.
  var dish = Dish.new(station, Position { azimuth: 26_189, elevation: 28_636 })
  report = dish.follow([], sweep(30, 0, 20), blowing(10, 20, from: 90))
  expect report.losses == [Loss { start: 0, end: 3, reason: :slewing }]
}

test "a dish that sets out from rest is never outrun by a still satellite" (seed: Int) {
  var rng = random.new(seed)
  mount = draw_mount(edit rng)
  travel = mount.azimuth.travel
  satellite = Direction {
    azimuth: rng.between(travel.min + 5_000, travel.max - 5_000).floor_mod(360_000),
    elevation: rng.between(15_000, 75_000),
  }

  // It starts a few beamwidths off, so that a second often begins just as it arrives.
  planned = Dish.new(mount, mount.storm.position).plan([satellite]).azimuths[0]
  off = 3 * mount.half_beamwidth
  start = Position {
    azimuth: (planned + rng.between(-off, off)).clamp(travel.min, travel.max),
    elevation: satellite.elevation + rng.between(-off, off),
  }

  var dish = Dish.new(mount, start)
  report = dish.follow([], List.filled(5, satellite), draw_winds(edit rng, 0, 24_999, 5))
  expect report.losses.all(loss => loss.reason is :slewing | :gear_slack | :flexing)
}

test "a dish that points at the satellite from the wrong pose is slewing, and isn't outrun" {
  // The satellite gains on the azimuth's motor while that gets up to speed. Later it turns back
  // faster than the motor can.
  var dish = Dish.new(tipper, place(350, 30))
  report = follow_in_calm(edit dish, sweep(350, -2_000, 60) + sweep(230, 2_000, 80), lead_in: 0)
  expect report.plan.starts_tipped
  expect report.losses.map(loss => (loss.start, loss.reason)) == [(0, :slewing), (60, :outrun)]
}

test "an overhead pass outruns the azimuth's motor, which needs 30 seconds to turn round" {
  var dish = Dish.new(station, place(0, 30))
  [loss] = follow_in_calm(edit dish, flyover(10.0)).losses else panic("not one loss")
  expect loss.reason == :outrun and 143 <= loss.start <= 148 and 170 <= loss.end <= 176
}

test "a dish that picks up a satellite just before it's overhead is then outrun, and isn't slewing" {
  // So near the zenith, the satellite is in the beam while the azimuth is still degrees behind.
  var dish = Dish.new(Mount { ..station, half_beamwidth: 1_000 }, place(190, 85))
  report = follow_in_calm(edit dish, flyover(10.0)[135..], lead_in: 0)
  expect report.losses.map(loss => loss.reason) == [:slewing, :outrun]
}

test "a dish that falls behind a satellite that it was tracking is outrun" (seed: Int) {
  var rng = random.new(seed)
  drawn = draw_mount(edit rng)
  mount = Mount {
    ..drawn,
    azimuth: Axis { ..stiffened(drawn.azimuth), travel: Span { min: -720_000, max: 720_000 } },
    elevation: Axis { ..stiffened(drawn.elevation), travel: Span { min: 0, max: 180_000 } },
  }

  // The dish starts near the satellite, in the last seconds before it's overhead.
  pass = flyover(F64(rng.between(1, 20)))[rng.between(140, 149)..160]
  azimuth = pass[0].azimuth + rng.between(-9_000, 9_000)
  var dish = Dish.new(mount, Position { azimuth, elevation: pass[0].elevation })
  report = follow_in_calm(edit dish, pass, lead_in: 0)
  lags = List.filled_by(pass.size - 1, at => {
    position = report.seconds[at].position
    max(
      (position.azimuth - report.plan.azimuths[at + 1]).abs(),
      (position.elevation - pass[at + 1].elevation).abs(),
    )
  })

  for at in 1..lags.size {
    if report.seconds[at - 1].lost is none and lags[at] > lags[at - 1] {
      expect report.seconds[at].lost is none | some(:outrun)
    }
  }
}

// **After an unwind or a crossing.**

// Its azimuth is slow to start and stop, so it can swing past a satellite that's speeding up.
const sluggish = centered(Mount {
  ..kept_upright(tipper),
  azimuth: Axis {
    ..tipper.azimuth,
    travel: Span { min: -189_500, max: 189_500 },
    max_acceleration: 500,
  },
})

test "a dish that swings past the satellite as an unwind ends is unwinding, and isn't outrun" {
  report = calm_report(sluggish, orbit(242, 150))
  expect report.seconds.size == 587
  expect report.losses == [
    Loss { start: 229, end: 303, reason: :unwinding },
    Loss { start: 304, end: 307, reason: :unwinding },
  ]
}

test "after an unwind, a dish isn't outrun until it has kept with the satellite for a second" (
  seed: Int,
) {
  var rng = random.new(seed)
  azimuth = Axis { ..sluggish.azimuth, max_acceleration: rng.between(200, 1_000) }
  mount = Mount { ..sluggish, azimuth, half_beamwidth: rng.between(100, 1_500) }
  bearing = 180 + each(1, -1) * rng.between(30, 70)
  report = calm_report(mount, orbit(bearing, rng.between(80, 250))[100..400])
  for start in unwinds(report.plan) {
    var has_kept_with_it = false
    for at in start..report.seconds.size - 1 {
      if is_on_aim(report, at - 1, mount) and is_on_aim(report, at, mount) {
        has_kept_with_it = true
      }

      if not has_kept_with_it { expect report.seconds[at].lost is not some(:outrun) }
    }
  }
}

// Whether a rigid dish ends a second on the planned turn, with the satellite in its beam or each
// axis that near to its aim.
fn is_on_aim(report: Report, at: Int, mount: Mount) -> Bool {
  position = report.seconds[at].position
  aim = (report.plan.azimuths[at + 1], report.plan.elevations[at + 1])
  off = separation((position.azimuth, position.elevation), aim)
  lag = max((position.azimuth - aim.0).abs(), (position.elevation - aim.1).abs())
  lag <= 180_000 and min(off, F64(lag)) <= F64(mount.half_beamwidth) + rounding
}

test "a dish that has caught the satellite since it unwound can be outrun again" {
  report = calm_report(kept_upright(tipper), across_north + sweep(40, 10_000, 6))
  expect report.losses.map(loss => (loss.start, loss.reason)) == [(100, :unwinding), (200, :outrun)]
}

test "a storm in the middle of an unwind is followed by slewing" {
  var dish = Dish.new(kept_upright(tipper), place(180, 90))
  winds = blowing(0, 110) + blowing(25, 1) + blowing(0, 89)
  report = dish.follow(blowing(0, 300), across_north, winds)
  expect report.losses == [
    Loss { start: 100, end: 110, reason: :unwinding },
    Loss { start: 110, end: 121, reason: :storm },
    Loss { start: 121, end: 158, reason: :slewing },
  ]

  expect report.retreats == [Retreat { start: 110, end: 121, stowed_at: none }]
}

test "a loss while the azimuth turns back is put down to the crossing, however wide the beam is" {
  mount = Mount { ..tipper, half_beamwidth: 10 * each(1..110) }

  // A narrow beam also loses the first second, while the motors get up to the satellite's speed.
  expect calm_report(mount, near_miss(1.0)).losses
    .all(loss => loss.reason == :crossing or loss.end == 1)
}

test "a storm that ends in a crossing is followed by that crossing, and a longer one by slewing" {
  (gust, reason) = each((54, Reason.crossing), (55, :slewing))
  var dish = Dish.new(tipper, place(180, 90))
  winds = blowing(0, gust) + blowing(25, 1) + blowing(0, 120 - gust)
  losses = dish.follow(blowing(0, 100), near_miss(1.0), winds).losses
  expect losses.map(loss => (loss.start, loss.reason)) == [(gust, :storm), (gust + 11, reason)]
}

test "a dish that has caught the satellite since it crossed can be outrun again" {
  pass = overhead()[..100] + sweep(280, 10_000, 6, elevation: 70)
  report = calm_report(tipper, pass)
  expect report.plan.crossing == Crossing { start: 59, length: 2 }
  expect report.losses == [Loss { start: 99, end: 106, reason: :outrun }]
}

// **Limits.**

test "a satellite that's below the elevation's limit is lost to that limit" {
  var dish = Dish.new(station, place(0, 30))
  setting = List.filled_by(100, at => Direction { azimuth: 0, elevation: 10_000 - 100 * at })
  expect follow_in_calm(edit dish, setting).losses
    == [Loss { start: 47, end: 100, reason: :travel_limit }]
}

test "braking for a limit is blamed on the limit" {
  // The satellite is within reach until second 20, but the motor needs 4 degrees to stop.
  narrow = Mount {
    ..station,
    azimuth: Axis { ..station.azimuth, travel: Span { min: -10_000, max: 101_000 } },
  }

  var dish = Dish.new(narrow, place(0, 30))
  report = follow_in_calm(edit dish, sweep(0, 5_000, 25))
  expect report.losses.last() == Loss { start: 19, end: 25, reason: :travel_limit }
}

test "a limit isn't blamed while the satellite is inside it and the motor is nowhere near it" {
  // The satellite races to 95 degrees, and the motor, which needs 6 to stop, is then only at 24.
  narrow = Mount {
    ..station,
    azimuth: Axis { ..station.azimuth, travel: Span { min: -10_000, max: 100_000 } },
  }

  var dish = Dish.new(narrow, place(0, 30))
  report = follow_in_calm(edit dish, sweep(0, 19_000, 6) + sweep(95, 0, 4))
  expect report.losses == [Loss { start: 0, end: 10, reason: :outrun }]
}

test "a limit that costs nothing isn't blamed for slewing, and one that keeps the beam off is" {
  (elevation, end, reason) = each((-1, 36, Reason.slewing), (-1_000, 100, :travel_limit))
  var dish = Dish.new(tipper, place(300, 0))
  pass = List.filled(100, Direction { azimuth: 100_000, elevation })
  expect follow_in_calm(edit dish, pass, lead_in: 0).losses == [Loss { start: 0, end, reason }]
}

test "a limit that costs nothing isn't blamed for an unwind, and one that keeps the beam off is" {
  (dip, losses): (Int, List<Loss>) = each(
    (-1, [Loss { start: 100, end: 158, reason: :unwinding }]),
    (
      -1_000,
      [
        Loss { start: 99, end: 119, reason: :travel_limit },
        Loss { start: 119, end: 158, reason: :unwinding },
      ],
    ),
  )

  pass = List.filled_by(200, at => Direction {
    ..across_north[at],
    elevation: if 100 <= at < 120 { dip } else { 0 },
  })

  expect calm_report(kept_upright(tipper), pass, lead_in: 300).losses == losses
}

test "a limit that costs nothing is still blamed once the dish has reached the satellite" {
  pass = List.filled_by(30, at => Direction {
    azimuth: if at < 10 { 100_000 } else { 130_000 },
    elevation: -1,
  })

  expect calm_report(tipper, pass).losses == [Loss { start: 9, end: 16, reason: :travel_limit }]
}

test "a limit is blamed for getting to a satellite only if the dish couldn't track it once there" (
  seed: Int,
) {
  var rng = random.new(seed)
  mount = stiffened_mount(draw_mount(edit rng))
  (azimuths, elevations) = (mount.azimuth.travel, mount.elevation.travel)

  // The satellite is still, and up to two half beamwidths to either side of a limit.
  off = rng.between(-2 * mount.half_beamwidth, 2 * mount.half_beamwidth)
  (azimuth, elevation) = each(
    (azimuths.min + off, 45_000),
    (azimuths.max + off, 45_000),
    (azimuths.min + 45_000, elevations.min + off),
    (azimuths.max + off, elevations.min + off),
  )

  pass = List.filled(150, Direction { azimuth: azimuth.floor_mod(360_000), elevation })
  winds = blowing(0, 100) + blowing(25, 5) + blowing(0, 45)
  var dish = Dish.new(mount, Position { ..draw_position(edit rng, mount), elevation: 70_000 })
  seconds = dish.follow([], pass, winds).seconds

  // It has 100 seconds to get there, and sets out again after a storm.
  reason = if seconds[99].lost is none { Reason.slewing } else { :travel_limit }
  expect seconds[0].lost == reason
  expect seconds.all(second => second.lost is none | some(:storm) or second.lost == reason)
}

test "a dish that follows a steady satellite into a limit loses seconds only to that limit" (
  seed: Int,
) {
  var rng = random.new(seed)
  azimuth = Axis {
    ..station.azimuth,
    travel: Span { min: -170_000, max: 170_000 },
    max_acceleration: rng.between(1_000, 10_000),
  }

  mount = stiffened_mount(Mount { ..station, azimuth, half_beamwidth: rng.between(20, 500) })

  // It has 15 seconds to catch up, and the pass ends too soon after the limit to unwind.
  rate = each(1, -1) * rng.between(1_000, 3_500)
  start = rate.sign() * rng.between(169_000, 170_000) - 20 * rate
  pass = List.filled_by(25, at => Direction {
    azimuth: (start + rate * at).floor_mod(360_000),
    elevation: 30_000,
  })

  var dish = Dish.new(mount, Position { azimuth: start, elevation: 30_000 })
  seconds = follow_in_calm(edit dish, pass, lead_in: 0).seconds
  expect seconds[15].lost is none and seconds[24].lost is not none
  expect seconds[15..].all(second => second.lost is none | some(:travel_limit))
}

test "a limit is blamed if it keeps the beam off, and never if no motor has to brake for it" (
  seed: Int,
) {
  var rng = random.new(seed)
  mount = stiffened_mount(draw_mount(edit rng))
  var dish = Dish.new(mount, draw_position(edit rng, mount))
  pass = draw_pass(edit rng, draw_position(edit rng, mount), 40)
  report = follow_in_calm(edit dish, pass, lead_in: 0)
  for at, second in report.seconds {
    leg = Leg.of(pass, report.plan, at)
    axes = [
      (mount.azimuth, leg.azimuth, second.position.azimuth),
      (mount.elevation, leg.elevation, second.position.elevation),
    ]

    if second.lost is some(reason) and axes.any(((axis, path, _)) => stays_past(axis, path)) {
      expect reason is :travel_limit | :slewing | :unwinding
      if is_kept_off(mount, leg) { expect reason == :travel_limit }
    }

    if axes.all(((axis, path, angle)) => is_clear(axis, path, angle)) {
      expect second.lost is not some(:travel_limit)
    }
  }
}

fn stays_past(axis: Axis, path: Sweep) -> Bool {
  ends = [path.from, path.from + path.by]
  ends.all(end => end < axis.travel.min) or ends.all(end => end > axis.travel.max)
}

// Whether the satellite is outside the beam at every step, for a rigid dish that stands as near to
// its aim as it may go.
fn is_kept_off(mount: Mount, leg: Leg) -> Bool {
  (start, end) = leg.ends()
  List.filled_by(100, step => F64(step + 1) / 100.0).all(part => {
    beam = Ray.toward(
      nearest(mount.azimuth, leg.azimuth, part),
      nearest(mount.elevation, leg.elevation, part),
    )

    beam.angle_to(start.part_way_to(end, part)) > F64(mount.half_beamwidth)
  })
}

fn nearest(axis: Axis, path: Sweep, part: F64) -> F64 {
  (F64(path.from) + F64(path.by) * part).clamp(F64(axis.travel.min), F64(axis.travel.max))
}

// Whether the satellite stays inside the limits, and has room to stop or else the dish has. The
// dish ends the second at `angle`, so it needs room for the whole second at its top speed.
fn is_clear(axis: Axis, path: Sweep, angle: Int) -> Bool {
  ends = [path.from, path.from + path.by]
  ends.all(end => has_room(axis, end, braking_distance(axis, path.by)))
    or (ends.all(end => axis.travel.has(end))
      and has_room(axis, angle, braking_distance(axis, axis.max_speed) + 2 * axis.max_speed))
}

fn braking_distance(axis: Axis, speed: Int) -> Int { speed * speed / (2 * axis.max_acceleration) }

fn has_room(axis: Axis, angle: Int, room: Int) -> Bool {
  axis.travel.min + room < angle < axis.travel.max - room
}

// **Slack and bend.**

test "worn gears are blamed for their slack" {
  worn = Mount { ..station, azimuth: Axis { ..station.azimuth, slack: 600 } }
  var dish = Dish.new(worn, place(0, 30))

  // The motor leaves the dish behind at 20 a second, and 116 of azimuth is 100 across the sky.
  report = follow_in_calm(edit dish, sweep(0, 20, 60))
  expect report.losses == [Loss { start: 5, end: 60, reason: :gear_slack }]
}

test "a wind that bends the beam off the satellite is blamed on flexing" {
  var dish = Dish.new(station, place(0, 30))
  report = dish.follow([], sweep(0, 0, 30), blowing(0, 10) + blowing(20, 10) + blowing(0, 10))

  // The frame swings back through the beam's edge early in the second after the wind drops.
  expect report.losses == [Loss { start: 10, end: 21, reason: :flexing }]
}
