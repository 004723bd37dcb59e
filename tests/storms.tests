// When the dish retreats from the wind, how soon it stows, and where it goes afterwards.

import random { Rng }
import /dish { Dish, pedestal_of }
import /src/motor { Motor }
import /src/mount { Axis, Position }
import /src/report { Loss }
import /src/sky { Wind }
import /src/storm { Retreat }
import ./support/calls { follow_in_calm, idle }
import ./support/measures { slew_time }
import ./support/mounts { draw_mount, draw_position, gapped, place, station, tipper }
import ./support/passes { across_north, draw_pass, sweep }
import ./support/weather { blowing, calls_for_shelter, draw_winds }

// **Retreats.**

test "a gust sends the dish to its storm position until the calm has lasted, and then it returns" {
  var dish = Dish.new(station, place(60, 30))
  winds = blowing(0, 10) + blowing(25, 1) + blowing(16, 9) + blowing(0, 80)
  report = dish.follow([], sweep(60, 0, 100), winds)

  // The elevation takes 59.69 / 3 seconds each way, and 1 more to start and stop.
  expect report.retreats == [Retreat { start: 10, end: 50, stowed_at: 30 }]
  expect report.seconds[49].position == Position { azimuth: 10, elevation: 89_680 }
  expect report.losses
    == [Loss { start: 10, end: 50, reason: :storm }, Loss { start: 50, end: 71, reason: :slewing }]
}

test "after a storm the dish goes back to its tipped pass, and rests where that ends" {
  var dish = Dish.new(tipper, place(180, 90))
  winds = blowing(0, 50) + blowing(25, 5) + blowing(0, 145)
  report = dish.follow(blowing(0, 100), across_north, winds)

  // The elevation stops 45 degrees toward its shelter. That takes a second, and coming back 16.
  expect report.losses
    == [Loss { start: 50, end: 65, reason: :storm }, Loss { start: 65, end: 82, reason: :slewing }]
  expect report.seconds[199].position == place(220, 150)
  idle(edit dish, blowing(0, 30), 30)
  expect dish.position() == place(220, 150)
}

test "a retreat in the lead-in has negative times, and may end before the dish is stowed" {
  var dish = Dish.new(station, place(300, 30))
  report = dish.follow(blowing(30, 1) + blowing(0, 99), sweep(300, 0, 10), blowing(0, 10))
  expect report.retreats == [Retreat { start: -100, end: -69, stowed_at: none }]
  expect report.tracked_seconds == 10
}

test "a storm carries over from one pass to the next" {
  var dish = Dish.new(station, place(0, 30))
  first = dish.follow([], sweep(0, 0, 20), blowing(30, 1) + blowing(0, 19))
  expect first.retreats == [Retreat { start: 0, end: 20, stowed_at: none }] and dish.is_sheltering()
  second = follow_in_calm(edit dish, sweep(0, 0, 20), lead_in: 5)
  expect second.retreats == [Retreat { start: -5, end: 6, stowed_at: -5 }]
  expect not dish.is_sheltering()
}

test "the retreats are those that the weather calls for, however it's split into calls" (
  seed: Int,
) {
  var rng = random.new(seed)
  mount = draw_mount(edit rng)
  var dish = Dish.new(mount, draw_position(edit rng, mount)), speeds = List<Int>()
  for _ in 0..3 {
    (lead_in, size) = (rng.below(20), rng.below(2) * rng.below(20))
    weather = List.filled_by(lead_in + size, _ => Wind { speed: draw_gust(edit rng), from: 0 })
    pass = draw_pass(edit rng, draw_position(edit rng, mount), size)
    retreats = dish.follow(weather[..lead_in], pass, weather[lead_in..]).retreats
    for at, wind in weather {
      speeds.push(wind.speed)
      count = retreats.count(retreat => retreat.start <= at - lead_in < retreat.end)
      expect count == if calls_for_shelter(speeds, mount.storm) { 1 } else { 0 }
    }

    expect dish.is_sheltering() == calls_for_shelter(speeds, mount.storm)
  }
}

// A speed that's mostly calm, and always on the edge of one of a drawn mount's rules.
fn draw_gust(edit rng: Rng) -> Int {
  if rng.chance(0.75) { 15_000 } else { [15_001, 24_999, 25_000][rng.below(3)] }
}

test "in a storm, the dish takes the time that its motors need to stow, and then stays there" (
  seed: Int,
) {
  var rng = random.new(seed)
  mount = draw_mount(edit rng)
  var dish = Dish.new(mount, draw_position(edit rng, mount))
  is_moving = each(false, true)
  if is_moving {
    _ = follow_in_calm(edit dish, draw_pass(edit rng, dish.position(), 8), lead_in: 0)
  }

  shelter = mount.storm.position
  needed = max(
    time_to_reach(mount.azimuth, pedestal_of(dish).azimuth.motor, shelter.azimuth),
    time_to_reach(mount.elevation, pedestal_of(dish).elevation.motor, shelter.elevation),
  )

  // The pass begins at any time in the storm, and the wind is never calm.
  seconds = needed.to_int_clamped(0, 1_000) + 5
  weather = blowing(25, 1) + draw_winds(edit rng, 15_001, 40_000, seconds - 1)
  lead_in = rng.below(seconds)
  pass = draw_pass(edit rng, draw_position(edit rng, mount), seconds - lead_in)
  report = dish.follow(weather[..lead_in], pass, weather[lead_in..])

  [retreat] = report.retreats else panic("not one retreat")
  expect retreat.start == -lead_in and retreat.end == pass.size
  stowed_at = retreat.stowed_at else panic("never stowed")

  // The formula is for smooth motion, which steps can beat or miss by a few hundredths of a second.
  // A motor that's already going the right way beats it by more, since it needn't stop first.
  expect F64(stowed_at - retreat.start) <= needed + 0.05
  if not is_moving { expect F64(stowed_at - retreat.start + 1) >= needed - 0.05 }

  for second in report.seconds[max(stowed_at, 0)..] {
    expect is_stowed(mount.azimuth, second.position.azimuth, shelter.azimuth)
    expect is_stowed(mount.elevation, second.position.elevation, shelter.elevation)
  }
}

// The seconds that a motor needs to stop, and then to go as near to an angle as it can.
fn time_to_reach(axis: Axis, motor: Motor, angle: Int) -> F64 {
  goal = F64(angle.clamp(axis.reach().min, axis.reach().max))
  (position, speed) = (F64(motor.position) / 1e6, F64(motor.speed) / 1e4)
  braking = speed.abs() / F64(axis.max_acceleration)
  braking + slew_time(axis, (goal - (position + speed * braking / 2.0)).abs())
}

// Whether only the slack and the bend keep the dish from where its motor should stop.
fn is_stowed(axis: Axis, angle: Int, shelter: Int) -> Bool {
  (angle - shelter.clamp(axis.reach().min, axis.reach().max)).abs() <= axis.margin()
}

// **With no pass to go back to.**

test "with no pass to follow, the dish stays in its storm position after each storm" {
  var dish = Dish.new(station, place(60, 30))
  squall = blowing(30, 5) + blowing(0, 95)
  expect dish.follow(squall + squall, [], []).retreats == [
    Retreat { start: -200, end: -165, stowed_at: -180 },
    Retreat { start: -100, end: -65, stowed_at: -100 },
  ]

  expect dish.position() == Position { azimuth: 10, elevation: 89_680 }
}

test "with no pass to follow, a dish that's sheltering when a call ends goes on to its shelter" {
  // The retreat lasts 31 seconds, and the azimuth needs 52.
  weather = blowing(30, 1) + blowing(0, 99)
  split = each(1, 30, 31)
  var dish = Dish.new(station, place(300, 30))
  _ = dish.follow(weather[..split], [], [])
  expect dish.is_sheltering()
  _ = dish.follow(weather[split..], [], [])
  expect dish.position() == Position { azimuth: 10, elevation: 89_680 }
}

const short_storm = blowing(25, 5) + blowing(0, 195)

test "after a short storm, the dish comes to rest in its storm position however often it's called" {
  var dish = Dish.new(gapped, place(20, 10))
  idle(edit dish, short_storm, each(200, 1))
  expect dish.position() == place(180, 90)
}

test "the dish goes on to its storm position, even if the retreat ended in an earlier call" {
  var dish = Dish.new(gapped, place(20, 10))
  expect dish.follow(short_storm[..20], [], []).retreats
    == [Retreat { start: -20, end: -5, stowed_at: none }]
  expect dish.follow(short_storm[20..], [], []).retreats == []
  expect dish.position() == place(180, 90)
}

test "after the next pass, the dish doesn't go back to its storm position" {
  var dish = Dish.new(gapped, place(20, 10))
  idle(edit dish, short_storm, 200)
  _ = follow_in_calm(edit dish, sweep(100, 0, 10), lead_in: 100)
  idle(edit dish, blowing(0, 60), 60)
  expect dish.position() == place(100, 30)
}
