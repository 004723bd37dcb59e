// Where the dish rests while it has no pass, and when it parks.

import random { Rng }
import /dish { Dish, pedestal_of, set_resting_place }
import /src/mount { Mount, Position }
import /src/report { Loss, Report }
import /src/sky { Direction, Wind }
import /src/storm { Retreat }
import ./support/calls { follow_in_calm, idle }
import ./support/mounts {
  draw_mount, draw_position, draw_tipper, gapped, northern, place, stiffened_mount, tipper,
}
import ./support/passes { across_north, draw_pass, sweep }
import ./support/weather { blowing, draw_weather }

// **Resting.**

test "a dish that's moving as a pass ends comes back to that place however often it's called" {
  var dish = Dish.new(gapped, place(20, 10))
  _ = follow_in_calm(edit dish, sweep(100, 5_000, 10), lead_in: 100)
  idle(edit dish, blowing(0, 30), each(30, 1))
  expect dish.position() == place(150, 30)
}

test "with no pass, the dish rests where the last one left it, until it shelters or parks" (
  seed: Int,
) {
  var rng = random.new(seed)
  mount = stiffened_mount(draw_mount(edit rng))
  var expected = draw_position(edit rng, mount)
  var dish = Dish.new(mount, expected)
  for _ in 0..4 {
    pass = draw_pass(edit rng, draw_position(edit rng, mount), rng.below(2) * rng.below(10))
    lead_in = draw_weather(edit rng, rng.below(10))
    report = dish.follow(lead_in, pass, draw_weather(edit rng, pass.size))
    if report.seconds.last() is some(last) {
      expected = if last.lost is some(:storm) { mount.storm.position } else { last.position }
    } else if report.retreats.size > 0 {
      expected = mount.storm.position
    }

    // A reported position is rounded to the nearest millidegree, and the resting place toward zero.
    var later = copy dish
    idle(edit later, blowing(0, 200), rng.between(1, 20))
    goal = if mount.park_delay == 0 { expected } else { mount.storm.position }
    expect (later.position().azimuth - goal.azimuth).abs() <= 1
    expect (later.position().elevation - goal.elevation).abs() <= 1
  }
}

test "idle time leaves the dish the same however it's split, and so is the next report" (
  seed: Int,
) {
  var rng = random.new(seed)
  mount = draw_mount(edit rng)
  var once = Dish.new(mount, draw_position(edit rng, mount))
  var often = copy once
  for _ in 0..3 {
    weather = draw_weather(edit rng, rng.below(40))
    _ = once.follow(weather, [], [])

    // Some of the calls have no seconds at all.
    var done = 0
    while done < weather.size {
      end = min(done + rng.below(8), weather.size)
      _ = often.follow(weather[done..end], [], [])
      done = end
    }

    expect often == once
    lead_in = draw_weather(edit rng, rng.below(10))
    pass = draw_pass(edit rng, draw_position(edit rng, mount), rng.between(1, 10))
    winds = draw_weather(edit rng, pass.size)
    expect often.follow(lead_in, pass, winds) == once.follow(lead_in, pass, winds)
  }
}

// **Parking.**

const parker = Mount { ..tipper, park_delay: 20 }

const low_in_the_east = sweep(100, 0, 100, elevation: 10)

// A dish that has just followed a pass tipped, and ended it at (220, 150).
fn left_tipped(mount: Mount) -> Dish {
  var dish = Dish.new(mount, place(180, 90))
  _ = follow_in_calm(edit dish, across_north, lead_in: 100)
  dish
}

test "an idle dish rests for its park delay, and then goes to its storm position with no retreat" {
  (seconds, expected, tolerance) = each(
    (20, place(220, 150), 0),
    (21, Position { azimuth: 218_500, elevation: 148_500 }, 20),
    (30, Position { azimuth: 180_000, elevation: 121_500 }, 20),
    (60, place(180, 90), 0),
  )

  var dish = left_tipped(parker)
  expect dish.follow(blowing(0, seconds), [], []).retreats == []
  expect not dish.is_sheltering()
  expect (dish.position().azimuth - expected.azimuth).abs() <= tolerance
  expect (dish.position().elevation - expected.elevation).abs() <= tolerance
}

test "after a tipped pass that doesn't fit, the dish rests where that ends and then parks" {
  var dish = Dish.new(Mount { ..northern, park_delay: 20 }, place(0, 90))
  report = follow_in_calm(edit dish, sweep(70, 250, 600), lead_in: 300)
  expect report.plan.starts_tipped and not report.plan.fits
  expect report.losses == [Loss { start: 0, end: 80, reason: :travel_limit }]
  for (seconds, expected) in [(20, place(40, 150)), (40, place(0, 90))] {
    expect dish.follow(blowing(0, seconds), [], []).retreats == []
    expect dish.position() == expected
  }
}

test "a dish stays where the pass left it if its park delay is zero, or the longest there is" {
  var dish = left_tipped(Mount { ..parker, park_delay: each(0, 1 << 56) })
  idle(edit dish, blowing(0, 600), 600)
  expect dish.position() == place(220, 150)
}

test "a parked dish is in time for a pass at short notice, and one that never parks isn't" {
  late: List<Loss> = [Loss { start: 0, end: 18, reason: :slewing }]
  (park_delay, losses, tracked) = each((20, List<Loss>(), 100), (0, late, 82))
  var dish = left_tipped(Mount { ..parker, park_delay })
  idle(edit dish, blowing(0, 60), 60)
  report = follow_in_calm(edit dish, low_in_the_east, lead_in: 30)
  expect report.losses == losses and report.tracked_seconds == tracked
}

test "a pass takes a dish that's on its way to park from where it is, and starts the delay again" {
  var dish = left_tipped(parker)
  idle(edit dish, blowing(0, 30), 30)
  report = follow_in_calm(edit dish, low_in_the_east, lead_in: 30)
  expect report.losses == [Loss { start: 0, end: 8, reason: :slewing }]
  expect report.tracked_seconds == 92

  (seconds, expected) = each((20, place(100, 10)), (60, place(180, 90)))
  idle(edit dish, blowing(0, seconds), seconds)
  expect dish.position() == expected
}

test "a new dish parks too" {
  (seconds, expected) = each((20, place(100, 10)), (60, place(180, 90)))
  var dish = Dish.new(parker, place(100, 10))
  idle(edit dish, blowing(0, seconds), seconds)
  expect dish.position() == expected
}

test "the dish doesn't park in a lead-in that's longer than its park delay" {
  var dish = Dish.new(parker, place(100, 10))
  expect follow_in_calm(edit dish, low_in_the_east, lead_in: 600).tracked_seconds == 100
}

test "a storm that finds the dish parked is a retreat like any other, and is stowed at once" {
  var dish = left_tipped(parker)
  report = dish.follow(blowing(0, 50) + blowing(25, 5) + blowing(0, 45), [], [])
  expect report.retreats == [Retreat { start: -50, end: -35, stowed_at: -50 }]
  expect dish.position() == place(180, 90) and not dish.is_sheltering()
}

test "the park delay runs on through calls that are each too short to use it up" {
  var once = left_tipped(parker), often = left_tipped(parker)
  idle(edit once, blowing(0, 30), 30)
  idle(edit often, blowing(0, 30), each(1, 7, 20))
  expect often == once
}

// The arguments of one call of `Dish.follow`.
data Call { lead_in: List<Wind>, pass: List<Direction>, winds: List<Wind> }

// Most of these have no pass.
fn draw_call(edit rng: Rng, mount: Mount) -> Call {
  size = if rng.chance(0.3) { rng.between(1, 5) } else { 0 }
  Call {
    lead_in: draw_weather(edit rng, rng.below(15)),
    pass: draw_pass(edit rng, draw_position(edit rng, mount), size),
    winds: draw_weather(edit rng, size),
  }
}

fn Dish.answer(edit self, call: Call) -> Report { @follow(call.lead_in, call.pass, call.winds) }

fn draw_parker(edit rng: Rng) -> Mount {
  mount = if rng.chance(0.5) { draw_tipper(edit rng) } else { draw_mount(edit rng) }
  Mount { ..mount, park_delay: rng.between(1, 12) }
}

test "a dish that parks acts like one that never does, but is sent there by hand" (seed: Int) {
  var rng = random.new(seed)
  mount = draw_parker(edit rng)
  start = draw_position(edit rng, mount)
  var dish = Dish.new(mount, start), by_hand = Dish.new(Mount { ..mount, park_delay: 0 }, start)
  var idle_seconds = 0
  for _ in 0..8 {
    call = draw_call(edit rng, mount)
    report = dish.answer(call)
    if call.pass.is_empty() {
      for wind in call.lead_in {
        if idle_seconds == mount.park_delay {
          set_resting_place(edit by_hand, mount.storm.position)
        }

        idle(edit by_hand, [wind], 1)
        idle_seconds += 1
      }
    } else {
      expect report == by_hand.answer(call)
      idle_seconds = 0
    }

    expect pedestal_of(dish) == pedestal_of(by_hand)
  }
}

test "parking changes neither when the dish retreats nor which seconds a storm takes" (seed: Int) {
  var rng = random.new(seed)
  mount = draw_parker(edit rng)
  start = draw_position(edit rng, mount)
  var dish = Dish.new(mount, start), unparked = Dish.new(Mount { ..mount, park_delay: 0 }, start)
  for _ in 0..8 {
    call = draw_call(edit rng, mount)
    (report, expected) = (dish.answer(call), unparked.answer(call))
    expect report.retreats.map(retreat => (retreat.start, retreat.end))
      == expected.retreats.map(retreat => (retreat.start, retreat.end))
    expect report.losses.filter(loss => loss.reason == :storm)
      == expected.losses.filter(loss => loss.reason == :storm)
    expect dish.is_sheltering() == unparked.is_sheltering()
  }
}
