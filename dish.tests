// Making a dish. The tests of what it then does are in tests/, with a file for each subject.

import ./src/mount { Span, Storm }
import ./tests/support/calls { calm_report }
import ./tests/support/mounts {
  degrees, kept_upright, place, springy, station, tipper, with_azimuth,
}
import ./tests/support/passes { sweep }

test "a new dish is where it was put, and its cables are twisted from the middle of the travel" {
  dish = Dish.new(station, place(-45, 30))
  expect dish.position() == place(-45, 30) and dish.cable_twist() == -180_000
}

test "a dish that's put on its limits starts as near as its motors go" {
  expect Dish.new(station, place(-90, 90)).position()
    == Position { azimuth: -89_690, elevation: 89_690 }
}

test "a plan starts from where the dish is" {
  expect Dish.new(station, place(0, 30)).plan(sweep(300, 100, 60)).starting_turn == -1
  expect Dish.new(station, place(200, 30)).plan(sweep(300, 100, 60)).starting_turn == 0
}

test "a dish that's as near to either turn takes the lower" {
  (azimuth, turn, start) = each((-80_000, -1, -260_000), (-79_999, 0, 100_000))
  mount = with_azimuth(kept_upright(tipper), -270, 270)
  from = Position { azimuth, elevation: 90_000 }
  report = calm_report(mount, sweep(100, 0, 100), from, lead_in: 300)
  expect report.plan.starting_turn == turn and report.plan.azimuths[0] == start
  expect report.tracked_seconds == 100
}

test "a mount with no room to move is refused" {
  cramped = Axis {
    ..station.azimuth,
    travel: each(Span { min: 0, max: 619 }, Span { min: 9_000, max: 0 }),
  }

  expect Dish.new(Mount { ..station, azimuth: cramped }, place(0, 30)) fails :no_azimuth_travel
  expect Dish.new(Mount { ..station, elevation: cramped }, place(0, 0)) fails :no_elevation_travel
}

test "a start outside the travel is refused" {
  expect Dish.new(station, each(place(361, 30), place(0, 4))) fails :start_outside_travel
}

test "a storm rule that can't work is refused" {
  unreachable = Mount { ..station, storm: Storm { ..station.storm, position: place(0, 91) } }
  expect Dish.new(unreachable, place(0, 30)) fails :storm_position_outside_travel
  restless = Mount { ..station, storm: Storm { ..station.storm, calm_wind: 25_000 } }
  expect Dish.new(restless, place(0, 30)) fails :calm_not_below_retreat
}

test "a mount that may tip is refused unless its elevation's motor can go to both sides of 90" {
  (min, max, has_room) =
    each((0, 90_500, false), (89_500, 180_000, false), (0, 90_501, true), (89_499, 180_000, true))

  mount = Mount {
    ..tipper,
    elevation: Axis { ..tipper.elevation, travel: Span { min, max }, frame: springy },
  }

  _ = Dish.new(Mount { ..mount, may_tip: false }, place(180, 90))
  if has_room {
    _ = Dish.new(mount, place(180, 90))
  } else {
    expect Dish.new(mount, place(180, 90)) fails :no_room_to_tip
  }
}

test "having no room to tip is the last reason to refuse a mount" {
  restless = Mount { ..station, storm: Storm { ..station.storm, calm_wind: 25_000 }, may_tip: true }
  expect Dish.new(restless, place(0, 30)) fails :calm_not_below_retreat
}

test "a mount with every fault is refused for each in turn, as they're mended" {
  var start = place(400, 45)
  var mount = Mount {
    ..tipper,
    azimuth: Axis { ..tipper.azimuth, travel: degrees(10, 0) },
    elevation: Axis { ..tipper.elevation, travel: degrees(10, 0) },
    storm: Storm { ..tipper.storm, position: start, calm_wind: 22_000 },
  }

  expect Dish.new(mount, start) fails :no_azimuth_travel
  mount.azimuth.travel = degrees(0, 360)
  expect Dish.new(mount, start) fails :no_elevation_travel
  mount.elevation.travel = degrees(0, 90)
  expect Dish.new(mount, start) fails :start_outside_travel
  start = place(180, 45)
  expect Dish.new(mount, start) fails :storm_position_outside_travel
  mount.storm.position = start
  expect Dish.new(mount, start) fails :calm_not_below_retreat
  mount.storm.calm_wind = 18_000
  expect Dish.new(mount, start) fails :no_room_to_tip
}

// Only this file can see a dish's private fields, so the tests in tests/ use them through these.

pub fn pedestal_of(dish: Dish) -> Pedestal { dish.pedestal }

pub fn set_resting_place(edit dish: Dish, position: Position) { dish.rest.place = position }

// A dish that's in just the same state, but may not tip.
pub fn upright_copy(dish: Dish) -> Dish { Dish { ..dish, mount: kept_upright(dish.mount) } }
