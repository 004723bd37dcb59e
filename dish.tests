// Making a dish. The tests of what it then does are in tests/, with a file for each subject.

import ./src/mount { Span, Storm }
import ./tests/support/mounts { kept_upright, place, springy, station, tipper }
import ./tests/support/passes { sweep }

test "a new dish is where it was put, and its cables are twisted from the middle of the travel" {
  dish = Dish.new(station, place(-45, 30))
  expect dish.position() == place(-45, 30) and dish.cable_twist() == -180_000
}

test "a dish that's put on its limits starts as near as its motors go" {
  expect Dish.new(station, place(-90, 90)).position()
    == Position { azimuth: -89_690, elevation: 89_690 }
}

test "a plan starts from where the dish is" {
  expect Dish.new(station, place(0, 30)).plan(sweep(300, 100, 60)).starting_turn == -1
  expect Dish.new(station, place(200, 30)).plan(sweep(300, 100, 60)).starting_turn == 0
}

test "a mount with no room to move is refused" {
  cramped = Axis {
    ..station.azimuth,
    travel: each(Span { min: 0, max: 619 }, Span { min: 9_000, max: 0 }),
  }

  expect Dish.new(Mount { ..station, azimuth: cramped }, place(0, 30)) fails :no_azimuth_travel
  expect Dish.new(Mount { ..station, elevation: cramped }, place(0, 0)) fails :no_elevation_travel
}

test "a start outside the travel is refused" {
  expect Dish.new(station, each(place(361, 30), place(0, 4))) fails :start_outside_travel
}

test "a storm rule that can't work is refused" {
  unreachable = Mount { ..station, storm: Storm { ..station.storm, position: place(0, 91) } }
  expect Dish.new(unreachable, place(0, 30)) fails :storm_position_outside_travel
  restless = Mount { ..station, storm: Storm { ..station.storm, calm_wind: 25_000 } }
  expect Dish.new(restless, place(0, 30)) fails :calm_not_below_retreat
}

test "a mount that may tip is refused unless its elevation's motor can go to both sides of 90" {
  (min, max, has_room) =
    each((0, 90_500, false), (89_500, 180_000, false), (0, 90_501, true), (89_499, 180_000, true))

  mount = Mount {
    ..tipper,
    elevation: Axis { ..tipper.elevation, travel: Span { min, max }, frame: springy },
  }

  _ = Dish.new(Mount { ..mount, may_tip: false }, place(180, 90))
  if has_room {
    _ = Dish.new(mount, place(180, 90))
  } else {
    expect Dish.new(mount, place(180, 90)) fails :no_room_to_tip
  }
}

test "having no room to tip is the last reason to refuse a mount" {
  restless = Mount { ..station, storm: Storm { ..station.storm, calm_wind: 25_000 }, may_tip: true }
  expect Dish.new(restless, place(0, 30)) fails :calm_not_below_retreat
}

// The rest lets the tests in tests/ at a dish's private fields.

pub fn pedestal_of(dish: Dish) -> Pedestal { dish.pedestal }

pub fn set_resting_place(edit dish: Dish, position: Position) { dish.resting_place = position }

// A dish that's in just the same state, but may not tip.
pub fn upright_copy(dish: Dish) -> Dish { Dish { ..dish, mount: kept_upright(dish.mount) } }
