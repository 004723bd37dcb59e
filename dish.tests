import ./src/mount { Axis, Frame, Span }

// Each motor stops 0.31 degrees short of its limits.
const azimuth_axis = Axis {
  travel: Span { min: -90_000, max: 360_000 },
  max_speed: 6_000,
  max_acceleration: 3_000,
  slack: 20,
  frame: Frame { frequency: 3_000, damping: 100, wind_bend: 40, max_bend: 300 },
}

const station = Mount {
  azimuth: azimuth_axis,
  elevation: Axis { ..azimuth_axis, travel: Span { min: 5_000, max: 90_000 }, max_speed: 3_000 },
  half_beamwidth: 100,
}

// Makes a position from whole degrees.
fn place(azimuth: Int, elevation: Int) -> Position {
  Position { azimuth: azimuth * 1000, elevation: elevation * 1000 }
}

// A pass at a steady rate, which is in millidegrees a second. It starts at whole degrees.
fn sweep(azimuth: Int, rate: Int, seconds: Int, elevation: Int = 30) -> List<Direction> {
  List.filled_by(seconds, at => Direction {
    azimuth: (azimuth * 1000 + rate * at).floor_mod(360_000),
    elevation: elevation * 1000,
  })
}

test "a new dish is where it was put, and its cables are twisted from the middle of the travel" {
  dish = Dish.new(station, place(-45, 30))
  expect dish.position() == place(-45, 30) and dish.cable_twist() == -180_000
}

test "a dish that's put on its limits starts as near as its motors go" {
  expect Dish.new(station, place(-90, 90)).position()
    == Position { azimuth: -89_690, elevation: 89_690 }
}

test "a mount with no room to move is refused" {
  cramped = Axis {
    ..azimuth_axis,
    travel: each(Span { min: 0, max: 619 }, Span { min: 9_000, max: 0 }),
  }

  expect Dish.new(Mount { ..station, azimuth: cramped }, place(0, 30)) fails :no_azimuth_travel
  expect Dish.new(Mount { ..station, elevation: cramped }, place(0, 0)) fails :no_elevation_travel
}

test "a start outside the travel is refused" {
  expect Dish.new(station, each(place(361, 30), place(0, 4))) fails :start_outside_travel
}

test "a plan starts from where the dish is" {
  expect Dish.new(station, place(0, 30)).plan(sweep(300, 100, 60)).starting_turn == -1
  expect Dish.new(station, place(200, 30)).plan(sweep(300, 100, 60)).starting_turn == 0
}
