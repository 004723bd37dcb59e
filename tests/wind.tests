// How a wind that's short of a storm bends the dish.

import random
import /dish { Dish }
import /src/mount { Axis, Frame, Mount, Position, Storm }
import /src/sky { Wind }
import ./support/calls { idle }
import ./support/mounts { degrees, kept_upright, place, springy, station, tipper }
import ./support/passes { sweep }
import ./support/weather { blowing }

test "the wind bends the dish by the square of its speed, and away from where it comes from" {
  // At 60 degrees of elevation, the dish feels half of the wind's push.
  (speed, from, azimuth, elevation) =
    each((10, 90, -20, 0), (10, 270, 20, 0), (10, 0, 0, 20), (15, 180, 0, -45))

  var dish = Dish.new(station, place(0, 60))
  for _ in 0..3 { _ = dish.follow(blowing(speed, 10, from), [], []) }
  expect dish.position() == Position { azimuth, elevation: 60_000 + elevation }
}

test "a head wind lifts the beam, whichever side of the zenith the dish is on" {
  (start, elevation) = each((place(100, 30), 30_087), (place(280, 150), 149_913))
  mount = Mount {
    ..tipper,
    elevation: Axis { ..tipper.elevation, frame: springy },
    may_tip: each(false, true),
  }

  var dish = Dish.new(mount, start)
  idle(edit dish, blowing(10, 100, from: 100), 100)
  expect dish.position() == Position { ..start, elevation }
}

test "any wind bends a dish that's past 90 degrees to where it bends an upright one" (seed: Int) {
  var rng = random.new(seed)
  mount = Mount {
    ..kept_upright(tipper),
    azimuth: Axis { ..tipper.azimuth, travel: degrees(-10, 550), frame: springy },
    elevation: Axis { ..tipper.elevation, frame: springy },
  }

  (azimuth, elevation) = (rng.below(360), rng.between(1, 89))
  var upright = Dish.new(mount, place(azimuth, elevation))
  var tipped = Dish.new(mount, place(azimuth + 180, 180 - elevation))
  winds = blowing(rng.below(22), 20, from: rng.below(360))
  idle(edit upright, winds, 20)
  idle(edit tipped, winds, 20)

  // Each position is rounded to a millidegree.
  expect (tipped.position().azimuth - 180_000 - upright.position().azimuth).abs() <= 1
  expect (180_000 - tipped.position().elevation - upright.position().elevation).abs() <= 1
}

test "a very stiff frame takes up its bend in a steady wind, and doesn't shake the signal away" {
  // The wind bends it by 80 cos 30, which is well inside the beam.
  frame = Frame { frequency: 1_000_000_000, damping: 1_000, wind_bend: 80, max_bend: 300 }
  var dish =
    Dish.new(Mount { ..station, elevation: Axis { ..station.elevation, frame } }, place(0, 30))
  report = dish.follow([], sweep(0, 0, 60), blowing(10, 60))
  expect report.losses == []
  expect report.seconds.all(second => second.pointing_error.is_near(69.3, 0.1))
}

test "the stiffest frame in the strongest wind still gives a pointing error" {
  most = Int.max_value()
  frame = Frame { frequency: most, damping: each(0, most), wind_bend: 360_000, max_bend: 300 }
  storm = Storm { ..station.storm, retreat_wind: 1 << 56 }
  var dish =
    Dish.new(Mount { ..station, azimuth: Axis { ..station.azimuth, frame }, storm }, place(0, 30))
  gale = List.filled(5, Wind { speed: (1 << 56) - 1, from: 90_000 })
  report = dish.follow([], sweep(0, 0, 10), gale + blowing(0, 5))
  expect report.seconds.all(second => second.pointing_error < 500.0)
}
