import /tests/support/mounts { tipper }
import /tests/support/passes { near_miss, overhead }

test "a crossing is quicker than a swing, by more the nearer the pass is to the zenith" {
  (pass, start, length, swinging) =
    each((overhead(), 59, 2, 32), (near_miss(1.0), 56, 10, 27), (near_miss(2.0), 55, 13, 24))
  expect find(pass, tipper) == Crossing { start, length }
  expect swing(pass, tipper) == swinging
}

test "a second is fast only if the azimuth goes further than the top speed, the short way" {
  (azimuths, expected): (List<Int>, Size?) = each(
    ([], none),
    ([0], none),
    ([0, 360_000, 6_000, 0, 354_000], none),
    ([0, 6_000, 12_001, 100_000], 1),
    ([3_000, 356_999], 0),
  )

  pass = azimuths.map(azimuth => Direction { azimuth, elevation: 30_000 })
  expect fast_second(pass, tipper) == expected
  if expected is none {
    expect find(pass, tipper) is none and swing(pass, tipper) == 0
  }
}

test "there's no crossing if the pass has no direction for it to end at" {
  expect find(overhead()[..61], tipper) is none
  expect find(overhead()[..62], tipper) == Crossing { start: 59, length: 2 }
}

test "a swing that the pass has no time for lasts for the rest of it" {
  (size, seconds) = each((61, 2), (70, 11), (91, 32), (92, 32))
  expect swing(overhead()[..size], tipper) == seconds
}

test "a crossing waits for the slower motor" {
  // The elevation has 120 degrees to go, and the azimuth none.
  pass = List.filled_by(60, at => Direction { azimuth: min(at, 1) * 180_000, elevation: 30_000 })
  expect find(pass, tipper) == Crossing { start: 0, length: 41 }
}
