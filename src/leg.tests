const northward = [
  Direction { azimuth: 358_000, elevation: 30_000 },
  Direction { azimuth: 359_500, elevation: 30_400 },
  Direction { azimuth: 1_500, elevation: 30_100 },
]

test "a leg moves with the satellite, whether or not the plan unwinds at its end" {
  azimuths: List<Heading> = [358_000, each(359_500, -500, -360_500), 1_500]
  expect Leg.of(northward, azimuths, 0) == Leg {
    azimuth: Sweep { from: 358_000, by: 1_500 },
    elevation: Sweep { from: 30_000, by: 400 },
  }

  expect Leg.of(northward, azimuths, 1).azimuth == Sweep { from: azimuths[1], by: 2_000 }
}

test "the last leg carries on at the satellite's rate, even straight after an unwind" {
  expect Leg.of(northward, [358_000, 359_500, 1_500], 2) == Leg {
    azimuth: Sweep { from: 1_500, by: 2_000 },
    elevation: Sweep { from: 30_100, by: -300 },
  }
}

test "a step of exactly half a turn goes the way that was planned" {
  pass = [90_000, 270_000].map(azimuth => Direction { azimuth, elevation: 89_000 })
  expect Leg.of(pass, [90_000, 270_000], 0).azimuth.by == 180_000
  expect Leg.of(pass, [90_000, -90_000], 0).azimuth.by == -180_000
}
