const northward = [
  Direction { azimuth: 358_000, elevation: 30_000 },
  Direction { azimuth: 359_500, elevation: 30_400 },
  Direction { azimuth: 1_500, elevation: 30_100 },
]

// Along an upright plan, the motors follow just the satellite's own path.
fn upright_leg(pass: [Direction], azimuths: [Heading], at: Int) -> Leg {
  plan = Plan {
    starting_turn: 0,
    fits: false,
    azimuths,
    elevations: pass.map(direction => direction.elevation),
  }

  expect Leg.planned(plan, at) == Leg.of(pass, plan, at)
  Leg.of(pass, plan, at)
}

test "a leg moves with the satellite, whether or not the plan unwinds at its end" {
  azimuths: List<Heading> = [358_000, each(359_500, -500, -360_500), 1_500]
  expect upright_leg(northward, azimuths, 0) == Leg {
    azimuth: Sweep { from: 358_000, by: 1_500 },
    elevation: Sweep { from: 30_000, by: 400 },
  }

  expect upright_leg(northward, azimuths, 1).azimuth == Sweep { from: azimuths[1], by: 2_000 }
}

test "the last leg carries on at the satellite's rate, even straight after an unwind" {
  expect upright_leg(northward, [358_000, 359_500, 1_500], 2) == Leg {
    azimuth: Sweep { from: 1_500, by: 2_000 },
    elevation: Sweep { from: 30_100, by: -300 },
  }
}

test "a step of exactly half a turn goes the way that was planned" {
  pass = [90_000, 270_000].map(azimuth => Direction { azimuth, elevation: 89_000 })
  expect upright_leg(pass, [90_000, 270_000], 0).azimuth.by == 180_000
  expect upright_leg(pass, [90_000, -90_000], 0).azimuth.by == -180_000
}
