import ./crossing { Crossing }

const northward = [
  Direction { azimuth: 358_000, elevation: 30_000 },
  Direction { azimuth: 359_500, elevation: 30_400 },
  Direction { azimuth: 1_500, elevation: 30_100 },
]

// Along an upright plan, the motors follow just the satellite's own path.
fn upright_leg(pass: [Direction], azimuths: [Heading], at: Int) -> Leg {
  plan = Plan {
    starting_turn: 0,
    fits: false,
    azimuths,
    elevations: pass.map(direction => direction.elevation),
  }

  expect Leg.planned(pass, plan, at) == Leg.of(pass, plan, at)
  Leg.of(pass, plan, at)
}

test "a leg moves with the satellite, whether or not the plan unwinds at its end" {
  azimuths: List<Heading> = [358_000, each(359_500, -500, -360_500), 1_500]
  expect upright_leg(northward, azimuths, 0) == Leg {
    azimuth: Sweep { from: 358_000, by: 1_500 },
    elevation: Sweep { from: 30_000, by: 400 },
  }

  expect upright_leg(northward, azimuths, 1).azimuth == Sweep { from: azimuths[1], by: 2_000 }
}

test "the last leg carries on at the satellite's rate, even straight after an unwind" {
  expect upright_leg(northward, [358_000, 359_500, 1_500], 2) == Leg {
    azimuth: Sweep { from: 1_500, by: 2_000 },
    elevation: Sweep { from: 30_100, by: -300 },
  }
}

test "a step of exactly half a turn goes the way that was planned" {
  pass = [90_000, 270_000].map(azimuth => Direction { azimuth, elevation: 89_000 })
  expect upright_leg(pass, [90_000, 270_000], 0).azimuth.by == 180_000
  expect upright_leg(pass, [90_000, -90_000], 0).azimuth.by == -180_000
}

const past_the_zenith = [
  Direction { azimuth: 100_000, elevation: 89_000 },
  Direction { azimuth: 240_000, elevation: 89_500 },
  Direction { azimuth: 260_000, elevation: 88_000 },
]

// A plan for that pass whose crossing ends as the last second begins.
fn crossing_plan(starts_tipped: Bool) -> Plan {
  Plan {
    starting_turn: 0,
    fits: true,
    azimuths: if starts_tipped { [280_000, 270_000, 260_000] } else { [100_000, 90_000, 80_000] },
    elevations: if starts_tipped { [91_000, 89_500, 88_000] } else { [89_000, 90_500, 92_000] },
    starts_tipped,
    crossing: Crossing { start: 0, length: 2 },
  }
}

test "in a crossing, the satellite keeps to its own path while the motors follow the plan" {
  expect Leg.of(past_the_zenith, crossing_plan(each(false, true)), 1) == Leg {
    azimuth: Sweep { from: 240_000, by: 20_000 },
    elevation: Sweep { from: 89_500, by: -1_500 },
  }

  expect Leg.planned(past_the_zenith, crossing_plan(false), 1) == Leg {
    azimuth: Sweep { from: 90_000, by: -10_000 },
    elevation: Sweep { from: 90_500, by: 1_500 },
  }
}

test "straight after a crossing, the last leg carries on at the satellite's rate in the new pose" {
  (starts_tipped, azimuth, elevation, climb) =
    each((false, 80_000, 92_000, 1_500), (true, 260_000, 88_000, -1_500))
  expect Leg.planned(past_the_zenith, crossing_plan(starts_tipped), 2) == Leg {
    azimuth: Sweep { from: azimuth, by: 20_000 },
    elevation: Sweep { from: elevation, by: climb },
  }
}
