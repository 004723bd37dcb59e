import random { Rng }
import ./crossing { Crossing }
import ./mount { Axis }
import ./plan { Tilt }
import /tests/support/mounts { axis, tipper }
import /tests/support/passes { toward }

// An axis that's fast enough to cross in a short pass.
fn fast_axis(min: Int, max: Int, speed: Int = 90) -> Axis {
  axis(min, max, speed, acceleration: 360)
}

test "a crossing of exactly half a turn goes whichever way fits" {
  // The satellite darts to each side and comes back, which doesn't fit in either pose.
  pass = [0, 100, -60, 0, 0].map(azimuth => toward(azimuth, elevation: 80))
  (min, max, step) = each((-10, 190, 60_000), (-190, 10, -60_000))
  mount = Mount { ..tipper, azimuth: fast_axis(min, max), elevation: fast_axis(0, 180) }
  chosen = best_plan(pass, mount, 0)
  expect chosen.fits and chosen.azimuths == [0, step, 2 * step, 3 * step, 3 * step]
}

// The rest is a slow model of the rules in NOTES.md, which tries every route that fits, and every
// one that keeps its pose.

fn short_ways(from: Int, to: Int) -> List<Int> {
  clockwise = (to - from).floor_mod(360_000)
  [clockwise - 360_000, clockwise].filter(step => step.abs() <= 180_000)
}

fn posed(direction: Direction, is_tipped: Bool) -> (Int, Int) {
  if not is_tipped { return (direction.azimuth, direction.elevation) }
  (direction.azimuth + 180_000, 180_000 - direction.elevation)
}

fn time_for(axis: Axis, distance: Int) -> Int {
  (distance.abs() + axis.max_speed - 1) / axis.max_speed
    + (axis.max_speed + axis.max_acceleration - 1) / axis.max_acceleration
}

fn first_fast(pass: [Direction], mount: Mount) -> Int? {
  List
    .filled_by(pass.size - 1, at => short_ways(pass[at].azimuth, pass[at + 1].azimuth)[0])
    .find_where(step => step.abs() > mount.azimuth.max_speed)
}

// How long it takes to get from one pose in the fast second to another.
fn change_time(pass: [Direction], mount: Mount, before: Bool, after: Bool) -> Int? {
  fast = try first_fast(pass, mount)
  from = posed(pass[fast], before)
  seconds_of(pass[fast..]).first_where(seconds => {
    to = posed(pass[fast + seconds], after)
    time_for(mount.azimuth, short_ways(from.0, to.0)[0]) <= seconds
      and time_for(mount.elevation, to.1 - from.1) <= seconds
  })
}

// Every way to finish a plan without unwinding.
fn endings(begun: Plan, pass: [Direction]) -> List<Plan> {
  at = begun.azimuths.size - 1
  if at == pass.size - 1 { return [begun] }
  (seconds, has_crossed) = match begun.crossing {
    some(taken) => (if at == taken.start { taken.length } else { 1 }, at >= taken.start)
    none => (1, false)
  }

  (azimuth, elevation) = (begun.azimuths[at], begun.elevations[at])
  to = posed(pass[at + seconds], begun.starts_tipped != has_crossed)
  short_ways(azimuth, to.0).flat_map(turn => {
    azimuths: List<Heading> = List.filled_by(seconds, i => azimuth + turn * (i + 1) / seconds)
    elevations: List<Tilt> =
      List.filled_by(seconds, i => elevation + (to.1 - elevation) * (i + 1) / seconds)
    longer = Plan {
      ..begun,
      azimuths: begun.azimuths + azimuths,
      elevations: begun.elevations + elevations,
    }

    if azimuths.any(it => it.abs() > 720_000) { List<Plan>() } else { endings(longer, pass) }
  })
}

fn seconds_of(pass: [Direction]) -> List<Int> { List.filled_by(pass.size, at => at) }

fn is_clear(axis: Axis, angle: Int) -> Bool {
  axis.travel.min + 1_000 <= angle <= axis.travel.max - 1_000
}

fn fitting_plans(pass: [Direction], mount: Mount) -> List<Plan> {
  var plans = List<Plan>()
  for starts_tipped in [false, true] {
    var crossings: List<Crossing?> = [none]
    if change_time(pass, mount, starts_tipped, not starts_tipped) is some(length) {
      crossings.push(Crossing {
        start: first_fast(pass, mount) else panic("no fast second"),
        length,
      })
    }

    (azimuth, elevation) = posed(pass[0], starts_tipped)
    for crossing in crossings {
      for starting_turn in -2..=1 {
        begun = Plan {
          starting_turn,
          fits: true,
          azimuths: [azimuth + starting_turn * 360_000],
          elevations: [elevation],
          starts_tipped,
          crossing,
        }

        plans.append(endings(begun, pass))
      }
    }
  }

  plans.filter(other => {
    other.azimuths.all(it => mount.azimuth.travel.min <= it <= mount.azimuth.travel.max)
      and seconds_of(pass).all(at => {
        is_clear(mount.elevation, other.elevations[at])
          or not is_clear(mount.elevation, pass[at].elevation)
      })
  })
}

fn loss(other: Plan, pass: [Direction], mount: Mount) -> Int {
  near_limits = seconds_of(pass).count(at => {
    is_clear(mount.elevation, pass[at].elevation)
      and not is_clear(mount.azimuth, other.azimuths[at])
  })

  if other.crossing is some(taken) { return near_limits + 2 * taken.length }
  fast = first_fast(pass, mount) else return near_limits
  pose = other.starts_tipped
  near_limits + (change_time(pass, mount, pose, pose) else (pass.size - fast))
}

// How good a route that keeps one pose is, if none fits. Each field matters only if those before it
// tie, and less is better.
data Score { lost: Int, is_tipped: Bool, unwinds: Int, distance: Int }

Score is Ordered

fn is_in_beam(mount: Mount, azimuth: Int) -> Bool {
  past = max(mount.azimuth.travel.min + 1_000 - azimuth, azimuth + 1_000 - mount.azimuth.travel.max)
  past <= mount.half_beamwidth
}

// A route that waits at a limit can run on to any turn within three of north.
fn turns_of(azimuth: Int) -> List<Int> {
  List.filled_by(6, turn => azimuth % 360_000 + (turn - 3) * 360_000)
}

// The score of a route once it has gone on to an azimuth for the first second of `rest`.
fn Score.after(self, previous: Int, azimuth: Int, rest: [Direction], mount: Mount) -> Score {
  aims = rest.map(direction => posed(direction, @is_tipped))
  is_tracked = is_clear(mount.elevation, aims[0].1) and is_in_beam(mount, azimuth)
  lost = @lost + if is_tracked { 0 } else { 1 }
  if (azimuth - previous).abs() <= 180_000 { return Score { ..self, lost } }

  spare = aims.find_where(aim => {
    is_clear(mount.elevation, aim.1) and turns_of(aim.0).any(it => is_in_beam(mount, it))
  }) else rest.size

  unwinding = max(time_for(mount.azimuth, azimuth - previous) - spare, 0)
  Score { ..self, lost: lost + unwinding, unwinds: @unwinds + 1 }
}

// The best score of any route in a pose, given the azimuths that it may take in each second.
fn best_score(
  choices: [List<Int>],
  is_tipped: Bool,
  pass: [Direction],
  mount: Mount,
  from: Int,
) -> Score {
  var ends = choices[0].map(start => {
    begun = Score { lost: 0, is_tipped, unwinds: 0, distance: (start - from).abs() }
    (begun.after(start, start, pass, mount), start)
  })

  for at in 1..pass.size {
    ends = choices[at].map(azimuth => {
      scores = ends.map(((score, previous)) => score.after(previous, azimuth, pass[at..], mount))
      (scores.min() else panic("no route"), azimuth)
    })
  }

  ends.map(end => end.0).min() else panic("no route")
}

fn is_best_without_fit(chosen: Plan, pass: [Direction], mount: Mount, from: Int) -> Bool {
  scores = [false, true].map(is_tipped => {
    choices = pass.map(direction => turns_of(posed(direction, is_tipped).0))
    best_score(choices, is_tipped, pass, mount, from)
  })

  taken: List<List<Int>> = chosen.azimuths.map(azimuth => [Int(azimuth)])
  best_score(taken, chosen.starts_tipped, pass, mount, from) == scores.min()
}

// A pass that's often on a limit or out of reach, and often steps by exactly half a turn.
fn draw_short_pass(edit rng: Rng) -> List<Direction> {
  var pass = List<Direction>(), azimuth = 30 * rng.below(12)
  for _ in 0..rng.between(1, 12) {
    pass.push(toward(azimuth, if rng.chance(0.8) { 80 } else { [-10, 30, 90][rng.below(3)] }))
    azimuth += if rng.chance(0.2) { 30 * rng.between(4, 7) } else { 30 * rng.between(-1, 1) }
  }

  pass
}

test "a search of every route that the dish may take finds none that's better than the plan" (
  seed: Int,
) {
  var rng = random.new(seed)
  for _ in 0..30 {
    low = -30 * rng.below(7)
    mount = Mount {
      ..tipper,
      azimuth: fast_axis(low, low + 30 * rng.between(3, 18), speed: 30 * rng.between(1, 3)),
      elevation: fast_axis(
        [-20, 0, 30][rng.below(3)],
        [101, 151, 180, 200][rng.below(4)],
        speed: 60,
      ),
      half_beamwidth: [150, 1_000, 31_000][rng.below(3)],
    }

    pass = draw_short_pass(edit rng)
    from = 30_000 * rng.between(-6, 12)
    chosen = best_plan(pass, mount, from)
    upright = best_plan(pass, Mount { ..mount, may_tip: false }, from)
    better = fitting_plans(pass, mount).filter(other => {
      not upright.fits or loss(other, pass, mount) < loss(upright, pass, mount)
    })

    best = better.min_by(other => {
      start = other.azimuths[0]
      (
        loss(other, pass, mount),
        other.crossing is not none,
        other.starts_tipped,
        (start - from).abs(),
        start,
      )
    })

    if best is none and not upright.fits {
      expect not chosen.fits and chosen.crossing is none
      expect is_best_without_fit(chosen, pass, mount, from)
      if not chosen.starts_tipped { expect chosen == upright }
    } else {
      expect chosen == (best else upright)
    }
  }
}
