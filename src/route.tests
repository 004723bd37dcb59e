import random
import ./mount { Axis }
import /tests/support/measures { unwinds }
import /tests/support/mounts { axis, kept_upright, tipper }
import /tests/support/passes { toward }

// A pass that goes from one azimuth to another, by 1 degree a second.
fn arc(first: Int, last: Int, elevation: Int = 30) -> List<Direction> {
  List.filled_by(
    (last - first).abs() + 1,
    at => toward(first + at * (last - first).sign(), elevation),
  )
}

// Every mount here stays upright, and sees from 6 to 89 degrees up.
const upright = Mount { ..kept_upright(tipper), elevation: axis(5, 90) }

// The angles are in whole degrees. The motor stops 1 degree short of each limit, and takes 62
// seconds to unwind by one turn.
fn plan_for(pass: [Direction], min: Int, max: Int, from: Int = 0) -> Plan {
  upright_plan(pass, Mount { ..upright, azimuth: axis(min, max) }, from * 1000)
}

test "the dish goes the long way round to start on the only turn that fits" {
  clockwise = plan_for(arc(200, 380), -270, 270, from: 200)
  expect clockwise.fits and clockwise.starting_turn == -1 and clockwise.azimuths.last() == 20_000
  anticlockwise = plan_for(arc(30, -100), 0, 450, from: 30)
  expect anticlockwise.fits and anticlockwise.starting_turn == 1
}

test "of two turns that fit, the nearer is chosen" {
  expect plan_for(arc(100, 200), -270, 270, from: -79).starting_turn == 0
  expect plan_for(arc(100, 200), -270, 270, from: -81).starting_turn == -1
}

test "a turn that the motor can follow is chosen over a nearer one that touches a limit" {
  expect plan_for(arc(0, 40), 0, 450).starting_turn == 1
}

test "a pass that only just fits is never unwound, even if that would lose less time" {
  pass = List.filled(500, toward(0)) + arc(0, 400) + List.filled(500, toward(400))
  chosen = plan_for(pass, 0, 400)
  expect chosen.fits and unwinds(chosen) == []
}

test "of two turns that fit but go too near to a limit, the one that loses less is chosen" {
  // On turn 0 it's at a limit for 100 seconds, and on turn 1 for 1,000. Unwinding would lose 62.
  pass = List.filled(100, toward(0)) + arc(1, 9) + List.filled(1_000, toward(10))
  chosen = plan_for(pass, 0, 370, from: each(0, 360))
  expect chosen.fits and chosen.starting_turn == 0
}

test "a pass that fits isn't unwound, even if that would be free and would save seconds" {
  pass = arc(0, 329) + arc(330, 399, elevation: 2) + List.filled(50, toward(400))
  chosen = plan_for(pass, -1, 400)
  expect chosen.fits and unwinds(chosen) == []
}

test "a pass through the zenith may swing either way" {
  pass = each([toward(90), toward(270)], [toward(270), toward(90)])
  (min, max) = each((0, 360), (-180, 180))
  expect plan_for(pass, min, max).fits
}

test "a swing through the zenith keeps off a limit, even if a nearer turn strays past one unseen" {
  // Starting at 200 degrees loses nothing, but goes on to 370 while the satellite is too low to
  // see.
  pass = [toward(200), toward(10, elevation: 2), toward(190)]
  expect plan_for(pass, -170, 250, from: 200).azimuths == [-160_000, 10_000, 190_000]
}

test "a pass that can't fit is unwound once" {
  chosen = plan_for(arc(260, 460), 0, 360)
  expect not chosen.fits and chosen.starting_turn == 0 and unwinds(chosen) == [100]
}

test "the dish waits at a limit if that loses less time than unwinding" {
  late = plan_for(arc(340, 500), 0, 360, from: 340)
  expect late.starting_turn == -1 and unwinds(late) == []
  early = plan_for(arc(200, 380), 0, 360)
  expect early.starting_turn == 0 and unwinds(early) == []
}

test "the dish doesn't unwind for a satellite that's too low to see" {
  chosen = plan_for(arc(260, 350) + arc(351, 460, elevation: 2), 0, 360)
  expect chosen.starting_turn == 0 and unwinds(chosen) == []
}

test "the dish sets off as soon as the satellite enters a gap in its travel" {
  expect unwinds(plan_for(arc(0, 540), 0, 180)) == [180]
}

test "the dish unwinds by one turn where two would be free as well" {
  chosen = plan_for(arc(10, 600) + arc(601, 760, elevation: 2) + arc(761, 800), 0, 720)
  expect unwinds(chosen) == [591] and chosen.azimuths.last() == 440_000
}

test "the plan aims at the satellite's elevation, even where that's out of reach" {
  pass = [toward(10, elevation: 2), toward(11), toward(12, elevation: 90)]
  expect plan_for(pass, 0, 360).elevations == [2_000, 30_000, 90_000]
}

test "an empty pass fits" {
  expect plan_for([], 10, 20) == Plan { starting_turn: 0, fits: true, azimuths: [], elevations: [] }
}

// Tries each way to follow the rest of a pass from an azimuth in degrees.
fn can_follow(from: Int, rest: [Int], min: Int, max: Int) -> Bool {
  if not min <= from <= max { return false }
  next = rest.first() else return true
  clockwise = (next - from).floor_mod(360)
  [clockwise, clockwise - 360].any(step => {
    step.abs() <= 180 and can_follow(from + step, rest[1..], min, max)
  })
}

test "every short pass fits exactly if a search finds a way to follow it" {
  (min, max) = each((0, 360), (-180, 180), (-270, 270), (90, 180), (-720, -450), (400, 720))
  for number in 0..256 {
    pass = List.filled_by(4, at => ((number >> (2 * at)) & 3) * 90)
    is_possible =
      [-2, -1, 0, 1, 2].any(turn => can_follow(pass[0] + turn * 360, pass[1..], min, max))
    chosen = plan_for(pass.map(azimuth => toward(azimuth)), min, max)
    expect chosen.fits == is_possible
    if is_possible {
      expect unwinds(chosen) == [] and chosen.azimuths.all(it => min * 1000 <= it <= max * 1000)
    }
  }
}

test "the dish unwinds only if waiting would lose longer than it takes to start, turn and stop" {
  // Going 358 degrees takes 60 seconds, and 2 more to start and stop.
  (seconds, planned) = each((61, List<Int>()), (62, []), (63, [100]))
  pass = List.filled(100, toward(359)) + List.filled(seconds, toward(1))
  expect unwinds(plan_for(pass, 0, 360, from: 359)) == planned
}

// How good a route is. Each field matters only if those before it tie, and less is better.
data Score { misfit: Int, lost: Int, unwinds: Int, distance: Int }

Score is Ordered

// Scores a route by the rules in NOTES.md, for a mount that sees from 6 to 89 degrees up.
fn score(
  route: [Int],
  pass: [Direction],
  azimuth_axis: Axis,
  half_beamwidth: Int,
  from: Int,
) -> Score {
  fits = route.all(it => azimuth_axis.travel.has(it))
    and List.filled_by(route.size, at => jump(route, at)).all(it => it <= 180_000)
  needed = 1_000 - if fits { 0 } else { half_beamwidth }
  var lost = 0, count = 0
  for at, azimuth in route {
    clearance = min(azimuth - azimuth_axis.travel.min, azimuth_axis.travel.max - azimuth)
    if clearance < needed and 6_000 <= pass[at].elevation <= 89_000 { lost += 1 }
    if jump(route, at) > 180_000 {
      turning = (jump(route, at) - 1) / azimuth_axis.max_speed + 1
      time = turning + (azimuth_axis.max_speed - 1) / azimuth_axis.max_acceleration + 1
      spare = pass[at..].find_where(direction => can_point(azimuth_axis, needed, direction))
        else pass.size - at
      lost += max(time - spare, 0)
      count += 1
    }
  }

  Score {
    misfit: if fits { 0 } else { 1 },
    lost,
    unwinds: count,
    distance: (route[0] - from).abs(),
  }
}

fn can_point(azimuth_axis: Axis, clearance: Int, direction: Direction) -> Bool {
  6_000 <= direction.elevation <= 89_000 and [-2, -1, 0, 1].any(turn => {
    azimuth_axis.travel.min + clearance
      <= direction.azimuth + turn * 360_000
      <= azimuth_axis.travel.max - clearance
  })
}

fn jump(route: [Int], at: Int) -> Int { (route[at] - route[max(at - 1, 0)]).abs() }

// Every way to put each second of a pass on one of four turns.
fn all_routes(pass: [Direction]) -> List<List<Int>> {
  List.filled_by(1 << (2 * pass.size), number => {
    List.filled_by(pass.size, at => pass[at].azimuth + (((number >> (2 * at)) & 3) - 2) * 360_000)
  })
}

test "a search of every route finds none that's better than the plan" (seed: Int) {
  var rng = random.new(seed)

  // The motor is fast enough for an unwind to pay in a short pass.
  low = -30 * rng.below(7)
  azimuth_axis = Axis {
    ..axis(low, low + 30 * rng.between(3, 15)),
    max_speed: 60_000 * rng.between(3, 6),
    max_acceleration: 120_000 * rng.between(2, 3),
  }

  var pass = List<Direction>(), azimuth = 30 * rng.below(12)
  unseen = each(0.15, 0.4)
  for _ in 0..6 {
    pass.push(toward(azimuth, if rng.chance(unseen) { [5, 90][rng.below(2)] } else { 30 }))
    azimuth += 30 * rng.between(-2, 6)
  }

  from = rng.between(azimuth_axis.travel.min, azimuth_axis.travel.max)

  // Some beams just reach a satellite that's on a limit or 30 degrees past it, and some just don't.
  beam = [0, 999, 1_000, 30_999, 31_000][rng.below(5)]
  route = upright_plan(
    pass,
    Mount { ..upright, azimuth: azimuth_axis, half_beamwidth: beam },
    from,
  ).azimuths
  chosen = score(route, pass, azimuth_axis, beam, from)
  others = all_routes(pass)
  best =
    others.map(other => score(other, pass, azimuth_axis, beam, from)).min() else panic("no routes")
  expect chosen <= best

  // A route that ties never parts from the plan by unwinding when the plan doesn't.
  for other in others.filter(other => score(other, pass, azimuth_axis, beam, from) == chosen) {
    for at in 1..pass.size {
      if other[..at] == route[..at] and jump(other, at) > 180_000 {
        expect jump(route, at) > 180_000
      }
    }
  }
}
