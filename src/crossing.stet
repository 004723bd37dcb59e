// When the dish can cross from one pose to the other, and how long it would take to swing round
// instead.

import ./mount { Axis, Mount, Position, Turn }
import ./sky { Direction, half_turn, turn_between }

// The seconds in which the dish goes from upright to tipped, or back. They count from 0 at the
// start of the pass.
pub data Crossing { start: Size, length: Size where it >= 1 }

// The first second that's spent in the other pose.
pub fn Crossing.end(self) -> Int { @start + @length }

pub fn Crossing.has(self, second: Int) -> Bool { @start <= second < @end() }

// How much of an axis's turn is done as a second of the crossing begins.
pub fn Crossing.share(self, turn: Turn, second: Size) -> Int {
  require @start <= second <= @end()
  claim result == part_of(turn, second - @start, @length)

  Int(i128(turn) * (second - @start) / @length)
}

// How far an aim that moves evenly has gone after some of a crossing's seconds. It's rounded toward
// where it began.
pub spec fn part_of(turn: Int, seconds: Int, length: Int) -> Int {
  opaque

  require 0 <= seconds <= length, length >= 1
  claim min(turn, 0) <= result <= max(turn, 0)
  claim if seconds == 0 { result == 0 }
  claim if seconds == length { result == turn }

  turn * seconds / length
}

// Whether the dish is tipped in a second. Until a crossing ends, that goes by the pose it's
// leaving.
pub fn is_tipped(starts_tipped: Bool, crossing: Crossing?, second: Int) -> Bool {
  starts_tipped != (crossing is some(taken) and second >= taken.end())
}

// Where the dish aims, in one of its two poses, to point in a direction.
pub fn aim_at(direction: Direction, is_tipped: Bool) -> Position {
  if is_tipped {
    Position { azimuth: direction.azimuth + half_turn, elevation: half_turn - direction.elevation }
  } else {
    Position { azimuth: direction.azimuth, elevation: direction.elevation }
  }
}

// The only crossing that a pass allows, if any. It's the same from either pose.
pub fn find(pass: [Direction], mount: Mount) -> Crossing? {
  claim if result is some(found) { found.is_allowed(pass, mount) }
  claim every other: Crossing {
    if other.is_allowed(pass, mount) { result == other }
  }

  start = try fast_second(pass, mount)
  Crossing { start, length: try seconds_to_meet(pass, start, mount, changes_pose: true) }
}

// The seconds that a dish that keeps its pose needs to catch a satellite that has outrun it.
pub fn swing(pass: [Direction], mount: Mount) -> Size {
  claim result == swing_length(pass, mount)

  start = fast_second(pass, mount) else return 0
  seconds_to_meet(pass, start, mount, changes_pose: false) else (pass.size - start)
}

// The first second in which the satellite's azimuth moves further than the motor can. The last
// second moves as far as the one before it, so it's never the first.
fn fast_second(pass: [Direction], mount: Mount) -> Size? {
  claim (result else pass.size) == next_fast(pass, 0, mount)
  claim if result is some(at) { at + 1 < pass.size }

  for next in 1..pass.size {
    turn = turn_between(pass[next - 1].azimuth, pass[next].azimuth)
    if turn.abs() > mount.azimuth.max_speed { return next - 1 }
  }

  none
}

// The fewest seconds in which both motors can get from the satellite to where it will then be.
fn seconds_to_meet(pass: [Direction], start: Size, mount: Mount, changes_pose: Bool) -> Size? {
  require start < pass.size
  claim (result else (pass.size - start)) == meeting_time(pass, start, 1, mount, changes_pose)
  claim if result is some(seconds) { 1 <= seconds < pass.size - start }

  from = pass[start]
  for seconds in 1..pass.size - start {
    invariant meeting_time(pass, start, 1, mount, changes_pose)
      == meeting_time(pass, start, seconds, mount, changes_pose)

    to = aim_at(pass[start + seconds], changes_pose)
    turning = mount.azimuth.seconds_to_turn(turn_between(from.azimuth, to.azimuth))
    tilting = mount.elevation.seconds_to_turn(to.elevation - from.elevation)
    if max(turning, tilting) <= seconds { return seconds }
  }

  none
}

// Whether it begins in the fast second, lasts the fewest seconds that the motors need, and ends at
// one of the pass's directions.
pub spec fn Crossing.is_allowed(self, pass: [Direction], mount: Mount) -> Bool {
  @start + @length < pass.size
    and @start == next_fast(pass, 0, mount)
    and @length == meeting_time(pass, @start, 1, mount, true)
}

pub spec fn swing_length(pass: [Direction], mount: Mount) -> Int {
  start = next_fast(pass, 0, mount)
  if start == pass.size { 0 } else { meeting_time(pass, start, 1, mount, false) }
}

// The first fast second from `at` on, or else the pass's size.
spec fn next_fast(pass: [Direction], at: Int, mount: Mount) -> Int {
  require at >= 0
  claim 0 <= result <= pass.size
  decreases pass.size - at

  if at + 1 >= pass.size { return pass.size }
  if apart(pass[at].azimuth, pass[at + 1].azimuth) > mount.azimuth.max_speed { return at }
  next_fast(pass, at + 1, mount)
}

// The fewest seconds, from `least` up, that are enough for both motors, or else the rest of the
// pass.
spec fn meeting_time(
  pass: [Direction],
  start: Int,
  least: Int,
  mount: Mount,
  changes_pose: Bool,
) -> Int {
  require 0 <= start, 1 <= least <= pass.size - start
  claim least <= result <= pass.size - start
  decreases pass.size - least

  if start + least == pass.size { return least }
  (from, to) = (pass[start], pass[start + least])
  turn = apart(from.azimuth, to.azimuth + if changes_pose { 180_000 } else { 0 })
  tilt = from.elevation - if changes_pose { 180_000 - to.elevation } else { to.elevation }
  if has_time(mount.azimuth, turn, least) and has_time(mount.elevation, tilt.abs(), least) {
    return least
  }

  meeting_time(pass, start, least + 1, mount, changes_pose)
}

spec fn has_time(axis: Axis, distance: Int, seconds: Int) -> Bool {
  distance.ceil_div(axis.max_speed) + axis.max_speed.ceil_div(axis.max_acceleration) <= seconds
}

// How far apart two azimuths are, the short way.
spec fn apart(from: Int, to: Int) -> Int {
  clockwise = (to - from).floor_mod(360_000)
  min(clockwise, 360_000 - clockwise)
}

// A crossing of one second has no time to turn at all, and a longer one shares its turn out.
pub proof fn steps_are_short(
  crossing: Crossing,
  pass: [Direction],
  mount: Mount,
  turn: Int,
  seconds: Int,
) {
  require crossing.is_allowed(pass, mount), 1 <= seconds <= crossing.length, turn.abs() <= 180_000
  require (pass[crossing.start].azimuth + turn + 180_000 - pass[crossing.end()].azimuth) % 360_000
    == 0
  claim (
    part_of(turn, seconds, crossing.length) - part_of(turn, seconds - 1, crossing.length)
  ).abs() < 180_000
}
