// When the dish can cross from one pose to the other, and how long it would take to swing round
// instead.

import ./mount { Mount, Position, Turn }
import ./sky { Direction, half_turn, turn_between }

// The seconds in which the dish goes from upright to tipped, or back. They count from 0 at the
// start of the pass.
pub data Crossing { start: Size, length: Size where it >= 1 }

// The first second that's spent in the other pose.
pub fn Crossing.end(self) -> Int { @start + @length }

pub fn Crossing.has(self, second: Int) -> Bool { @start <= second < @end() }

// How much of an axis's turn is done as a second of the crossing begins.
pub fn Crossing.share(self, turn: Turn, second: Size) -> Int {
  require @start <= second <= @end()

  Int(i128(turn) * (second - @start) / @length)
}

// Whether the dish is tipped in a second. Until a crossing ends, that goes by the pose it's
// leaving.
pub fn is_tipped(starts_tipped: Bool, crossing: Crossing?, second: Int) -> Bool {
  starts_tipped != (crossing is some(taken) and second >= taken.end())
}

// Where the dish aims, in one of its two poses, to point in a direction.
pub fn aim_at(direction: Direction, is_tipped: Bool) -> Position {
  if is_tipped {
    Position { azimuth: direction.azimuth + half_turn, elevation: half_turn - direction.elevation }
  } else {
    Position { azimuth: direction.azimuth, elevation: direction.elevation }
  }
}

// The only crossing that a pass allows, if any. It's the same from either pose.
pub fn find(pass: [Direction], mount: Mount) -> Crossing? {
  start = try fast_second(pass, mount)
  Crossing { start, length: try seconds_to_meet(pass, start, mount, changes_pose: true) }
}

// The seconds that a dish that keeps its pose needs to catch a satellite that has outrun it.
pub fn swing(pass: [Direction], mount: Mount) -> Size {
  start = fast_second(pass, mount) else return 0
  seconds_to_meet(pass, start, mount, changes_pose: false) else (pass.size - start)
}

// The first second in which the satellite's azimuth moves further than the motor can. The last
// second moves as far as the one before it, so it's never the first.
fn fast_second(pass: [Direction], mount: Mount) -> Size? {
  for next in 1..pass.size {
    turn = turn_between(pass[next - 1].azimuth, pass[next].azimuth)
    if turn.abs() > mount.azimuth.max_speed { return next - 1 }
  }

  none
}

// The fewest seconds in which both motors can get from the satellite to where it will then be.
fn seconds_to_meet(pass: [Direction], start: Size, mount: Mount, changes_pose: Bool) -> Size? {
  require start < pass.size

  from = pass[start]
  for seconds in 1..pass.size - start {
    to = aim_at(pass[start + seconds], changes_pose)
    turning = mount.azimuth.seconds_to_turn(turn_between(from.azimuth, to.azimuth))
    tilting = mount.elevation.seconds_to_turn(to.elevation - from.elevation)
    if max(turning, tilting) <= seconds { return seconds }
  }

  none
}
