// One axis in motion. The motor pushes the gear across its slack, and the gear carries the dish on
// a frame that bends. Angles are in nanodegrees, and time is in ticks.

import math { tau }
import ./motor { Aim, Motor, Nanodegrees, nanos_per_milli, ticks_per_second }
import ./mount { Angle, Axis, Frame }

// In nanodegrees a tick. A bend of one nanodegree pulls harder than this on the softest frame.
const least_bend_speed = 1e-12

pub type Drive {
  pub readonly axis: Axis,
  pub readonly motor: Motor,
  pub readonly gear: Nanodegrees,
  gear_speed: Int where -1_440_000_000_000 <= it <= 1_440_000_000_000 = 0,
  pub readonly bend: Nanodegrees = 0,
  bend_speed: F64 = 0.0,
}
  claim @motor.low == (@axis.travel.min + @axis.margin()) * nanos_per_milli
  claim @motor.high == (@axis.travel.max - @axis.margin()) * nanos_per_milli
  claim 2 * (@gear - @motor.position).abs() <= @axis.slack * nanos_per_milli
  claim @bend.abs() <= @axis.frame.max_bend * nanos_per_milli

  // A speed that's dying away never gets down to the subnormal floats, which are very slow.
  claim not 0.0 < @bend_speed.abs() < least_bend_speed

  // The motor's limits are the ones that the caller gave.
  claim @motor.top_speed * ticks_per_second == @axis.max_speed * nanos_per_milli
  claim @motor.acceleration * ticks_per_second * ticks_per_second
    == @axis.max_acceleration * nanos_per_milli

  // **Travel.** The dish is inside its limits after every tick.
  claim @axis.travel.min * nanos_per_milli <= @gear + @bend <= @axis.travel.max * nanos_per_milli

// Makes a drive that's at rest, with its gear in the middle of the slack.
pub fn Drive.new(axis: Axis, start: Angle) -> Drive {
  require axis.has_room()
  claim result.axis == axis

  motor = Motor.new(axis.reach(), axis.max_speed, axis.max_acceleration, start)
  Drive { axis, motor, gear: motor.position }
}

// Where the dish points, to the nearest millidegree.
pub fn Drive.angle(self) -> Angle {
  claim @axis.travel.min <= result <= @axis.travel.max
  claim 2 * (result * nanos_per_milli - (@gear + @bend)).abs() <= nanos_per_milli

  (@gear + @bend + nanos_per_milli / 2).floor_div(nanos_per_milli)
}

// How far the gear is from the middle of its travel, in millidegrees.
pub fn Drive.twist(self) -> Int {
  middle = (@axis.travel.min + @axis.travel.max) * nanos_per_milli / 2
  (@gear - middle) / nanos_per_milli
}

// Runs for one tick. A `wind_load` of 1 is the push that bends the frame by its `wind_bend`.
pub fn Drive.step(edit self, aim: Aim, wind_load: F64) {
  claim @axis == old @axis
  claim @motor == (old @motor).stepped(aim)
  claim @motor.position == old @motor.position + @motor.speed
  claim (@motor.speed - old @motor.speed).abs() <= @motor.acceleration

  @motor.step(aim)

  // Friction holds the gear still until the motor has taken up the slack.
  play = @axis.slack * nanos_per_milli / 2
  gear = @gear.clamp(@motor.position - play, @motor.position + play)
  jolt = gear - @gear - @gear_speed
  (@gear, @gear_speed) = (gear, gear - @gear)
  (@bend, @bend_speed) = flex(@axis.frame, @bend, @bend_speed, F64(jolt), wind_load)
}

// The drive one step later. This is for claims, which can't call `step` itself.
pub fn Drive.stepped(self, aim: Aim, wind_load: F64) -> Drive {
  var next = self
  next.step(aim, wind_load)
  next
}

// Whether the motor could have got here from `before` in this many hundredths of a second, at the
// speed and the acceleration that the mount allows.
pub spec fn Drive.kept_to_rates(self, before: Drive, ticks: Int) -> Bool {
  @axis == before.axis
    and (@motor.position - before.motor.position).abs() <= @axis.max_speed * 10_000 * ticks
    and (@motor.speed - before.motor.speed).abs() <= @axis.max_acceleration * 100 * ticks
}

// Enough seconds for the motor to come to rest as near to an angle as it can, however it's moving.
// They're the time to cover the distance at top speed, 3.5 times the time to reach that speed, and
// one more.
pub spec fn Drive.seconds_to(self, angle: Angle) -> Int {
  distance = (angle * 1_000_000 - @motor.position).abs()
  distance.ceil_div(@axis.max_speed * 1_000_000)
    + (7 * @axis.max_speed).ceil_div(2 * @axis.max_acceleration)
    + 1
}

pub proof fn seconds_are_enough(drive: Drive, angle: Angle) {
  claim drive.motor.ticks_to(angle) <= 100 * drive.seconds_to(angle)

  cruising =
    (angle * 1_000_000 - drive.motor.position).abs().ceil_div(drive.axis.max_speed * 1_000_000)
  ramping = (7 * drive.axis.max_speed).ceil_div(2 * drive.axis.max_acceleration)
  motor.needs_few_ticks(drive.motor, angle, 100 * cruising, 100 * ramping)
}

// Returns a frame's bend and its speed one tick later, when its gear has sped up by `jolt`.
fn flex(frame: Frame, bend: Nanodegrees, speed: F64, jolt: F64, wind_load: F64) -> (Int, F64) {
  claim result.0.abs() <= frame.max_bend * nanos_per_milli

  radians_per_tick = tau * F64(frame.frequency) / 1000.0 / F64(ticks_per_second)
  stiffness = radians_per_tick * radians_per_tick
  friction = 2.0 * radians_per_tick * F64(frame.damping) / 1000.0
  rest = wind_load * F64(frame.wind_bend * nanos_per_milli)

  // This is the trapezoid rule, which weighs a tick's start and end alike. But that hardly damps a
  // frame that rings faster than the ticks, so its end gets as much more as its friction calls for.
  late = 0.5 + max(0.5 - 1.0 / radians_per_tick, 0.0) * min(friction / 4.0, 1.0)
  early = 1.0 - late
  drag = friction + stiffness * late
  pull = stiffness * (rest - F64(bend)) - jolt
  next_speed = (speed * (1.0 - drag * early) + pull) / (1.0 + drag * late)
  free = F64(bend) + speed * early + next_speed * late

  // A frame stops dead when it has bent as far as it can, or has all but settled.
  limit = frame.max_bend * nanos_per_milli
  next = free.round().to_int_clamped(-limit, limit)
  (next, if next.abs() == limit or next_speed.abs() < least_bend_speed { 0.0 } else { next_speed })
}
