// One axis's motor. It works in whole nanodegrees and ticks, so that its limits hold exactly.

part motor_proofs

import ./mount { Angle, Rate, Span }

pub const ticks_per_second = 100
pub const nanos_per_milli = 1_000_000

pub type Nanodegrees = Int where -720_000_000_000 <= it <= 720_000_000_000

// In nanodegrees too, but it may be beyond any motor's reach.
pub type Place = Int where -10_000_000_000_000 <= it <= 10_000_000_000_000

// Nanodegrees a tick.
pub type Speed = Int where -3_600_000_000 <= it <= 3_600_000_000

// Nanodegrees a tick per tick.
pub type Acceleration = Int where 100 <= it <= 36_000_000

// Where a motor should be at the end of a tick, in nanodegrees, and how far that place moves in
// each tick. It may be out of the motor's reach.
pub data Aim { position: Place, speed: Speed = 0 }

pub type Motor {
  pub readonly low: Nanodegrees,
  pub readonly high: Nanodegrees,
  pub readonly top_speed: Speed where it > 0,
  pub readonly acceleration: Acceleration,
  pub readonly position: Nanodegrees,
  pub readonly speed: Speed = 0,
}
  claim @low <= @position <= @high
  claim -@top_speed <= @speed <= @top_speed
  claim can_stop(@speed, @acceleration, @high - @position)
  claim can_stop(-@speed, @acceleration, @position - @low)

// Whether a motor that's heading for a limit at `speed` can stop within `room`.
fn can_stop(speed: Speed, acceleration: Acceleration, room: Int) -> Bool {
  room >= 0 and (speed <= acceleration or i128(speed) * speed <= 2 * i128(acceleration) * room)
}

// Makes a motor that's at rest, as near to `start` as its reach allows.
pub fn Motor.new(reach: Span, max_speed: Rate, max_acceleration: Rate, start: Angle) -> Motor {
  require reach.min <= reach.max
  claim result.low == reach.min * nanos_per_milli and result.high == reach.max * nanos_per_milli
  claim result.top_speed * ticks_per_second == max_speed * nanos_per_milli
  claim result.acceleration * ticks_per_second * ticks_per_second
    == max_acceleration * nanos_per_milli

  Motor {
    low: reach.min * nanos_per_milli,
    high: reach.max * nanos_per_milli,
    top_speed: max_speed * (nanos_per_milli / ticks_per_second),
    acceleration: max_acceleration * (nanos_per_milli / ticks_per_second / ticks_per_second),
    position: start.clamp(reach.min, reach.max) * nanos_per_milli,
  }
}

// Runs for one tick. The motor brakes instead of chasing its aim if it couldn't otherwise stop
// before a limit.
pub fn Motor.step(edit self, aim: Aim) {
  claim @position == old @position + @speed
  claim (@speed - old @speed).abs() <= @acceleration
  claim identical(self, Motor { ..old self, position: @position, speed: @speed })

  slowest = max(@speed - @acceleration, -@top_speed)
  fastest = min(@speed + @acceleration, @top_speed)
  chasing = @wanted_speed(aim).clamp(slowest, fastest)
  braking = @speed - @speed.clamp(-@acceleration, @acceleration)

  // There's always room to brake.
  prove @can_stop_from(@position + braking, braking)

  @speed = if @can_stop_from(@position + chasing, chasing) { chasing } else { braking }
  @position += @speed
}

// The motor one step later. This is for claims, which can't call `step` itself.
pub fn Motor.stepped(self, aim: Aim) -> Motor {
  var next = self
  next.step(aim)
  next
}

// Whether the motor has stopped as near to an angle as it can go.
pub fn Motor.is_resting_at(self, angle: Angle) -> Bool {
  @speed == 0 and @position == (angle * nanos_per_milli).clamp(@low, @high)
}

// As near to an aim as the motor may go.
pub fn Motor.nearest_to(self, aim: Aim) -> Nanodegrees { aim.position.clamp(@low, @high) }

// Whether an aim is past a limit, or is running at one so fast that the motor is braking for it.
pub fn Motor.is_barred_from(self, aim: Aim) -> Bool {
  if not @low <= aim.position <= @high { return true }

  // A motor that's braking for a limit now and then has room to speed up for one tick, but never
  // for two.
  faster = (@speed + 2 * @acceleration * aim.speed.sign()).clamp(-@top_speed, @top_speed)
  not @can_stop_from(aim.position, aim.speed.clamp(-@top_speed, @top_speed))
    and not @can_stop_from(@position + 2 * faster, faster)
}

// Whether the motor could stop inside both limits, if it had this position and speed.
fn Motor.can_stop_from(self, position: Place, speed: Speed) -> Bool {
  can_stop(speed, @acceleration, @high - position)
    and can_stop(-speed, @acceleration, position - @low)
}

// The speed that keeps pace with the aim and closes the gap to it. If the aim is out of reach, the
// motor waits for it at the limit.
fn Motor.wanted_speed(self, aim: Aim) -> Int {
  goal = aim.position.clamp(@low, @high)
  pace = if goal == aim.position { aim.speed } else { 0 }
  gap = goal - (@position + pace)
  pace + gap.sign() * closing_speed(gap.abs(), @acceleration)
}

// The highest speed that leaves room to stop within `gap`, after a tick at that speed.
fn closing_speed(gap: Size, acceleration: Acceleration) -> Size {
  claim leaves_room(result, acceleration, gap) and not leaves_room(result + 1, acceleration, gap)

  if gap <= acceleration { return gap }

  // This solves speed + speed² / 2a = gap. Rounding can leave it out by one, so it's then made
  // exact.
  a = F64(acceleration)
  var speed = ((2.0 * a * F64(gap) + a * a).sqrt() - a).to_int_clamped(acceleration, gap)
  while leaves_room(speed + 1, acceleration, gap) { speed += 1 }
  while not leaves_room(speed, acceleration, gap) { speed -= 1 }
  speed
}

fn leaves_room(speed: Int, acceleration: Acceleration, gap: Size) -> Bool {
  speed <= gap
    and (speed <= acceleration or i128(speed) * speed <= 2 * i128(acceleration) * (gap - speed))
}
