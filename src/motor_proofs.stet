// Why a motor that's aimed at a fixed angle comes to rest there in good time. `work_left` bounds
// the ticks that it still needs, and every step takes at least one tick off it.

part of motor

// A motor on its way to a goal that's `gap` ahead of it. Its speed is positive toward the goal.
spec data Approach { gap: Int, speed: Int, top: Int, push: Int }

spec fn Approach.is_valid(self) -> Bool { @speed.abs() <= @top and @top > 0 and @push >= 100 }

spec fn Approach.mirrored(self) -> Approach { Approach { ..self, gap: -@gap, speed: -@speed } }

// Whether a tick at this speed leaves room to stop at the goal.
spec fn Approach.allows(self, speed: Int) -> Bool {
  speed <= @gap and (speed <= @push or speed * speed <= 2 * @push * (@gap - speed))
}

spec fn Approach.closes_at(self, closing: Int) -> Bool {
  @allows(closing) and not @allows(closing + 1)
}

spec fn Approach.next(self, closing: Int) -> Approach {
  speed = max(@speed - @push, min(closing, min(@speed + @push, @top)))
  Approach { ..self, gap: @gap - speed, speed }
}

spec fn Approach.will_overshoot(self) -> Bool {
  @speed > @push and @speed * @speed > 2 * @push * @gap
}

// Whether the last step was at the closing speed.
spec fn Approach.is_braking(self) -> Bool {
  @speed >= 0 and Approach { ..self, gap: @gap + @speed }.closes_at(@speed)
}

// The work in one tick. This scale keeps the formulas below free of fractions.
spec fn Approach.tick(self) -> Int { 2 * @push * @top }

spec fn Approach.most_braking(self) -> Int { 3 * @top * @top + 4 * @tick() }

// The work of braking the rest of the way. Each tick takes at least two thirds of `push` off the
// speed, until only the last few are left.
spec fn Approach.braking(self) -> Int {
  if @speed > @push { return 3 * @top * @speed + 3 * @tick() }
  if @gap > 0 { 2 * @tick() } else if @speed > 0 { @tick() } else { 0 }
}

// The work of getting up to top speed, covering the gap at that speed, and then braking.
spec fn Approach.running(self) -> Int {
  (@top - @speed) * (@top - @speed) + 2 * @push * @gap + @most_braking()
}

// A motor that will overshoot is already pushing as hard as it can to come back from the other
// side.
spec fn Approach.work_ahead(self) -> Int {
  if @is_braking() {
    @braking()
  } else if @will_overshoot() {
    @mirrored().running()
  } else {
    @running()
  }
}

spec fn Approach.work_left(self) -> Int {
  if @gap > 0 or (@gap == 0 and @speed >= 0) { @work_ahead() } else { @mirrored().work_ahead() }
}

proof fn full_push(a: Approach, b: Approach) {
  require a.is_valid(), b.top == a.top, b.push == a.push
  require b.speed == min(a.speed + a.push, a.top), b.gap == a.gap - b.speed
  claim b.running() <= a.running() - a.tick()
}

proof fn braking_is_less(a: Approach) {
  require a.is_valid()
  claim 0 <= a.braking() <= a.most_braking() - a.tick()
}

proof fn brakes_on(a: Approach, closing: Int) {
  require a.is_valid(), a.gap >= 0, a.is_braking(), a.closes_at(closing), a.gap != 0 or a.speed != 0
  claim a.next(closing).speed == closing
  claim a.next(closing).braking() <= a.braking() - a.tick()

  if closing > a.push { slows_by_two_thirds(a.speed, closing, a.push) }
}

proof fn slows_by_two_thirds(speed: Int, next: Int, push: Int) {
  require push >= 100, next > push, speed >= 0
  require next * next + 2 * push * next < (speed + 1) * (speed + 1) + 2 * push
  claim 3 * (speed - next) >= 2 * push
}

proof fn in_time(a: Approach, closing: Int) {
  require a.is_valid(), a.gap >= 0, a.closes_at(closing), not a.will_overshoot()
  claim closing >= a.speed - a.push and closing >= 0
  claim a.allows(a.next(closing).speed)
}

proof fn too_late(a: Approach, closing: Int) {
  require a.is_valid(), a.gap >= 0, a.closes_at(closing), a.will_overshoot()
  claim closing < a.speed
  claim a.mirrored().running() >= a.most_braking()
  claim if closing < a.speed - a.push { not a.allows(a.speed - a.push) }
}

proof fn progress(a: Approach, closing: Int) {
  require a.is_valid(), a.gap > 0 or (a.gap == 0 and a.speed > 0), a.closes_at(closing)
  claim a.next(closing).work_left() <= a.work_left() - a.tick()

  b = a.next(closing)
  braking_is_less(b)
  braking_is_less(b.mirrored())

  // Each step is either at the closing speed, or a full push toward the goal.
  if a.is_braking() {
    brakes_on(a, closing)
  } else if a.will_overshoot() {
    too_late(a, closing)
    if b.speed == closing { prove b.is_braking() } else { full_push(a.mirrored(), b.mirrored()) }
  } else {
    in_time(a, closing)
    if b.speed == closing { prove b.is_braking() } else { full_push(a, b) }
  }
}

spec fn Motor.approach(self, place: Int) -> Approach {
  gap = max(@low, min(place, @high)) - @position
  Approach { gap, speed: @speed, top: @top_speed, push: @acceleration }
}

// The goal is inside the limits, so braking for a limit never changes a step toward it.
proof fn step_is_next(motor: Motor, aim: Aim) {
  require aim.speed == 0

  spec a = motor.approach(aim.position)
  spec b = motor.stepped(aim).approach(aim.position)
  spec closing = closing_speed(a.gap.abs(), a.push)

  claim if a.gap >= 0 { a.closes_at(closing) and b == a.next(closing) }
  claim if a.gap <= 0 {
    a.mirrored().closes_at(closing) and b.mirrored() == a.mirrored().next(closing)
  }

  if a.gap >= 0 {
    if a.will_overshoot() { too_late(a, closing) } else { in_time(a, closing) }
  }

  m = a.mirrored()
  if a.gap <= 0 {
    if m.will_overshoot() { too_late(m, closing) } else { in_time(m, closing) }
  }
}

proof fn work_is_bounded(a: Approach) {
  require a.is_valid()
  claim a.work_left() >= 0 and (a.work_left() == 0) == (a.gap == 0 and a.speed == 0)
  claim a.work_left() <= 2 * a.push * a.gap.abs() + 7 * a.top * a.top + 4 * a.tick()
}

// The most ticks that the motor can need to come to rest as near to an angle as it can go.
pub spec fn Motor.ticks_to(self, angle: Angle) -> Int {
  opaque

  a = @approach(angle * nanos_per_milli)
  a.work_left().ceil_div(a.tick())
}

pub proof fn gets_nearer(motor: Motor, angle: Angle) {
  spec next = motor.stepped(Aim { position: angle * nanos_per_milli })

  claim motor.ticks_to(angle) >= 0 and (motor.ticks_to(angle) == 0) == motor.is_resting_at(angle)
  claim next.ticks_to(angle) <= max(motor.ticks_to(angle) - 1, 0)

  aim = Aim { position: angle * nanos_per_milli }
  a = motor.approach(aim.position)
  b = next.approach(aim.position)
  closing = closing_speed(a.gap.abs(), a.push)
  step_is_next(motor, aim)
  work_is_bounded(a)
  work_is_bounded(b)

  // A goal that's behind the motor is the mirror image of one that's ahead.
  if a.gap > 0 or (a.gap == 0 and a.speed > 0) {
    progress(a, closing)
  } else if a.gap < 0 or a.speed < 0 {
    progress(a.mirrored(), closing)
  }

  prove b.work_left() <= max(a.work_left() - a.tick(), 0)
}

// However it's moving now, a motor needs no more than the time to cover the distance at top speed,
// three and a half times the time to reach that speed, and four ticks.
pub proof fn needs_few_ticks(motor: Motor, angle: Angle, cruising: Int, ramping: Int) {
  require (angle * nanos_per_milli - motor.position).abs() <= cruising * motor.top_speed
  require 7 * motor.top_speed <= 2 * motor.acceleration * ramping
  claim motor.ticks_to(angle) <= cruising + ramping + 4

  a = motor.approach(angle * nanos_per_milli)
  work_is_bounded(a)
  prove a.push * a.gap.abs() <= a.push * (cruising * a.top)
  prove a.work_left() <= (cruising + ramping + 4) * a.tick()
}
