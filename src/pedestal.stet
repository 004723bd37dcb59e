// The two axes together, stepped a second at a time.

import ./drive { Drive }
import ./leg { Leg, Tick }
import ./motor { nanos_per_milli, ticks_per_second }
import ./mount { Mount, Position }
import ./sky { Ray, Wind, radians }

pub data Pedestal { azimuth: Drive, elevation: Drive }

pub spec fn Pedestal.is_built_to(self, mount: Mount) -> Bool {
  @azimuth.axis == mount.azimuth and @elevation.axis == mount.elevation
}

pub fn Pedestal.position(self) -> Position {
  Position { azimuth: @azimuth.angle(), elevation: @elevation.angle() }
}

// Where the motors are. Aiming here holds the dish still, whatever its slack and bend.
pub fn Pedestal.motor_position(self) -> Position {
  Position {
    azimuth: @azimuth.motor.position / nanos_per_milli,
    elevation: @elevation.motor.position / nanos_per_milli,
  }
}

pub fn Pedestal.is_resting_at(self, position: Position) -> Bool {
  @azimuth.motor.is_resting_at(position.azimuth)
    and @elevation.motor.is_resting_at(position.elevation)
}

pub spec fn Pedestal.kept_to_rates(self, before: Pedestal, ticks: Int) -> Bool {
  @azimuth.kept_to_rates(before.azimuth, ticks)
    and @elevation.kept_to_rates(before.elevation, ticks)
}

// The pedestal after the first `ticks` steps of a second, with its motors driven along `orders`.
pub spec fn Pedestal.after(self, orders: Leg, wind: Wind, ticks: Tick) -> Pedestal {
  opaque

  claim result.kept_to_rates(self, ticks)

  if ticks == 0 { return self }
  before = @after(orders, wind, ticks - 1)
  load = @wind_load(wind)
  Pedestal {
    azimuth: before.azimuth.stepped(orders.azimuth.aim(ticks), load.azimuth),
    elevation: before.elevation.stepped(orders.elevation.aim(ticks), load.elevation),
  }
}

// The most ticks that the motors can need to come to rest at a position.
pub spec fn Pedestal.ticks_to(self, position: Position) -> Int {
  claim result >= 0 and (result == 0) == @is_resting_at(position) by {
    motor.gets_nearer(@azimuth.motor, position.azimuth)
    motor.gets_nearer(@elevation.motor, position.elevation)
  }

  max(@azimuth.motor.ticks_to(position.azimuth), @elevation.motor.ticks_to(position.elevation))
}

pub proof fn each_step_counts(start: Pedestal, position: Position, wind: Wind, ticks: Tick) {
  spec orders = Leg.staying_at(position)

  claim start.after(orders, wind, ticks).ticks_to(position)
    <= max(start.ticks_to(position) - ticks, 0)

  if ticks > 0 {
    each_step_counts(start, position, wind, ticks - 1)
    before = start.after(orders, wind, ticks - 1)
    motor.gets_nearer(before.azimuth.motor, position.azimuth)
    motor.gets_nearer(before.elevation.motor, position.elevation)
  }
}

// Heads for a position for one second.
pub fn Pedestal.head_for(edit self, position: Position, wind: Wind) {
  claim @azimuth.axis == old @azimuth.axis and @elevation.axis == old @elevation.axis
  claim identical(self, (old self).after(Leg.staying_at(position), wind, 100))

  leg = Leg.staying_at(position)
  load = @wind_load(wind)
  for tick in 1..=ticks_per_second {
    invariant identical(self, (old self).after(leg, wind, tick - 1))

    @step(leg, tick, load)
  }
}

// How far the further motor is from its aim, in nanodegrees.
pub fn Pedestal.lag(self, orders: Leg, tick: Tick) -> Int {
  azimuth_lag = (@azimuth.motor.position - orders.azimuth.aim(tick).position).abs()
  max(azimuth_lag, @elevation_lag(orders, tick))
}

pub fn Pedestal.elevation_lag(self, orders: Leg, tick: Tick) -> Int {
  (@elevation.motor.position - orders.elevation.aim(tick).position).abs()
}

// The pointing error after one step, in millidegrees, and how things then stood.
pub data Miss { error: F64, tick: Tick, satellite: Ray, pedestal: Pedestal }

// How far the beam is off a satellite that flies along `leg`, after one of a second's steps.
pub spec fn Pedestal.error_after(self, leg: Leg, orders: Leg, wind: Wind, tick: Tick) -> F64 {
  opaque

  (start, end) = leg.ends()
  @after(orders, wind, tick).beam().angle_to(start.part_way_to(end, F64(tick) / 100.0))
}

// Whether `error` is the largest in the first `ticks` steps of a second. This doesn't say `<=`,
// because the prover can't follow the trigonometry far enough to rule out a NaN. Tests do that.
pub spec fn Pedestal.is_worst(
  self,
  error: F64,
  leg: Leg,
  orders: Leg,
  wind: Wind,
  ticks: Tick,
) -> Bool {
  (every tick in 1..=ticks { not (@error_after(leg, orders, wind, tick) > error) })
    and (error == 0.0 or any tick in 1..=ticks { @error_after(leg, orders, wind, tick) == error })
}

// Drives the motors along `orders` for one second, and returns the beam's worst miss of a satellite
// that flies along `leg`. The two differ only in a storm, or if the plan tips. It's `simd` so
// that it isn't inlined, which would have it save and reload its caller's values at every step.
pub simd fn Pedestal.track(edit self, leg: Leg, orders: Leg, wind: Wind) -> Miss {
  claim @azimuth.axis == old @azimuth.axis and @elevation.axis == old @elevation.axis
  claim identical(self, (old self).after(orders, wind, 100))
  claim (old self).is_worst(result.error, leg, orders, wind, 100)

  // The satellite flies straight between predictions. Near the zenith, that's far from the arc that
  // the motors sweep.
  (start, end) = leg.ends()
  load = @wind_load(wind)
  var worst = Miss { error: 0.0, tick: 0, satellite: start, pedestal: self }
  for tick in 1..=ticks_per_second {
    invariant identical(self, (old self).after(orders, wind, tick - 1))

    // No step so far has been left out of the error.
    invariant (old self).is_worst(worst.error, leg, orders, wind, tick - 1)

    @step(orders, tick, load)
    satellite = start.part_way_to(end, F64(tick) / F64(ticks_per_second))
    error = @beam().angle_to(satellite)
    prove identical(error, (old self).error_after(leg, orders, wind, tick))
    if error > worst.error { worst = Miss { error, tick, satellite, pedestal: self } }
  }

  worst
}

fn Pedestal.step(edit self, leg: Leg, tick: Tick, load: WindLoad) {
  claim @azimuth.axis == old @azimuth.axis and @elevation.axis == old @elevation.axis

  @azimuth.step(leg.azimuth.aim(tick), load.azimuth)
  @elevation.step(leg.elevation.aim(tick), load.elevation)
}

pub fn Pedestal.motor_ray(self) -> Ray {
  ray_at(@azimuth.motor.position, @elevation.motor.position)
}

pub fn Pedestal.gear_ray(self) -> Ray { ray_at(@azimuth.gear, @elevation.gear) }

pub fn Pedestal.beam(self) -> Ray {
  ray_at(@azimuth.gear + @azimuth.bend, @elevation.gear + @elevation.bend)
}

// Its angles are in nanodegrees.
pub fn ray_at(azimuth: Int, elevation: Int) -> Ray {
  Ray.toward(F64(azimuth) / F64(nanos_per_milli), F64(elevation) / F64(nanos_per_milli))
}

// How hard the wind pushes on each axis, where 1 is the most that a wind of `reference_wind` does.
type WindLoad { azimuth: F64, elevation: F64 }

const reference_wind = 10_000.0

// A wind from the side turns the dish downwind, and one from ahead tips it up. Either pushes less
// as the dish rises and turns its edge to the wind.
fn Pedestal.wind_load(self, wind: Wind) -> WindLoad {
  facing = @position()
  push = (F64(wind.speed) / reference_wind).powi(2) * radians(F64(facing.elevation)).cos()
  off_wind = radians(F64(facing.azimuth - wind.from))

  // Past 90 degrees, the push and the side that the wind is on both change sign. That suits the
  // azimuth, but the elevation's motor then lowers the beam where it would have raised it.
  WindLoad { azimuth: push * off_wind.sin(), elevation: push.abs() * off_wind.cos() }
}
