// Decides when the dish has reached the satellite, and what a lost second is called.

import ./leg { Leg }
import ./motor { nanos_per_milli, ticks_per_second }
import ./mount { Angle }
import ./pedestal { Miss, Pedestal, ray_at }
import ./plan { Plan }
import ./report { Reason }
import ./sky { half_turn }

// Why the motors are still on their way to the satellite, or else that they've reached it. That
// decides what their lag is called, unless a limit is to blame for it.
pub table Chase | lag_reason: Reason {
  setting_out   | :slewing
  unwinding     | :unwinding
  crossing      | :crossing
  reached       | :outrun
}

// What happened in one second of a pass.
pub data Outcome {
  is_sheltering: Bool,
  // What the motors were driven along.
  orders: Leg,
  before: Pedestal,
  after: Pedestal,
  worst: Miss,
}

// The chase once second `at` is over. That's the one that the second is judged by.
pub fn Chase.after(self, outcome: Outcome, plan: Plan, at: Size, half_beamwidth: Angle) -> Chase {
  require at < plan.azimuths.size

  // A storm takes the dish off whatever it was doing, so it has to set out again.
  if outcome.is_sheltering { return :setting_out }

  // A crossing aims off the satellite, so motors that keep to it haven't reached that.
  if plan.crosses_in(at) { return :crossing }

  // An unwind counts from the start of its second, so that second already has the stricter test.
  chase: Chase = if plan.unwinds_in(at) { :unwinding } else { self }
  if chase.has_reached(outcome, plan, half_beamwidth) { :reached } else { chase }
}

// Motors have reached the satellite once they begin a second on the planned turn, with it in their
// beam, and gain nothing on it in that second.
fn Chase.has_reached(self, outcome: Outcome, plan: Plan, half_beamwidth: Angle) -> Bool {
  if self is :reached { return true }
  (orders, before) = (outcome.orders, outcome.before)
  (first_lag, last_lag) = (before.lag(orders, 0), outcome.after.lag(orders, ticks_per_second))
  is_on_turn = first_lag <= half_turn * nanos_per_milli
  is_gaining = last_lag < first_lag

  // The motors can point at the satellite from the wrong pose. A plan that stays upright lets that
  // count, since its report has to be that of a dish that knows nothing of poses.
  is_in_pose =
    not plan.tips() or before.elevation_lag(orders, 0) <= half_beamwidth * nanos_per_milli

  // A crossing or an unwind can throw a motor past the satellite, and it hasn't arrived until it
  // turns back.
  has_overshot = self is :crossing | :unwinding and last_lag > half_beamwidth * nanos_per_milli

  is_on_turn
    and is_in_pose
    and not is_gaining
    and not has_overshot
    and before.motor_ray().angle_to(orders.ends().0) <= F64(half_beamwidth)
}

// Why the second was lost, or none if it was tracked.
pub fn Outcome.reason(self, chase: Chase, half_beamwidth: Angle) -> Reason? {
  claim (result is some(:storm)) == @is_sheltering
  claim @is_sheltering or (result is none) == (@worst.error <= F64(half_beamwidth))

  if @is_sheltering { return :storm }
  if @worst.error <= F64(half_beamwidth) { return none }

  // The error is a chain from the satellite to the motors, the gears and the beam. Its longest link
  // is blamed.
  (motors, gears) = (@worst.pedestal.motor_ray(), @worst.pedestal.gear_ray())
  lag = @worst.satellite.angle_to(motors)
  slack = motors.angle_to(gears)
  bend = gears.angle_to(@worst.pedestal.beam())
  if lag < max(slack, bend) {
    return if slack > bend { :gear_slack } else { :flexing }
  }

  if @is_limit_to_blame(lag, chase, half_beamwidth) { :travel_limit } else { chase.lag_reason }
}

// A limit is to blame for the motors' lag if an aim is past it, or a motor has to brake for it. But
// while they're still on their way, it isn't if they're more than the half beamwidth off the
// satellite, and wouldn't be if each stood as near to its aim as it may go.
fn Outcome.is_limit_to_blame(self, lag: F64, chase: Chase, half_beamwidth: Angle) -> Bool {
  (azimuth, azimuth_aim) = (@worst.pedestal.azimuth.motor, @orders.azimuth.aim(@worst.tick))
  (elevation, elevation_aim) = (@worst.pedestal.elevation.motor, @orders.elevation.aim(@worst.tick))
  is_barred = azimuth.is_barred_from(azimuth_aim) or elevation.is_barred_from(elevation_aim)
  if not is_barred { return false }
  if chase is :reached { return true }
  nearest = ray_at(azimuth.nearest_to(azimuth_aim), elevation.nearest_to(elevation_aim))
  not @worst.satellite.angle_to(nearest) <= F64(half_beamwidth) < lag
}
