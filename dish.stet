// Simulates a ground antenna as it follows satellite passes. The caller works out the orbits and
// keeps the real hardware. Every angle is in millidegrees.

// A panic would end the C program, unless it calls the dish_try_ form of each function.
must only panic explicitly

part dish_proofs, dish_stages

import ./src/blame { Chase, Outcome }
import ./src/drive { Drive }
import ./src/leg { Leg }
import ./src/mount { Axis, Mount, Position }
import ./src/pedestal { Pedestal }
import ./src/plan { Plan }
import ./src/replay { Replay, idle_piece_keeps_step, quiet_never_shelters, report_keeps_the_rules }
import ./src/report { Report, Second }
import ./src/rest { Rest }
import ./src/route
import ./src/sky { Direction, Wind }
import ./src/storm { Retreat, Watch }
import ./src/tipping

// Why a dish can't be made.
pub type BadMount =
  // The limits are the wrong way round, or too close to leave room for the slack and the bend.
  | no_azimuth_travel
  | no_elevation_travel
  | start_outside_travel
  | storm_position_outside_travel
  // The wind that ends a retreat has to be weaker than the one that starts it.
  | calm_not_below_retreat
  // The mount may tip, but its elevation's motor can't go to both sides of 90 degrees.
  | no_room_to_tip

// An antenna, which keeps its place from one pass to the next.
pub type Dish { mount: Mount, pedestal: Pedestal, watch: Watch, rest: Rest }
  claim @pedestal.is_built_to(@mount)
  claim @rest.delay_spent <= @mount.park_delay
  claim every method { @mount == old @mount }

// Makes a dish that's at rest at `start`, or as near to it as the motors go.
export fn Dish.new(mount: Mount, start: Position) -> Dish fails BadMount {
  claim succeeds
    == (is_roomy(mount.azimuth)
      and is_roomy(mount.elevation)
      and is_within_limits(start, mount)
      and is_within_limits(mount.storm.position, mount)
      and mount.storm.calm_wind < mount.storm.retreat_wind
      and (not mount.may_tip or straddles_zenith(mount.elevation)))
  claim if succeeds { result.mount == mount and not result.is_sheltering() }
  claim if succeeds { result.rest.delay_spent == 0 }

  if not mount.azimuth.has_room() { fail :no_azimuth_travel }
  if not mount.elevation.has_room() { fail :no_elevation_travel }
  if not mount.allows(start) { fail :start_outside_travel }
  if not mount.allows(mount.storm.position) { fail :storm_position_outside_travel }
  if mount.storm.calm_wind >= mount.storm.retreat_wind { fail :calm_not_below_retreat }
  if mount.may_tip and not mount.elevation.can_tip() { fail :no_room_to_tip }

  pedestal = Pedestal {
    azimuth: Drive.new(mount.azimuth, start.azimuth),
    elevation: Drive.new(mount.elevation, start.elevation),
  }

  Dish { mount, pedestal, watch: Watch.new(), rest: Rest { place: pedestal.motor_position() } }
}

// Whether the travel holds the slack, rounded up to an even number, and the bend both ways.
spec fn is_roomy(axis: Axis) -> Bool {
  axis.travel.max - axis.travel.min >= axis.slack + axis.slack % 2 + 2 * axis.frame.max_bend
}

// Whether the travel goes past 90 degrees each way by more than half of the slack, and the bend.
spec fn straddles_zenith(axis: Axis) -> Bool {
  room = min(90_000 - axis.travel.min, axis.travel.max - 90_000)
  room > (axis.slack + 1) / 2 + axis.frame.max_bend
}

// Where the dish points, including the slack and the bend.
export fn Dish.position(self) -> Position {
  // **Travel.**
  claim is_within_limits(result, @mount)

  @pedestal.position()
}

spec fn is_within_limits(position: Position, mount: Mount) -> Bool {
  mount.azimuth.travel.min <= position.azimuth <= mount.azimuth.travel.max
    and mount.elevation.travel.min <= position.elevation <= mount.elevation.travel.max
}

// How far the cables are wound clockwise from hanging straight.
export fn Dish.cable_twist(self) -> Int { @pedestal.azimuth.twist() }

// Whether the dish is in its storm position, or on the way there.
export fn Dish.is_sheltering(self) -> Bool { @watch.is_sheltering() }

// Chooses the turns and the poses for a pass that has one direction for each second, without moving
// the dish.
export fn Dish.plan(self, pass: [Direction]) -> Plan {
  // **Fit.**
  claim result.azimuths.size == pass.size
  claim tipping.fits_if_any_can(result, pass, @mount)
  claim tipping.loses_least_with_fit(result, pass, @mount)
  claim tipping.loses_least_without_fit(result, pass, @mount)

  // **Tipping.** Unless that gains something, the plan is just that of a dish that may not tip.
  claim tipping.tips_only_to_gain(result, pass, @mount)
  claim if not @mount.may_tip { not result.tips() }
  claim if not result.tips() {
    result == route.upright_plan(pass, @mount, @position().azimuth)
  }

  tipping.best_plan(pass, @mount, @position().azimuth)
}

// Plans a pass, turns toward its start during the lead-in, and then follows it. Each list has one
// item for each second: `lead_in` has the wind from now until the pass begins, and `winds` has the
// wind during the pass. If the pass is empty, the dish heads for its resting place. That's where
// its motors stood when the last pass ended, or its storm position if it has since sheltered or
// been idle for the park delay.
export fn Dish.follow(edit self, lead_in: [Wind], pass: [Direction], winds: [Wind]) -> Report {
  require winds.size == pass.size
  claim result.seconds.size == pass.size

  // **Steps.** Each second is 100 steps, which drive the motors to the storm position if the dish
  // is sheltering, and otherwise along the plan. The report says what came of them.
  spec replay = (old self).replay(lead_in, pass, winds, result.plan)

  claim @is_in_step_with(replay, pass.size)
  claim every at, second in result.seconds { replay.agrees_with(at, second) }

  // **Travel.**
  claim every second in result.seconds { is_within_limits(second.position, @mount) }

  // **Speed.** Neither the whole call nor any second of the pass takes the dish too far.
  claim @pedestal.kept_to_rates(old @pedestal, 100 * (lead_in.size + pass.size))
  claim every at in 1..pass.size {
    is_a_second_apart(result.seconds[at - 1].position, result.seconds[at].position, @mount)
  }

  // **Fit.**
  claim result.plan == (old self).plan(pass)
  claim tipping.fits_if_any_can(result.plan, pass, @mount)
  claim tipping.loses_least_with_fit(result.plan, pass, @mount)
  claim tipping.loses_least_without_fit(result.plan, pass, @mount)

  // **Count.**
  claim result.counts_each_second_once()

  // **Signal.** Outside a storm, a second is tracked exactly if the satellite stayed in the beam.
  claim every second in result.seconds { is_judged_fairly(second, @mount) }
  claim every at, second in result.seconds {
    if second.lost is none { replay.keeps_signal_in(at) }
  }

  // **Storm.** No second is tracked in a storm wind, and none is blamed on a storm that never blew.
  claim every at, wind in winds {
    if wind.speed >= @mount.storm.retreat_wind { result.seconds[at].lost is some(:storm) }
  }

  spec is_quiet = not (old self).is_sheltering()
    and has_no_storm(lead_in, old @mount)
    and has_no_storm(winds, old @mount)

  claim if is_quiet {
    every second in result.seconds { second.lost is not some(:storm) }
  }

  // **Retreats.** They're just the seconds that were spent sheltering, in the lead-in too.
  claim replay.has_retreats(result.retreats, pass.size)

  // **Shelter.** The dish gets to its storm position in good time, and stays there.
  claim every retreat in result.retreats { replay.stows_during(retreat) }

  // **Rest.** It remembers where to go while it has no pass.
  claim @rest.place == replay.last_resting_place()
  claim if lead_in.size == 0 and pass.size == 0 { identical(self, old self) }

  // **Parking.** Idle seconds add up until the next pass. Short of a storm, the resting place
  // changes only once they outlast a delay that isn't zero, and that's never a retreat.
  spec idle_seconds = old @rest.delay_spent + lead_in.size

  claim @rest.delay_spent == if pass.size == 0 { min(idle_seconds, @mount.park_delay) } else { 0 }
  claim if is_quiet and pass.size == 0 { @is_parked_if_due(old self, lead_in.size) }
  claim if is_quiet { result.retreats.size == 0 and not @is_sheltering() }

  plan = @plan(pass)
  spec run = @replay(lead_in, pass, winds, plan)
  var seconds = List<Second>(), retreats = List<Retreat>()
  if pass.is_empty() {
    @spend_idle_time(lead_in, edit retreats, proof_only(run))
  } else {
    @spend_lead_in(plan, lead_in, edit retreats, proof_only(run))
    seconds = @follow_pass(pass, plan, winds, edit retreats, proof_only(run))
    @rest = Rest.after_pass(@pedestal.motor_position(), @is_sheltering(), @mount)
  }

  // The stages keep in step with the replay, and the other claims follow from that.
  proof report_keeps_the_rules(run, seconds, retreats)
  proof quiet_never_shelters(run, pass.size)
  Report.of(plan, seconds, retreats)
}

fn Dish.replay(self, lead_in: [Wind], pass: [Direction], winds: [Wind], plan: Plan) -> Replay {
  require winds.size == pass.size, plan.azimuths.size == pass.size

  Replay {
    mount: @mount,
    pedestal: @pedestal,
    watch: @watch,
    resting_place: @rest.place,
    delay_spent: @rest.delay_spent,
    lead_in,
    pass,
    winds,
    plan,
  }
}

spec fn Dish.is_in_step_with(self, replay: Replay, second: Int) -> Bool {
  require replay.first() <= second <= replay.pass.size

  identical(@pedestal, replay.pedestal_before(second)) and @watch == replay.watch_before(second)
}

// Whether some more idle seconds have parked a dish if they outlasted its delay, and otherwise left
// its resting place alone.
spec fn Dish.is_parked_if_due(self, before: Dish, seconds: Int) -> Bool {
  is_due = 0 < @mount.park_delay < before.rest.delay_spent + seconds
  @rest.place == if is_due { @mount.storm.position } else { before.rest.place }
}

spec fn is_a_second_apart(from: Position, to: Position, mount: Mount) -> Bool {
  opaque

  (to.azimuth - from.azimuth).abs() <= most_in_a_second(mount.azimuth)
    and (to.elevation - from.elevation).abs() <= most_in_a_second(mount.elevation)
}

// The dish can go further than its motor, by crossing the slack and bending the other way.
spec fn most_in_a_second(axis: Axis) -> Int {
  axis.max_speed + axis.slack + 2 * axis.frame.max_bend
}

spec fn is_judged_fairly(second: Second, mount: Mount) -> Bool {
  opaque

  second.lost is some(:storm)
    or (second.lost is none) == (second.pointing_error <= F64(mount.half_beamwidth))
}

spec fn has_no_storm(winds: [Wind], mount: Mount) -> Bool {
  every wind in winds { wind.speed < mount.storm.retreat_wind }
}
