// Says where the dish should be in each second of a call of `Dish.follow`, so that claims can speak
// of the seconds and the steps that its report leaves out. None of this ever runs.

part replay_proofs

import ./drive
import ./leg { Leg }
import ./mount { Mount, Position }
import ./pedestal { Pedestal }
import ./plan { Plan }
import ./report { Second }
import ./sky { Direction, Wind }
import ./storm { Retreat, Watch }

// How the dish stood when it was called, what it was given, and what it planned. As in
// a report, seconds count from 0 at the start of the pass, so those of the lead-in are negative.
pub data Replay {
  mount: Mount,
  pedestal: Pedestal,
  watch: Watch,
  resting_place: Position,
  delay_spent: Size,
  lead_in: [Wind],
  pass: [Direction],
  winds: [Wind],
  plan: read Plan,
} where winds.size == pass.size and plan.azimuths.size == pass.size

pub spec fn Replay.first(self) -> Int { -@lead_in.size }

pub spec fn Replay.wind(self, second: Int) -> Wind {
  require @first() <= second < @pass.size

  if second < 0 { @lead_in[second - @first()] } else { @winds[second] }
}

pub spec fn Replay.watch_before(self, second: Int) -> Watch {
  require @first() <= second <= @pass.size
  decreases second - @first()

  if second == @first() { return @watch }
  @watch_before(second - 1).having_seen(@wind(second - 1).speed, @mount.storm)
}

pub spec fn Replay.shelters_in(self, second: Int) -> Bool {
  require @first() <= second < @pass.size

  // A storm wind always starts a retreat, and nothing else does.
  spec is_stormy = @wind(second).speed >= @mount.storm.retreat_wind

  claim if is_stormy { result }
  claim if result { is_stormy or @watch_before(second).is_sheltering() }

  @watch_before(second + 1).is_sheltering()
}

// Where the dish waits during a second of the lead-in, if it isn't sheltering.
pub spec fn Replay.waiting_place(self, second: Int) -> Position {
  require @first() <= second <= 0

  if @pass.size > 0 {
    travel = @mount.azimuth.travel
    azimuth = max(travel.min, min(@plan.azimuths[0], travel.max))
    return Position { azimuth, elevation: @plan.elevations[0] }
  }

  if @parks_in(second) { @mount.storm.position } else { @resting_place_before(second) }
}

// Whether a second is idle, and comes after the whole of the park delay.
pub spec fn Replay.parks_in(self, second: Int) -> Bool {
  @pass.size == 0 and 0 < @mount.park_delay <= @delay_spent + second - @first()
}

// In the lead-in, the resting place stays as it was until the dish shelters or parks.
pub spec fn Replay.resting_place_before(self, second: Int) -> Position {
  require @first() <= second <= 0
  decreases second - @first()

  if second == @first() { return @resting_place }
  if @shelters_in(second - 1) or @parks_in(second - 1) { return @mount.storm.position }
  @resting_place_before(second - 1)
}

// The resting place that the call leaves the dish with.
pub spec fn Replay.last_resting_place(self) -> Position {
  if @pass.size == 0 { return @resting_place_before(0) }
  if @shelters_in(@pass.size - 1) { return @mount.storm.position }
  @pedestal_before(@pass.size).motor_position()
}

// What the motors are driven along during a second.
pub spec fn Replay.orders(self, second: Int) -> Leg {
  require @first() <= second < @pass.size

  if @shelters_in(second) { return Leg.staying_at(@mount.storm.position) }
  if second < 0 {
    Leg.staying_at(@waiting_place(second))
  } else {
    Leg.planned(@pass, @plan, second)
  }
}

pub spec fn Replay.pedestal_before(self, second: Int) -> Pedestal {
  require @first() <= second <= @pass.size
  decreases second - @first()

  if second == @first() { return @pedestal }
  @pedestal_before(second - 1).after(@orders(second - 1), @wind(second - 1), 100)
}

// Whether the report of one second has where the dish ended it, the error at its worst step, and
// whether it was spent sheltering.
pub spec fn Replay.agrees_with(self, at: Int, second: Second) -> Bool {
  opaque

  require 0 <= at < @pass.size

  leg = Leg.of(@pass, @plan, at)
  second.position == @pedestal_before(at + 1).position()
    and @pedestal_before(at).is_worst(second.pointing_error, leg, @orders(at), @wind(at), 100)
    and (second.lost is some(:storm)) == @shelters_in(at)
}

// Whether none of a second's steps leaves the satellite outside the beam.
pub spec fn Replay.keeps_signal_in(self, at: Int) -> Bool {
  opaque

  require 0 <= at < @pass.size

  (start, leg) = (@pedestal_before(at), Leg.of(@pass, @plan, at))
  orders = Leg.planned(@pass, @plan, at)
  every tick in 1..=100 {
    not (start.error_after(leg, orders, @winds[at], tick) > F64(@mount.half_beamwidth))
  }
}

pub spec fn Replay.is_stowed_after(self, second: Int) -> Bool {
  opaque

  require @first() <= second < @pass.size

  @pedestal_before(second + 1).is_resting_at(@mount.storm.position)
}

// Whether the retreats are in order, don't touch, and hold just the seconds before `end` that the
// dish spends sheltering.
pub spec fn Replay.has_retreats(self, retreats: [Retreat], end: Int) -> Bool {
  opaque

  require @first() <= end <= @pass.size

  (every i in 1..retreats.size { retreats[i - 1].end < retreats[i].start })
    and (every retreat in retreats { retreat.end <= end and @has_retreat(retreat) })
    and every second in @first()..end {
      not @shelters_in(second) or any retreat in retreats { retreat.start <= second < retreat.end }
    }
}

// Whether the dish shelters throughout a retreat, and is first stowed when that says.
pub spec fn Replay.has_retreat(self, retreat: Retreat) -> Bool {
  stowed_at = retreat.stowed_at else retreat.end
  @first() <= retreat.start < retreat.end <= @pass.size
    and (every second in retreat.start..retreat.end { @shelters_in(second) })
    and (retreat.stowed_at is none
      or (retreat.start <= stowed_at < retreat.end and @is_stowed_after(stowed_at)))
    and every second in retreat.start..stowed_at { not @is_stowed_after(second) }
}

// Whether the motors are at rest in the storm position by the time that they can need to get there,
// and from then until the retreat ends.
pub spec fn Replay.stows_during(self, retreat: Retreat) -> Bool {
  opaque

  if not @first() <= retreat.start < retreat.end <= @pass.size { return false }
  (start, shelter) = (@pedestal_before(retreat.start), @mount.storm.position)
  needed =
    max(start.azimuth.seconds_to(shelter.azimuth), start.elevation.seconds_to(shelter.elevation))
  stowed_at = retreat.stowed_at else return retreat.end - retreat.start < needed
  retreat.start <= stowed_at < retreat.start + needed
    and every second in stowed_at..retreat.end { @is_stowed_after(second) }
}
