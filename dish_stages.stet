// The stages of `Dish.follow`, which run a second at a time. Each takes the call's replay as `run`,
// only to prove that it keeps in step with that.

part of dish

// Heads for the resting place, in a call that has no pass.
fn Dish.spend_idle_time(
  edit self,
  winds: [Wind],
  edit retreats: List<Retreat>,
  run: ProofOnly<Replay>,
) {
  proved require run.mount == @mount and run.lead_in == winds and run.pass.size == 0
  proved require run.resting_place == @rest.place and run.delay_spent == @rest.delay_spent
  proved require @is_in_step_with(run, run.first()) and retreats.size == 0
  claim @is_in_step_with(run, 0) and run.has_retreats(retreats, 0)
  claim @pedestal.kept_to_rates(old @pedestal, 100 * winds.size)
  claim @rest.place == run.resting_place_before(0)
  claim @rest.delay_spent == min(old @rest.delay_spent + winds.size, @mount.park_delay)

  for at, wind in winds {
    invariant @is_in_step_with(run, at - winds.size) and run.has_retreats(retreats, at - winds.size)
    invariant @pedestal.kept_to_rates(old @pedestal, 100 * at)
    invariant @rest.place == run.resting_place_before(at - winds.size)
    invariant @rest.delay_spent == min(old @rest.delay_spent + at, @mount.park_delay)

    @watch.observe(wind.speed, @mount.storm)
    @rest.spend_second(@is_sheltering(), @mount)
    @pedestal.head_for(@rest.place, wind)
    @note_retreat(edit retreats, at - winds.size, run)
  }
}

// Heads for the plan's first aim, or for shelter in a storm.
fn Dish.spend_lead_in(
  edit self,
  plan: Plan,
  winds: [Wind],
  edit retreats: List<Retreat>,
  run: ProofOnly<Replay>,
) {
  require plan.azimuths.size > 0
  proved require run.mount == @mount and run.lead_in == winds and run.plan == plan
  proved require @is_in_step_with(run, run.first()) and retreats.size == 0
  claim @is_in_step_with(run, 0) and run.has_retreats(retreats, 0)
  claim @pedestal.kept_to_rates(old @pedestal, 100 * winds.size)

  travel = @mount.azimuth.travel
  first_aim = Position {
    azimuth: plan.azimuths[0].clamp(travel.min, travel.max),
    elevation: plan.elevations[0],
  }

  for at, wind in winds {
    invariant @is_in_step_with(run, at - winds.size) and run.has_retreats(retreats, at - winds.size)
    invariant @pedestal.kept_to_rates(old @pedestal, 100 * at)

    @watch.observe(wind.speed, @mount.storm)
    @pedestal.head_for(if @is_sheltering() { @mount.storm.position } else { first_aim }, wind)
    @note_retreat(edit retreats, at - winds.size, run)
  }
}

// Follows the plan, or heads for shelter in a storm, and says how each second went.
fn Dish.follow_pass(
  edit self,
  pass: [Direction],
  plan: Plan,
  winds: [Wind],
  edit retreats: List<Retreat>,
  run: ProofOnly<Replay>,
) -> List<Second> {
  require winds.size == pass.size, plan.azimuths.size == pass.size
  proved require run.mount == @mount
    and run.pass == pass
    and run.plan == plan
    and run.winds == winds
  proved require @is_in_step_with(run, 0) and run.has_retreats(retreats, 0)
  claim @is_in_step_with(run, pass.size) and run.has_retreats(retreats, pass.size)
  claim @pedestal.kept_to_rates(old @pedestal, 100 * pass.size)
  claim result.size == pass.size
  claim every at, second in result { run.agrees_with(at, second) }
  claim every second in result { is_within_limits(second.position, @mount) }
  claim every second in result { is_judged_fairly(second, @mount) }
  claim every at in 1..pass.size {
    is_a_second_apart(result[at - 1].position, result[at].position, @mount)
  }

  var seconds = List<Second>(), chase = Chase.setting_out
  for at, wind in winds {
    invariant @is_in_step_with(run, at) and run.has_retreats(retreats, at)
    invariant @pedestal.kept_to_rates(old @pedestal, 100 * at)
    invariant every done, second in seconds { run.agrees_with(done, second) }
    invariant if at > 0 { seconds[at - 1].position == @position() }

    seconds.push(@follow_second(pass, plan, at, wind, edit chase))
    @note_retreat(edit retreats, at, run)
  }

  seconds
}

// Runs one second of a pass.
fn Dish.follow_second(
  edit self,
  pass: [Direction],
  plan: Plan,
  at: Size,
  wind: Wind,
  edit chase: Chase,
) -> Second {
  require at < pass.size, plan.azimuths.size == pass.size

  spec storm_orders = Leg.staying_at(old @mount.storm.position)

  claim @watch == (old @watch).having_seen(wind.speed, @mount.storm)
  claim identical(
    @pedestal,
    (old @pedestal).after(
      if @is_sheltering() { storm_orders } else { Leg.planned(pass, plan, at) },
      wind,
      100,
    ),
  )
  claim (old @pedestal).is_worst(
    result.pointing_error,
    Leg.of(pass, plan, at),
    if @is_sheltering() { storm_orders } else { Leg.planned(pass, plan, at) },
    wind,
    100,
  )
  claim @pedestal.kept_to_rates(old @pedestal, 100)
  claim is_a_second_apart((old self).position(), result.position, @mount)
  claim result.position == @position() and is_within_limits(result.position, @mount)
  claim is_judged_fairly(result, @mount)
  claim (result.lost is some(:storm)) == @is_sheltering()
  claim if wind.speed >= @mount.storm.retreat_wind {
    @is_sheltering()
  } else {
    (old self).is_sheltering() or not @is_sheltering()
  }

  @watch.observe(wind.speed, @mount.storm)
  orders = if @is_sheltering() {
    Leg.staying_at(@mount.storm.position)
  } else {
    Leg.planned(pass, plan, at)
  }

  before = @pedestal
  worst = @pedestal.track(Leg.of(pass, plan, at), orders, wind)
  outcome = Outcome { is_sheltering: @is_sheltering(), orders, before, after: @pedestal, worst }
  chase = chase.after(outcome, plan, at, @mount.half_beamwidth)
  Second {
    position: @position(),
    cable_twist: @cable_twist(),
    pointing_error: worst.error,
    lost: outcome.reason(chase, @mount.half_beamwidth),
  }
}

// Records the second that has just ended, if the dish spent it sheltering.
fn Dish.note_retreat(self, edit retreats: List<Retreat>, second: Int, run: ProofOnly<Replay>) {
  proved require run.first() <= second < run.pass.size and run.mount == @mount
  proved require @is_in_step_with(run, second + 1) and run.has_retreats(retreats, second)
  claim run.has_retreats(retreats, second + 1)
  claim if not @is_sheltering() { retreats.size == old retreats.size }

  if not @is_sheltering() { return }
  storm.record(edit retreats, second, @pedestal.is_resting_at(@mount.storm.position))
}
