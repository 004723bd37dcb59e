// Why trying each course on its best turn finds the best of all the plans that tip.

part of tipping

spec fn course_of(plan: Plan) -> Course {
  Course { starts_tipped: plan.starts_tipped, crossing: plan.crossing, turn: azimuth_turn(plan) }
}

spec fn Course.ends_within(self, pass: [Direction]) -> Bool {
  @crossing is not some(taken) or taken.start + taken.length < pass.size
}

// Whether it tips, and any crossing is allowed and goes the short way to the other pose.
spec fn Course.is_valid(self, pass: [Direction], mount: Mount) -> Bool {
  taken = @crossing else return @starts_tipped and @turn == 0
  taken.is_allowed(pass, mount)
    and @turn.abs() <= 180_000
    and (pass[taken.start].azimuth + @turn + 180_000 - pass[taken.end()].azimuth) % 360_000 == 0
}

spec fn Course.aim_in(self, pass: [Direction], at: Int) -> (Int, Int) {
  opaque

  require 0 <= at < pass.size, @ends_within(pass)

  if @crossing is some(taken) and taken.start <= at < taken.end() {
    from = aim_at(pass[taken.start], @starts_tipped)
    tilt = aim_at(pass[taken.end()], not @starts_tipped).elevation - from.elevation
    return (
      from.azimuth + part_of(@turn, at - taken.start, taken.length),
      from.elevation + part_of(tilt, at - taken.start, taken.length),
    )
  }

  aim = aim_at(pass[at], @starts_tipped != (@crossing is some(taken) and at >= taken.end()))
  (aim.azimuth, aim.elevation)
}

spec fn Course.is_followed_in(self, plan: Plan, pass: [Direction], at: Int) -> Bool {
  require 0 <= at < pass.size, plan.azimuths.size == pass.size, @ends_within(pass)

  (azimuth, elevation) = @aim_in(pass, at)
  (plan.azimuths[at] - azimuth) % 360_000 == 0 and plan.elevations[at] == elevation
}

spec fn Course.is_followed_by(self, plan: Plan, pass: [Direction]) -> Bool {
  require plan.azimuths.size == pass.size, @ends_within(pass)

  every at in 0..pass.size { @is_followed_in(plan, pass, at) }
}

proof fn follower_aims_rightly(course: Course, plan: Plan, pass: [Direction], mount: Mount) {
  require course.is_valid(pass, mount), plan.azimuths.size == pass.size
  require plan.starts_tipped == course.starts_tipped, plan.crossing == course.crossing
  require course.is_followed_by(plan, pass), route.stays_inside(plan.azimuths, mount.azimuth.travel)
  claim azimuth_turn(plan) == course.turn
  claim every at in 0..pass.size { aims_rightly(plan, pass, at) }

  if course.crossing is some(taken) {
    prove every at in taken.start..=taken.end() {
      plan.azimuths[at]
        == plan.azimuths[taken.start] + part_of(course.turn, at - taken.start, taken.length)
    } by {
      stays_on_its_turn(course, taken, plan, pass, mount, at)
    }
  }
}

// No step of a crossing is as much as half a turn, so a route that doesn't unwind has to take it.
proof fn stays_on_its_turn(
  course: Course,
  taken: Crossing,
  plan: Plan,
  pass: [Direction],
  mount: Mount,
  at: Int,
) {
  require course.crossing == taken, course.is_valid(pass, mount), plan.azimuths.size == pass.size
  require course.is_followed_by(plan, pass), route.stays_inside(plan.azimuths, mount.azimuth.travel)
  require taken.start <= at <= taken.end()
  claim plan.azimuths[at]
    == plan.azimuths[taken.start] + part_of(course.turn, at - taken.start, taken.length)
  decreases at

  if at > taken.start {
    stays_on_its_turn(course, taken, plan, pass, mount, at - 1)
    crossing.steps_are_short(taken, pass, mount, course.turn, at - taken.start)
  }
}
