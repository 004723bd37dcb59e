// Why trying each course on its best turn finds the best of all the plans that tip.

part of tipping

spec fn course_of(plan: Plan) -> Course {
  Course { starts_tipped: plan.starts_tipped, crossing: plan.crossing, turn: azimuth_turn(plan) }
}

// Whether it tips, and any crossing is allowed and goes the short way to the other pose.
spec fn is_way_to_tip(course: Course, pass: [Direction], mount: Mount) -> Bool {
  taken = course.crossing else return course.starts_tipped and course.turn == 0
  taken.is_allowed(pass, mount)
    and course.turn.abs() <= 180_000
    and (pass[taken.start].azimuth + course.turn + 180_000 - pass[taken.end()].azimuth) % 360_000
      == 0
}

spec fn is_followed_in(course: Course, plan: Plan, pass: [Direction], at: Int) -> Bool {
  require 0 <= at < pass.size, plan.azimuths.size == pass.size, course.ends_within(pass)

  (azimuth, elevation) = course.aim_in(pass, at)
  (plan.azimuths[at] - azimuth) % 360_000 == 0 and plan.elevations[at] == elevation
}

spec fn is_followed_by(course: Course, plan: Plan, pass: [Direction]) -> Bool {
  require plan.azimuths.size == pass.size, course.ends_within(pass)

  every at in 0..pass.size { is_followed_in(course, plan, pass, at) }
}

proof fn follower_aims_rightly(course: Course, plan: Plan, pass: [Direction], mount: Mount) {
  require is_way_to_tip(course, pass, mount), plan.azimuths.size == pass.size
  require plan.starts_tipped == course.starts_tipped, plan.crossing == course.crossing
  require is_followed_by(course, plan, pass), stays_inside(plan.azimuths, mount.azimuth.travel)
  claim azimuth_turn(plan) == course.turn
  claim every at in 0..pass.size { aims_rightly(plan, pass, at) }

  if course.crossing is some(taken) {
    prove every at in taken.start..=taken.end() {
      plan.azimuths[at]
        == plan.azimuths[taken.start] + part_of(course.turn, at - taken.start, taken.length)
    } by {
      stays_on_its_turn(course, taken, plan, pass, mount, at)
    }
  }
}

// No step of a crossing is as much as half a turn, so a route that doesn't unwind has to take it.
proof fn stays_on_its_turn(
  course: Course,
  taken: Crossing,
  plan: Plan,
  pass: [Direction],
  mount: Mount,
  at: Int,
) {
  require course.crossing == taken,
    is_way_to_tip(course, pass, mount),
    plan.azimuths.size == pass.size
  require is_followed_by(course, plan, pass), stays_inside(plan.azimuths, mount.azimuth.travel)
  require taken.start <= at <= taken.end()
  claim plan.azimuths[at]
    == plan.azimuths[taken.start] + part_of(course.turn, at - taken.start, taken.length)
  decreases at

  if at > taken.start {
    stays_on_its_turn(course, taken, plan, pass, mount, at - 1)
    crossing.steps_are_short(taken, pass, mount, course.turn, at - taken.start)
  }
}
