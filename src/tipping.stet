// Chooses whether the dish follows a pass upright, or tips over the zenith.

part tipping_proofs

import ./course { Course, from_behind, stays_tipped }
import ./crossing { Crossing, part_of }
import ./estimate {
  Estimator, bearings_dont_matter, find_loss_with_fit, find_loss_without_fit, loss_at_limits,
  loss_with_fit, loss_without_fit,
}
import ./mount { Angle, Mount }
import ./plan { Plan, points_along, stays_inside, unwind_count }
import ./route
import ./sky { Direction, Heading, half_turn, turn_between }

// Whether a plan tips by the rules, and fits: it never unwinds, its azimuths are inside the limits,
// and the elevation's motor can reach its aim in every second in which it could upright.
pub spec fn is_allowed(plan: Plan, pass: [Direction], mount: Mount) -> Bool {
  require mount.elevation.has_room()

  reach = mount.elevation.reach()
  mount.may_tip
    and plan.tips()
    and plan.azimuths.size == pass.size > 0
    and stays_inside(plan.azimuths, mount.azimuth.travel)
    and (plan.crossing is not some(taken)
      or (taken.is_allowed(pass, mount) and azimuth_turn(plan).abs() <= 180_000))
    and (every at in 0..pass.size { aims_rightly(plan, pass, at) })
    and every at in 0..pass.size {
      not reach.has(pass[at].elevation) or reach.has(plan.elevations[at])
    }
}

// How far the azimuth goes during a plan's crossing.
spec fn azimuth_turn(plan: Plan) -> Int {
  taken = plan.crossing else return 0
  if taken.end() >= plan.azimuths.size { return 0 }
  plan.azimuths[taken.end()] - plan.azimuths[taken.start]
}

// Whether both aims are moving evenly through a crossing, or else point at the satellite from the
// pose that the dish is in.
spec fn aims_rightly(plan: Plan, pass: [Direction], at: Int) -> Bool {
  require 0 <= at < pass.size, plan.azimuths.size == pass.size

  var is_tipped = plan.starts_tipped
  if plan.crossing is some(taken) and at > taken.start {
    (start, end) = (taken.start, taken.start + taken.length)
    if end >= pass.size { return false }
    if at < end {
      (azimuths, elevations) = (plan.azimuths, plan.elevations)
      return azimuths[at]
          == azimuths[start] + part_of(azimuths[end] - azimuths[start], at - start, taken.length)
        and elevations[at]
          == elevations[start]
            + part_of(elevations[end] - elevations[start], at - start, taken.length)
    }

    is_tipped = not is_tipped
  }

  satellite = pass[at]
  (plan.azimuths[at] - satellite.azimuth - if is_tipped { 180_000 } else { 0 }) % 360_000 == 0
    and plan.elevations[at]
      == if is_tipped { 180_000 - satellite.elevation } else { satellite.elevation }
}

// Whether a plan is for this pass and says truly whether it fits, and does fit if there's any way
// at all to follow the whole pass without unwinding, upright or by tipping.
pub spec fn fits_if_any_can(chosen: Plan, pass: [Direction], mount: Mount) -> Bool {
  opaque

  require mount.elevation.has_room()

  if chosen.tips() and chosen.fits {
    return is_allowed(chosen, pass, mount) and counts_its_turn(chosen, pass)
  }

  if chosen.tips() {
    return keeps_its_pose(chosen, pass, mount)
      and pass.size > 0
      and counts_its_turn(chosen, pass)
      and nothing_fits(pass, mount)
  }

  route.fits_upright_if_any_can(chosen, pass, mount.azimuth.travel)
    and (every at, direction in pass { chosen.elevations[at] == direction.elevation })
    and (chosen.fits or nothing_fits(pass, mount))
}

spec fn nothing_fits(pass: [Direction], mount: Mount) -> Bool {
  require mount.elevation.has_room()

  (every other: Plan { not is_allowed(other, pass, mount) }) and every other: List<Heading> {
    not (points_along(other, pass) and stays_inside(other, mount.azimuth.travel))
  }
}

spec fn counts_its_turn(plan: Plan, pass: [Direction]) -> Bool {
  require plan.azimuths.size == pass.size > 0

  tip = if plan.starts_tipped { 180_000 } else { 0 }
  plan.azimuths[0] == pass[0].azimuth + tip + plan.starting_turn * 360_000
}

// Whether a plan expects to lose no more seconds than any route that tips and fits, with ties going
// to one that doesn't cross, and then to an upright start. If it stays upright, it's also the best
// of the upright routes.
pub spec fn loses_least_with_fit(chosen: Plan, pass: [Direction], mount: Mount) -> Bool {
  opaque

  require mount.azimuth.has_room(), mount.elevation.has_room(), chosen.azimuths.size == pass.size

  (chosen.tips() or route.loses_least_upright(chosen, pass, mount)) and every other: Plan {
    if is_allowed(other, pass, mount) {
      merit_with_fit(chosen, pass, mount) <= merit_with_fit(other, pass, mount)
    }
  }
}

spec fn merit_with_fit(plan: Plan, pass: [Direction], mount: Mount) -> (Int, Bool, Bool) {
  require mount.azimuth.has_room(), mount.elevation.has_room(), plan.azimuths.size == pass.size

  (
    loss_with_fit(plan.azimuths, plan.crossing, pass, mount),
    plan.crossing is not none,
    plan.starts_tipped,
  )
}

// Whether a plan tips only if it fits where no upright route does, or else expects to lose less
// than any that the dish could take instead.
pub spec fn tips_only_to_gain(chosen: Plan, pass: [Direction], mount: Mount) -> Bool {
  opaque

  require mount.azimuth.has_room(), mount.elevation.has_room(), chosen.azimuths.size == pass.size

  if not chosen.tips() { return true }
  if not chosen.fits {
    return every other: Plan {
      if keeps_its_pose(other, pass, mount)
          and not other.tips()
          and route.is_in_lanes(other.azimuths) {
        loss_without_fit(chosen, pass, mount) < loss_without_fit(other, pass, mount)
      }
    }
  }

  every other: List<Heading> {
    if points_along(other, pass) and stays_inside(other, mount.azimuth.travel) {
      loss_with_fit(chosen.azimuths, chosen.crossing, pass, mount)
        < loss_with_fit(other, none, pass, mount)
    }
  }
}

// Whether a plan points at the satellite from one pose throughout, and it's one that the mount may
// take. It may wait at limits, and unwind.
spec fn keeps_its_pose(plan: Plan, pass: [Direction], mount: Mount) -> Bool {
  (mount.may_tip or not plan.starts_tipped)
    and plan.crossing is none
    and plan.azimuths.size == pass.size
    and every at in 0..pass.size { aims_rightly(plan, pass, at) }
}

// Whether a plan that doesn't fit expects to lose no more seconds than any route that keeps one
// pose, within three turns of north. Ties go to an upright one, and then to the fewest unwinds.
pub spec fn loses_least_without_fit(chosen: Plan, pass: [Direction], mount: Mount) -> Bool {
  opaque

  require mount.azimuth.has_room(), mount.elevation.has_room(), chosen.azimuths.size == pass.size

  chosen.fits or every other: Plan {
    if keeps_its_pose(other, pass, mount) and route.is_in_lanes(other.azimuths) {
      merit_without_fit(chosen, pass, mount) <= merit_without_fit(other, pass, mount)
    }
  }
}

spec fn merit_without_fit(plan: Plan, pass: [Direction], mount: Mount) -> (Int, Bool, Int) {
  require mount.azimuth.has_room(), mount.elevation.has_room(), plan.azimuths.size == pass.size

  (loss_without_fit(plan, pass, mount), plan.starts_tipped, unwind_count(plan.azimuths))
}

// Plans a pass for a dish whose azimuth is now `from`.
pub fn best_plan(pass: [Direction], mount: Mount, from: Angle) -> Plan {
  require mount.azimuth.has_room(), mount.elevation.has_room()
  claim result.azimuths.size == pass.size
  claim fits_if_any_can(result, pass, mount)
  claim loses_least_with_fit(result, pass, mount)
  claim loses_least_without_fit(result, pass, mount)
  claim tips_only_to_gain(result, pass, mount)
  claim if not mount.may_tip { not result.tips() }
  claim if not result.tips() { result == route.upright_plan(pass, mount, from) }

  var best = route.upright_plan(pass, mount, from)
  if not mount.may_tip or pass.is_empty() { return best }
  spec upright = best
  courses = tipping_courses(pass, mount)
  for tried, course in courses {
    invariant if best.tips() {
      is_allowed(best, pass, mount) and best.fits and counts_its_turn(best, pass)
    } else {
      best == upright
    }

    // The upright plan is only ever replaced by a better one.
    invariant if best.tips() and upright.fits {
      merit_with_fit(best, pass, mount) < merit_with_fit(upright, pass, mount)
    }

    // No plan along a course that has been tried beats the best so far.
    invariant every rival: Plan {
      if is_allowed(rival, pass, mount) and courses[..tried].has(course_of(rival)) {
        best.fits and merit_with_fit(best, pass, mount) <= merit_with_fit(rival, pass, mount)
      }
    }

    other = fitting_plan(course, pass, mount, from) else continue
    if not best.fits or rank(other, pass, mount, from) < rank(best, pass, mount, from) {
      best = other
    }
  }

  if best.fits { return best }
  tipped = tipped_plan_without_fit(pass, mount, from)
  gains = find_loss_without_fit(tipped, pass, mount) < find_loss_without_fit(best, pass, mount)
  if gains { tipped } else { best }
}

// How good a plan that fits is. Each part matters only if those before it tie, and less is better.
// So a plan that stays upright wins any tie for the seconds lost.
fn rank(
  plan: Plan,
  pass: [Direction],
  mount: Mount,
  from: Angle,
) -> (Int, Bool, Bool, Int, Heading) {
  require mount.azimuth.has_room(), mount.elevation.has_room()
  require plan.azimuths.size == pass.size, pass.size > 0
  proved require stays_inside(plan.azimuths, mount.azimuth.travel)
  claim (result.0, result.1, result.2) == merit_with_fit(plan, pass, mount)

  start = plan.azimuths[0]
  (
    find_loss_with_fit(plan, pass, mount),
    plan.crossing is not none,
    plan.starts_tipped,
    (start - from).abs(),
    start,
  )
}

fn tipping_courses(pass: [Direction], mount: Mount) -> List<Course> {
  require mount.elevation.has_room()
  claim every course in result { is_way_to_tip(course, pass, mount) }
  claim every other: Plan {
    if is_allowed(other, pass, mount) { result.has(course_of(other)) }
  }

  var courses: List<Course> = [stays_tipped]
  found = crossing.find(pass, mount) else return courses
  turn = turn_between(pass[found.start].azimuth, pass[found.end()].azimuth + half_turn)
  for starts_tipped in [false, true] {
    courses.push(Course { starts_tipped, crossing: found, turn })

    // Half a turn is as short one way as the other.
    if turn == -half_turn {
      courses.push(Course { starts_tipped, crossing: found, turn: half_turn })
    }
  }

  courses
}

// The best plan along a course, or none if no such plan fits.
fn fitting_plan(course: Course, pass: [Direction], mount: Mount, from: Angle) -> Plan? {
  require mount.azimuth.has_room(), mount.elevation.has_room(), pass.size > 0
  proved require mount.may_tip and is_way_to_tip(course, pass, mount)
  claim if result is some(found) {
    is_allowed(found, pass, mount) and found.fits and counts_its_turn(found, pass)
  }

  claim every other: Plan {
    if is_allowed(other, pass, mount) and course_of(other) == course {
      result is some(found)
        and merit_with_fit(found, pass, mount) <= merit_with_fit(other, pass, mount)
    }
  }

  prove every other: Plan {
    if is_allowed(other, pass, mount) and course_of(other) == course {
      is_followed_by(course, other, pass)
    }
  }

  reach = mount.elevation.reach()
  for at, direction in pass {
    if reach.has(direction.elevation) and not reach.has(course.aim(pass, at).1) { return none }
  }

  facing = course.facing(pass)
  prove every other: Plan {
    if is_allowed(other, pass, mount) and course_of(other) == course {
      points_along(other.azimuths, facing)
        and loss_at_limits(other.azimuths, pass, mount)
          == loss_at_limits(other.azimuths, facing, mount)
    }
  } by {
    bearings_dont_matter(other.azimuths, pass, facing, mount)
  }

  azimuths = try route.fitting_route(facing, mount, from)

  // It loses the same along the real pass, since only the bearings differ.
  proof bearings_dont_matter(azimuths, pass, facing, mount)
  fitting = course.plan_along(azimuths, pass, fits: true)
  proof follower_aims_rightly(course, fitting, pass, mount)
  fitting
}

// Plans a pass that no route fits, for a dish that stays tipped throughout.
fn tipped_plan_without_fit(pass: [Direction], mount: Mount, from: Angle) -> Plan {
  require mount.azimuth.has_room(), mount.elevation.has_room(), pass.size > 0
  claim result.starts_tipped and result.crossing is none and not result.fits
  claim points_along(result.azimuths, from_behind(pass))
  claim every at, direction in pass { result.elevations[at] == 180_000 - direction.elevation }
  claim result.azimuths[0] == pass[0].azimuth + 180_000 + result.starting_turn * 360_000
  claim every other: Plan {
    if other.starts_tipped
        and points_along(other.azimuths, from_behind(pass))
        and route.is_in_lanes(other.azimuths) {
      (loss_without_fit(result, pass, mount), unwind_count(result.azimuths))
        <= (loss_without_fit(other, pass, mount), unwind_count(other.azimuths))
    }
  }

  estimator = Estimator.without_fit(mount, is_tipped: true)
  azimuths = route.best_route(stays_tipped.facing(pass), estimator, from)
  stays_tipped.plan_along(azimuths, pass, fits: false)
}
