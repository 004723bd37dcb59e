// Chooses whether the dish follows a pass upright, or tips over the zenith.

import ./crossing { Crossing, aim_at }
import ./mount { Angle, Mount, Turn }
import ./route { Plan, Tilt }
import ./sky { Direction, Heading, full_turn, half_turn, turn_between }

// Plans a pass for a dish whose azimuth is now `from`.
pub fn plan(pass: [Direction], mount: Mount, from: Angle) -> Plan {
  require mount.azimuth.has_room(), mount.elevation.has_room()

  var best = route.plan(pass, mount.azimuth, mount.elevation, from)
  if not mount.may_tip or pass.is_empty() { return best }
  for course in tipping_courses(pass, mount) {
    other = course.plan(pass, mount, from) else continue
    if not best.fits or rank(other, pass, mount, from) < rank(best, pass, mount, from) {
      best = other
    }
  }

  best
}

// How good a plan that fits is. Each part matters only if those before it tie, and less is better.
// So a plan that stays upright wins any tie for the seconds lost.
fn rank(
  plan: Plan,
  pass: [Direction],
  mount: Mount,
  from: Angle,
) -> (Int, Bool, Bool, Int, Heading) {
  require mount.azimuth.has_room(), mount.elevation.has_room()
  require plan.azimuths.size == pass.size, pass.size > 0

  start = plan.azimuths[0]
  (
    charge(plan, pass, mount),
    plan.crossing is not none,
    plan.starts_tipped,
    (start - from).abs(),
    start,
  )
}

// The seconds that a plan that fits expects to lose.
fn charge(plan: Plan, pass: [Direction], mount: Mount) -> Int {
  require mount.azimuth.has_room(), mount.elevation.has_room(), plan.azimuths.size == pass.size

  // A crossing counts twice, since the motor has to turn back.
  outrun = if plan.crossing is some(taken) { 2 * taken.length } else { crossing.swing(pass, mount) }
  outrun + route.seconds_at_limits(plan.azimuths, pass, mount.azimuth, mount.elevation)
}

// A way to tip, on any turn of the cables.
type Course {
  starts_tipped: Bool,
  crossing: Crossing? = none,
  // How far the azimuth goes during the crossing.
  turn: Turn = 0,
}

fn tipping_courses(pass: [Direction], mount: Mount) -> List<Course> {
  var courses: List<Course> = [Course { starts_tipped: true }]
  found = crossing.find(pass, mount) else return courses
  turn = turn_between(pass[found.start].azimuth, pass[found.end()].azimuth + half_turn)
  for starts_tipped in [false, true] {
    courses.push(Course { starts_tipped, crossing: found, turn })

    // Half a turn is as short one way as the other.
    if turn == -half_turn {
      courses.push(Course { starts_tipped, crossing: found, turn: half_turn })
    }
  }

  courses
}

// The best plan along this course, or none if no such plan fits.
fn Course.plan(self, pass: [Direction], mount: Mount, from: Angle) -> Plan? {
  require mount.azimuth.has_room(), mount.elevation.has_room(), pass.size > 0

  // The turns are chosen as for a satellite that's at the dish's bearings, and its own elevations.
  var facing = List<Direction>(), elevations = List<Tilt>()
  reach = mount.elevation.reach()
  for at, direction in pass {
    (azimuth, elevation) = @aim(pass, at)
    if reach.has(direction.elevation) and not reach.has(elevation) { return none }
    facing.push(Direction { ..direction, azimuth: azimuth.floor_mod(full_turn) })
    elevations.push(elevation)
  }

  azimuths = try route.fitting_route(facing, mount.azimuth, mount.elevation, from)
  Plan {
    starting_turn: (azimuths[0] - aim_at(pass[0], @starts_tipped).azimuth) / full_turn,
    fits: true,
    azimuths,
    elevations,
    starts_tipped: @starts_tipped,
    crossing: @crossing,
  }
}

// The azimuth, on any turn, and the elevation to aim at as a second begins.
fn Course.aim(self, pass: [Direction], at: Size) -> (Int, Tilt) {
  require at < pass.size

  if @crossing is some(taken) and taken.has(at) {
    from = aim_at(pass[taken.start], @starts_tipped)
    tilt = aim_at(pass[taken.end()], not @starts_tipped).elevation - from.elevation
    return (from.azimuth + taken.share(@turn, at), from.elevation + taken.share(tilt, at))
  }

  aim = aim_at(pass[at], crossing.is_tipped(@starts_tipped, @crossing, at))
  (aim.azimuth, aim.elevation)
}
