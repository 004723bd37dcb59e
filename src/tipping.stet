// Chooses whether the dish follows a pass upright, or tips over the zenith.

import ./mount { Angle, Mount }
import ./route { Plan, Tilt }
import ./sky { Direction, full_turn, half_turn }

// Plans a pass for a dish whose azimuth is now `from`.
pub fn plan(pass: [Direction], mount: Mount, from: Angle) -> Plan {
  require mount.azimuth.has_room(), mount.elevation.has_room()

  upright = route.plan(pass, mount.azimuth, mount.elevation, from)
  if not mount.may_tip or pass.is_empty() { return upright }
  tipped = tipped_plan(pass, mount, from) else return upright
  if not upright.fits or charge(tipped, pass, mount) < charge(upright, pass, mount) {
    tipped
  } else {
    upright
  }
}

// The seconds that a plan that fits expects to lose.
fn charge(plan: Plan, pass: [Direction], mount: Mount) -> Int {
  require mount.azimuth.has_room(), mount.elevation.has_room(), plan.azimuths.size == pass.size

  route.seconds_at_limits(plan.azimuths, pass, mount.azimuth, mount.elevation)
}

// The best plan that's tipped throughout, or none if no such plan fits.
fn tipped_plan(pass: [Direction], mount: Mount, from: Angle) -> Plan? {
  require mount.azimuth.has_room(), mount.elevation.has_room(), pass.size > 0

  // The turns are chosen as for a satellite that's at the dish's bearings, and its own elevations.
  var facing = List<Direction>(), elevations = List<Tilt>()
  reach = mount.elevation.reach()
  for direction in pass {
    elevation = half_turn - direction.elevation
    if reach.has(direction.elevation) and not reach.has(elevation) { return none }
    facing.push(Direction { ..direction, azimuth: (direction.azimuth + half_turn) % full_turn })
    elevations.push(elevation)
  }

  azimuths = try route.fitting_route(facing, mount.azimuth, mount.elevation, from)
  starting_turn = (azimuths[0] - pass[0].azimuth - half_turn) / full_turn
  Plan { starting_turn, fits: true, azimuths, elevations, starts_tipped: true }
}
