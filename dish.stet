// Simulates a ground antenna as it follows satellite passes. The caller works out the orbits and
// keeps the real hardware. Every angle is in millidegrees.

import ./src/drive { Drive }
import ./src/mount { Mount, Position }
import ./src/route { Plan }
import ./src/sky { Direction }

// Why a dish can't be made.
pub type BadMount =
  // The limits are the wrong way round, or too close to leave room for the slack and the bend.
  | no_azimuth_travel
  | no_elevation_travel
  | start_outside_travel

// An antenna, which keeps its place from one pass to the next.
pub type Dish { mount: Mount, azimuth: Drive, elevation: Drive }
  claim @azimuth.axis == @mount.azimuth and @elevation.axis == @mount.elevation

// Makes a dish that's at rest at `start`, or as near to it as the motors go.
export fn Dish.new(mount: Mount, start: Position) -> Dish fails BadMount {
  claim if succeeds { result.mount == mount }

  if not mount.azimuth.has_room() { fail :no_azimuth_travel }
  if not mount.elevation.has_room() { fail :no_elevation_travel }
  if not mount.allows(start) { fail :start_outside_travel }

  Dish {
    mount,
    azimuth: Drive.new(mount.azimuth, start.azimuth),
    elevation: Drive.new(mount.elevation, start.elevation),
  }
}

// Where the dish points, including the slack and the bend.
export fn Dish.position(self) -> Position {
  // **Travel.**
  claim is_within_limits(result, @mount)

  Position { azimuth: @azimuth.angle(), elevation: @elevation.angle() }
}

spec fn is_within_limits(position: Position, mount: Mount) -> Bool {
  mount.azimuth.travel.min <= position.azimuth <= mount.azimuth.travel.max
    and mount.elevation.travel.min <= position.elevation <= mount.elevation.travel.max
}

// How far the cables are wound clockwise from hanging straight.
export fn Dish.cable_twist(self) -> Int { @azimuth.twist() }

// Chooses the turns for a pass that has one direction for each second, without moving the dish.
export fn Dish.plan(self, pass: [Direction]) -> Plan {
  // **Fit.**
  claim route.fits_if_any_can(result, pass, @mount.azimuth.travel)

  route.plan(pass, @mount.azimuth, @mount.elevation, @azimuth.angle())
}
