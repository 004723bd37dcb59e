// What the caller says about its antenna. Angles are in millidegrees.

import ./sky { WindSpeed, zenith }

// An axis's angle. An azimuth isn't wrapped, so 370 degrees is one turn further round than 10.
pub type Angle = Int where -720_000 <= it <= 720_000

// How far an axis turns, either way. Two Headings can be this far apart.
pub type Turn = Int where -2_160_000 <= it <= 2_160_000

// Millidegrees a second, or for an acceleration, millidegrees a second per second.
pub type Rate = Int where 1 <= it <= 360_000

// The angles from `min` to `max`, including both.
pub data Span { min: Angle, max: Angle }

pub fn Span.has(self, angle: Int) -> Bool {
  claim result == (@min <= angle <= @max)

  @min <= angle <= @max
}

// How far something gives way.
pub type Play = Int where 0 <= it <= 360_000

// How the frame that carries the dish bends about one axis. It acts as a damped spring.
pub data Frame {
  // Its natural frequency, in millihertz.
  frequency: Int where it >= 1,
  // In thousandths of critical damping.
  damping: Int where it >= 0,
  // How far a steady wind of 10 m/s bends it, from the worst direction.
  wind_bend: Play,
  // It bends no further than this either way. Zero makes it rigid.
  max_bend: Play,
}

// One of the mount's two axes.
pub data Axis {
  // The travel limits.
  travel: Span,
  // In millidegrees a second.
  max_speed: Rate,
  // In millidegrees a second per second.
  max_acceleration: Rate,
  // How far the motor turns, when it reverses, before the gears bite.
  slack: Play,
  frame: Frame,
}

// How far the dish can be from where its motor is.
pub fn Axis.margin(self) -> Int { @slack.ceil_div(2) + @frame.max_bend }

// Whether the travel leaves the motor anywhere to be.
pub fn Axis.has_room(self) -> Bool { @travel.min + @margin() <= @travel.max - @margin() }

// Where the motor may go, without the dish swinging past a travel limit.
pub fn Axis.reach(self) -> Span {
  require @has_room()

  Span { min: @travel.min + @margin(), max: @travel.max - @margin() }
}

// The time for a turn either way at top speed and the time to start and stop, each rounded up.
pub fn Axis.seconds_to_turn(self, turn: Turn) -> Int {
  turn.abs().ceil_div(@max_speed) + @max_speed.ceil_div(@max_acceleration)
}

// Whether an elevation's motor can go to both sides of the zenith.
pub fn Axis.can_tip(self) -> Bool {
  require @has_room()

  @reach().min < zenith < @reach().max
}

// Where the two axes stand.
pub data Position { azimuth: Angle, elevation: Angle }

// When the dish gives up tracking to shelter from the wind. Its speeds are in millimeters a second.
pub data Storm {
  // Where it shelters. The azimuth isn't wrapped.
  position: Position,
  // It retreats as soon as the wind is this strong.
  retreat_wind: WindSpeed,
  // It comes back once the wind has stayed at or below `calm_wind` for `calm_seconds`.
  calm_wind: WindSpeed,
  calm_seconds: Size,
}

pub data Mount {
  // Its cables hang straight in the middle of this axis's travel.
  azimuth: Axis,
  elevation: Axis,
  // The most that the dish can be off the satellite and still have a signal.
  half_beamwidth: Int where 0 <= it <= 180_000,
  storm: Storm,
  // Whether the dish may tip over the zenith, and follow a pass with its elevation past 90 degrees.
  may_tip: Bool = false,
  // The seconds that the dish rests with no pass before it parks in its storm position. With zero,
  // it never parks.
  park_delay: Size = 0,
}

// Whether a position is inside the travel limits.
pub fn Mount.allows(self, position: Position) -> Bool {
  @azimuth.travel.has(position.azimuth) and @elevation.travel.has(position.elevation)
}
