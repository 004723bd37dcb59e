// What the caller says about its antenna. Angles are in millidegrees.

// An axis's angle. An azimuth isn't wrapped, so 370 degrees is one turn further round than 10.
pub type Angle = Int where -720_000 <= it <= 720_000

// Millidegrees a second, or for an acceleration, millidegrees a second per second.
pub type Rate = Int where 1 <= it <= 360_000

// The angles from `min` to `max`, including both.
pub data Span { min: Angle, max: Angle }

pub fn Span.has(self, angle: Int) -> Bool {
  claim result == (@min <= angle <= @max)

  @min <= angle <= @max
}
