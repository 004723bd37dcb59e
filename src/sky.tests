import ./mount { Position }
import /tests/support/measures { separation }

test "the angle between two rays is measured across the sky" {
  (a, b, angle) = each(
    ((10.0, 0.0), (12.0, 0.0), 2.0),
    ((359.0, 0.0), (721.0, 0.0), 2.0),
    ((0.0, 60.0), (0.002, 60.0), 0.001),
    ((90.0, 89.0), (270.0, 89.0), 2.0),
    ((0.0, 0.0), (180.0, 0.0), 180.0),
  )

  first = Ray.toward(a.0 * 1000.0, a.1 * 1000.0)
  second = Ray.toward(b.0 * 1000.0, b.1 * 1000.0)
  expect first.angle_to(second).is_near(angle * 1000.0, 0.000_001)
}

fn ray_to(position: Position) -> Ray { Ray.toward(F64(position.azimuth), F64(position.elevation)) }

test "the angle between any two rays agrees with the haversine formula" (a: Position, b: Position) {
  expected = separation((a.azimuth, a.elevation), (b.azimuth, b.elevation))
  expect ray_to(a).angle_to(ray_to(b)).is_near(expected, 0.01)
}

type Step = Int where 0 <= it <= 100

test "a ray that's part way to another is on the straight line to it" (
  a: Position,
  b: Position,
  step: Step,
) {
  (start, end, fraction) = (ray_to(a), ray_to(b), F64(step) / 100.0)
  between = start.part_way_to(end, fraction)
  expect 0.0 <= start.angle_to(between) <= 180_000.0

  // The middle of a line between opposite directions is the dish itself, which has no direction.
  whole = start.angle_to(end)
  if step == 50 and whole > 179_999.0 { return }

  // This solves the triangle that the line makes with the dish.
  (sin, cos) = (radians(whole).sin(), radians(whole).cos())
  gone = (fraction * sin).atan2(1.0 - fraction + fraction * cos).to_degrees() * 1000.0
  expect start.angle_to(between).is_near(gone, 0.01)
  expect between.angle_to(end).is_near(whole - gone, 0.01)
}
