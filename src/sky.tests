test "the angle between two rays is measured across the sky" {
  (a, b, angle) = each(
    ((10.0, 0.0), (12.0, 0.0), 2.0),
    ((359.0, 0.0), (721.0, 0.0), 2.0),
    ((0.0, 60.0), (0.002, 60.0), 0.001),
    ((90.0, 89.0), (270.0, 89.0), 2.0),
    ((0.0, 0.0), (180.0, 0.0), 180.0),
  )

  first = Ray.toward(a.0 * 1000.0, a.1 * 1000.0)
  second = Ray.toward(b.0 * 1000.0, b.1 * 1000.0)
  expect first.angle_to(second).is_near(angle * 1000.0, 0.000_001)
}
