// What several modules' tests share.

// The angle across the sky between two (azimuth, elevation) pairs, all in millidegrees. It uses
// the haversine formula, so it has nothing in common with Ray.
pub fn separation(a: (Int, Int), b: (Int, Int)) -> F64 {
  across = haversine(a.1 - b.1) + cosine(a.1) * cosine(b.1) * haversine(a.0 - b.0)
  2.0 * across.clamp(0.0, 1.0).sqrt().asin().to_degrees() * 1000.0
}

fn cosine(millidegrees: Int) -> F64 { (F64(millidegrees) / 1000.0).to_radians().cos() }
fn haversine(millidegrees: Int) -> F64 { (F64(millidegrees) / 2000.0).to_radians().sin().powi(2) }
