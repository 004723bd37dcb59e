import random
import ./mount { Span }

const milli = 1_000_000
const springy = Frame { frequency: 2_000, damping: 50, wind_bend: 40, max_bend: 500 }
const rigid = Frame { ..springy, max_bend: 0 }

fn drive_with(slack: Int, frame: Frame) -> Drive {
  travel = Span { min: -10_000, max: 10_000 }
  Drive.new(Axis { travel, max_speed: 5_000, max_acceleration: 2_000, slack, frame }, 0)
}

// Aims at an angle in millidegrees for some seconds.
fn Drive.hold(edit self, angle: Int, seconds: Int, wind_load: F64 = 0.0) {
  for _ in 0..seconds * 100 { @step(Aim { position: angle * milli }, wind_load) }
}

test "after a reversal, the dish stays still until the slack is taken up" {
  var drive = drive_with(100, rigid)
  for (aim, angle) in [(50, 0), (1_000, 950), (900, 950), (880, 930)] {
    drive.hold(aim, 5)
    expect drive.angle() == angle
  }
}

test "a steady wind bends any frame in proportion to its load, up to the most it can bend" {
  (load, angle) = each((1.0, 40), (-2.5, -100), (100.0, 500))
  var drive = drive_with(0, Frame { ..springy, frequency: each(2_000, 60_000) })
  drive.hold(0, 30, load)
  expect drive.angle() == angle
}

test "a gust rings the frame at its natural frequency, and overshoots as its damping says" {
  var drive = drive_with(0, springy), peak = 0, peak_tick = 0
  for tick in 1..=100 {
    drive.step(Aim { position: 0 }, 1.0)
    if drive.bend > peak { (peak, peak_tick) = (drive.bend, tick) }
  }

  // The first peak is after half a period, at 1 + exp(-pi z / sqrt(1 - z²)) for a damping of z.
  expect peak_tick == 25
  expect (F64(peak) / F64(40 * milli)).is_near(1.8545, 0.002)
}

// Draws 10 to a power from `least` to `most`.
fn draw_magnitude(edit rng: random.Rng, least: F64, most: F64) -> Int {
  (10.0).pow(least + (most - least) * rng.float()).to_int() else panic("it fits an Int")
}

// How fast a damped spring's slowest motion dies away, in e-foldings a second.
fn settling_rate(frame: Frame) -> F64 {
  (omega, zeta) = (tau * F64(frame.frequency) / 1000.0, F64(frame.damping) / 1000.0)
  if zeta < 1.0 { omega * zeta } else { omega / (zeta + (zeta * zeta - 1.0).sqrt()) }
}

test "any frame settles about as soon as a real one, and overshoots only if it's underdamped" (
  seed: Int,
) {
  var rng = random.new(seed)
  frequency = draw_magnitude(edit rng, 3.0, each(6.0, 18.0))
  frame = Frame { ..springy, frequency, damping: draw_magnitude(edit rng, 1.5, 4.0) }
  var drive = drive_with(0, frame), peak = 0

  // A real frame is within 1% after 7 e-foldings. This allows twice that, and a tenth of a second.
  for _ in 0..(1_400.0 / settling_rate(frame)).to_int_clamped(0) + 10 {
    drive.step(Aim { position: 0 }, 1.0)
    peak = max(peak, drive.bend)
  }

  expect (F64(drive.bend) / F64(40 * milli)).is_near(1.0, 0.01)
  expect F64(peak) / F64(40 * milli) <= if frame.damping < 1_000 { 2.0 } else { 1.000_001 }

  // Ringing that lasts for many ticks isn't lost, however fast it is. The steps may miss each
  // crest by a sixth of a swing, which halves the overshoot that they see.
  if frame.damping <= 100 and settling_rate(frame) <= 20.0 { expect peak >= 56 * milli }
}

test "a frame that has settled in a calm stops dead" {
  var drive = drive_with(0, springy)
  drive.hold(1_000, 1_500)
  expect drive.bend_speed == 0.0
}

test "the dish lags a motor that's speeding up, by the acceleration over omega squared" {
  var drive = drive_with(0, Frame { ..springy, damping: 1_000 })
  drive.hold(9_000, 2)
  expect (F64(drive.bend) / F64(milli)).is_near(-2_000.0 / (2.0 * tau).powi(2), 0.01)
}

test "a gale that blows the dish toward a limit takes it no further than the limit" {
  way = each(1, -1)
  var drive = drive_with(101, springy)
  for _ in 0..1_000 {
    drive.step(Aim { position: way * 20_000 * milli }, F64(way) * 100.0)
    expect (drive.gear + drive.bend).abs() <= 10_000 * milli
  }

  // The motor stops 551 short, and the gear trails it by half of the slack.
  expect drive.gear + drive.bend == way * (9_898 * milli + milli / 2)
}
