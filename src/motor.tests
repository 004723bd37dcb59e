const degree = 1_000_000_000

// It turns at up to 5 degrees a second, and takes 2.5 seconds to reach that speed.
fn motor_at(start: Angle) -> Motor {
  Motor.new(Span { min: -90_000, max: 90_000 }, 5_000, 2_000, start)
}

test "a slew takes the time that speed and acceleration allow, and doesn't overshoot" {
  way = each(1, -1)
  var motor = motor_at(0), ticks = 0
  while motor.position != way * 50 * degree or motor.speed != 0 {
    motor.step(Aim { position: way * 50 * degree })
    ticks += 1
    expect way * motor.position <= 50 * degree
  }

  // That's 50 / 5 seconds, and 2.5 more for starting and stopping.
  expect 1250 <= ticks <= 1253
}

test "a motor catches a moving aim, and then stays exactly on it" {
  var motor = motor_at(-10_000)
  for tick in 1..=1000 {
    aim = Aim { position: tick * degree / 100, speed: degree / 100 }
    motor.step(aim)
    if tick > 600 { expect motor.position == aim.position }
  }
}

test "a motor that follows its aim into a limit comes to rest there" {
  way = each(1, -1)
  var motor = motor_at(0)
  for tick in 1..=3000 {
    motor.step(Aim { position: way * tick * degree / 25, speed: way * degree / 25 })
  }

  expect motor.position == way * 90 * degree and motor.speed == 0
}

test "a motor keeps its limits whatever it's aimed at" (speed: Rate, push: Rate, aims: [Aim]) {
  var motor = Motor.new(Span { min: -500, max: 500 }, speed, push, 0)
  for aim in aims {
    for _ in 0..50 {
      before = motor
      motor.step(aim)
      expect motor.position.abs() <= degree / 2
      expect (motor.position - before.position).abs() <= speed * 10_000
      expect (motor.speed - before.speed).abs() <= push * 100
    }
  }
}

test "the closing speed is exact where a float's square root rounds up" {
  // For this gap, the number under the root is just 1 less than (speed + acceleration)².
  (speed, acceleration) = (3_990_000_001, 10_000_000)
  gap = 799_995_000_400
  expect closing_speed(gap, acceleration) == speed - 1
}
