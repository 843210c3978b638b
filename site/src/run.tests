import ./motor { Works }
import ./samples { cart, plain_motor, with_torque }
import ./toy { Floor }

// The coefficient of friction, and the sink in meters. These are written out again from README.md,
// so that a slip in the page's own table isn't in the model too.
table floor_figures(floor: Floor) -> (F64, F64) {
  :tile   => (0.35, 0.00035)
  :wood   => (0.55, 0.0006)
  :mat    => (0.90, 0.0013)
  :carpet => (0.75, 0.0022)
  :rug    => (0.65, 0.0036)
}

// Newton's law in tiny steps of time, straight from the data sheet. It gives meters and seconds,
// when the toy stops or the clock reaches `until`.
pub fn slow_model(
  motor: Motor,
  toy: Toy,
  loss: Loss = 0,
  until: F64 = F64.infinity(),
) -> (F64, F64) {
  works = motor.works
  radius = F64(toy.wheel) / 2000.0
  mass = (F64(toy.weight) + F64(motor.weight)) / 1000.0
  key_torque = F64(works.key_torque) * (1.0 - F64(loss) / 100.0)
  full_push = key_torque / 1000.0 * 0.6 / F64(works.ratio) / radius
  free_speed = F64(works.free_rpm) / 60.0 * 2.0 * pi * radius
  spring_length = F64(works.turns * works.ratio) * 2.0 * pi * radius
  (friction, sink) = floor_figures(toy.floor)
  drag = mass * 9.81 * (0.02 + sink / radius)
  grip = mass * 9.81 * 0.6 * friction

  // A strong motor on tiny wheels is up to speed within a millisecond, and needs a shorter tick.
  tick = min(0.0005, mass * free_speed / full_push / 4.0)
  var meters = 0.0, seconds = 0.0, speed = 0.0, used = 0.0
  while seconds == 0.0 or (speed > 0.0 and seconds < until) {
    spring = full_push * (1.0 - used / spring_length * F64(100 - works.final_percent) / 100.0)
    push = if used < spring_length {
      spring - full_push * (speed / free_speed).powi(2)
    } else {
      0.0
    }

    used += tick
      * (if push > grip { free_speed * ((spring - grip) / full_push).sqrt() } else { speed })
    speed += (min(push, grip) - drag) / mass * tick
    meters += speed * tick
    seconds += tick
  }

  (meters, seconds)
}

// Whether a run ends within 0.2% of the slow model's distance and time.
pub fn agrees_with_slow_model(motor: Motor, toy: Toy, loss: Loss = 0) -> Bool {
  (meters, seconds) = slow_model(motor, toy, loss)
  end = estimate(motor, toy, loss).end()
  end.meters.is_near(meters, meters / 500.0) and end.seconds.is_near(seconds, seconds / 500.0)
}

test "a toy that grips goes as far as its wheels roll, and then coasts a little" {
  // Fifty turns of a 40 mm wheel are 6.283 m. It's then doing 0.628 × √((1.5 − 0.981) ÷ 3), which
  // is 0.26 m/s, and it slows at 0.49 m/s².
  end = estimate(plain_motor, cart).end()
  expect end.meters.is_near(6.283 + 0.07, 0.005) and end.unwound == 1.0
}

test "a weak spring stops about where it has faded to the rolling torque" {
  // 1.5 mN·m fades to 0.981 when it's 69% unwound.
  end = estimate(with_torque(25), cart).end()
  expect 0.69 < end.unwound < 0.75 and end.meters.is_near(6.283 * end.unwound, 0.001)
}

test "a weak motor runs just as one would that was made with that much less torque" {
  (key_torque, loss, left) = each((50, 10, 45), (50, 30, 35), (200, 25, 150), (25, 16, 21))
  expect estimate(with_torque(key_torque), cart, loss) == estimate(with_torque(left), cart)
}

test "wheelspin wastes the spring" {
  run = estimate(with_torque(900), cart)
  expect run.at(0.05).is_slipping and not run.at(3.0).is_slipping
  spent = run.samples.first_where(sample => sample.unwound == 1.0) else panic("it runs out")
  expect spent.meters < 6.25
}

test "wheels slip until the toy catches up with them" {
  // The rims start at 0.5895 m/s and lose 0.0157 m/s², while the toy gains 2.747 m/s².
  run = estimate(with_torque(900), cart)
  expect run.at(0.213).is_slipping and not run.at(0.214).is_slipping
}

test "a stalled toy never moves" {
  expect estimate(with_torque(21), cart).at(each(0.0, 5.0)) == Sample {}
}

test "the estimate is within 0.2% of a slow model, at the end and on the way" {
  motor = with_torque(each(22, 25, 50, 200, 900))
  fast = Motor { ..motor, works: Works { ..motor.works, free_rpm: each(100, 300, 2000) } }
  toy = Toy { ..cart, floor: each(:tile, :wood) }
  expect agrees_with_slow_model(fast, toy)

  run = estimate(fast, toy)
  for share in [0.02, 0.3, 0.9] {
    (meters, seconds) = slow_model(fast, toy, until: share * run.end().seconds)
    expect run.at(seconds).meters.is_near(meters, run.end().meters / 500.0)
  }
}

test "any run goes only forward, and comes to rest" (works: Works, toy: Toy, loss: Loss) {
  run = estimate(Motor { ..plain_motor, works }, toy, each(0, loss))
  for at in 1..run.samples.size {
    (before, after) = (run.samples[at - 1], run.samples[at])
    expect after.seconds >= before.seconds and after.meters >= before.meters
  }

  expect run.end().speed == 0.0 and run.end().seconds.is_finite()
}

test "a run has slipping wheels exactly when it's marked as wheelspin" (
  works: Works,
  toy: Toy,
  weak: Loss,
) {
  (motor, loss) = (Motor { ..plain_motor, works }, each(0, weak))
  slips = estimate(motor, toy, loss).samples.any(sample => sample.is_slipping)
  expect slips == (launch_of(motor, toy, loss) == :wheelspin)
}

test "a time between two samples is between their places" {
  run = Run { samples: [Sample {}, Sample { seconds: 2.0, meters: 3.0, unwound: 1.0 }] }
  expect run.at(0.5) == Sample { seconds: 0.5, meters: 0.75, unwound: 0.25 }
  expect run.at(9.0) == run.end()
}
