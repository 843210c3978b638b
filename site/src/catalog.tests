import ./examples { Example }
import ./run { slow_model }
import ./trial { try_motor }

test "there are sixty motors, each with its own name" {
  expect motors.size == 60
  expect Set.of(motors.map(motor => motor.name)).size == 60
}

test "every run of an example toy is within 1% of the slow model" {
  toy = Example.all[each(0..Example.all.size)].toy()
  moving = motors.map(motor => try_motor(motor, toy, 1000)).filter(trial => trial.outcome.moves())
  expect moving.size >= 8
  for trial in moving {
    (meters, seconds) = slow_model(trial.motor, toy)
    expect F64(trial.meters).is_near(meters, meters / 100.0 + 0.005)
    expect F64(trial.seconds).is_near(seconds, seconds / 100.0 + 0.05)
  }
}
