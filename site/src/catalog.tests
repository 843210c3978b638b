test "there are sixty motors, each with its own name" {
  expect motors.size == 60
  expect Set.of(motors.map(motor => motor.name)).size == 60
}
