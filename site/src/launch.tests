import ./motor { Works }
import ./samples { cart, plain_motor, with_torque }

// The cart and its motor weigh 0.981 N, on wheels with a radius of 20 mm.
test "the torques are those worked out by hand" {
  expect axle_torque(plain_motor) == 3.000            // 50 × 0.6 ÷ 10
  expect rolling_torque(plain_motor, cart) == 0.981   // 0.981 × (0.6 + 0.02 × 20)
  expect starting_torque(plain_motor, cart) == 1.276  // 0.981 × 1.3, rounded up
  expect grip_torque(plain_motor, cart) == 6.474      // 0.981 × 0.6 × 0.55 × 20, rounded down
}

test "a motor stalls when it's a thousandth short of the starting torque" {
  (key_torque, launch) = each((1275, Launch.stalled), (1276, Launch.clean))
  works = Works { ..plain_motor.works, key_torque, ratio: 600 }
  expect launch_of(Motor { ..plain_motor, works }, cart) == launch
}

test "the wheels spin once the torque passes their grip" {
  expect launch_of(with_torque(107), cart) == :clean
  expect launch_of(with_torque(108), cart) == :wheelspin
}

test "tiny wheels in a rug spin in place, unless the motor is too weak to start at all" {
  bogged = Toy { ..cart, wheel: 10.0, floor: :rug }
  expect launch_of(with_torque(500), bogged) == :stuck
  expect launch_of(plain_motor, bogged) == :stalled
}
