import ./motor { Works }
import ./samples { cart, plain_motor, with_torque }
import ./toy { Floor }

// The cart and its motor weigh 0.981 N, on wheels with a radius of 20 mm.
test "the torques are those worked out by hand" {
  expect axle_torque(plain_motor) == 3.000            // 50 × 0.6 ÷ 10
  expect rolling_torque(plain_motor, cart) == 0.981   // 0.981 × (0.6 + 0.02 × 20)
  expect starting_torque(plain_motor, cart) == 1.276  // 0.981 × 1.3, rounded up
  expect grip_torque(plain_motor, cart) == 6.474      // 0.981 × 0.6 × 0.55 × 20, rounded down
}

// Rolling takes 0.981 × (the sink in mm + 0.4), and the tires hold 11.772 × the grip.
test "each floor drags and grips by the figures in README.md" {
  floors: List<(Text, Torque, Torque)> = [
    ("Glazed tile", 0.736, 4.120),
    ("Wood", 0.981, 6.474),
    ("Foam mat", 1.668, 10.594),
    ("Carpet", 2.551, 8.829),
    ("Shaggy rug", 3.924, 7.651),
  ]
  expect Floor.all.size == floors.size
  for at, floor in Floor.all {
    toy = Toy { ..cart, floor }
    expect (Text(floor.label), rolling_torque(plain_motor, toy), grip_torque(plain_motor, toy))
      == floors[at]
  }
}

test "a motor stalls when it's a thousandth short of the starting torque" {
  (key_torque, launch) = each((1275, Launch.stalled), (1276, Launch.clean))
  works = Works { ..plain_motor.works, key_torque, ratio: 600 }
  expect launch_of(Motor { ..plain_motor, works }, cart) == launch
}

test "the wheels spin once the torque passes their grip" {
  expect launch_of(with_torque(107), cart) == :clean
  expect launch_of(with_torque(108), cart) == :wheelspin
}

test "tiny wheels in a rug spin in place, unless the motor is too weak to start at all" {
  bogged = Toy { ..cart, wheel: 10.0, floor: :rug }
  expect launch_of(with_torque(500), bogged) == :stuck
  expect launch_of(plain_motor, bogged) == :stalled
}

// 8 × 0.6 ÷ 21 is 0.22857, and 98% of that is 0.224. If it were rounded first, that would be 0.223.
test "a weak spring's torque is rounded down once, at the end" {
  flea = Motor { ..plain_motor, works: Works { ..plain_motor.works, key_torque: 8, ratio: 21 } }
  expect [0, 2, 3, 100].map(loss => axle_torque(flea, loss).units) == [228, 224, 221, 0]
}

test "a weak spring can cure wheelspin, or stall the toy" {
  expect launch_of(with_torque(108), cart, loss: 1) == :clean
  expect launch_of(with_torque(25), cart, loss: 14) == :clean    // It has 1.290, and needs 1.276.
  expect launch_of(with_torque(25), cart, loss: 15) == :stalled  // It has 1.275.
}
