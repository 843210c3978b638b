// A toy and a motor with round figures, for tests whose answers are worked out by hand.
import ./geometry { Block }
import ./motor { Casing, Motor, Works }
import ./pricing { Break, PriceList }
import ./toy { Toy }

pub const cart = Toy {
  cavity: Block { length: 30.0, width: 10.0, height: 20.0 },
  key_sides: [:right],
  weight: 90.0,
  wheel: 40.0,
  floor: :wood,
}

pub const plain_casing = Casing {
  block: Block { length: 30.0, width: 10.0, height: 20.0 },
  axle_from_rear: 8.0,
  axle_from_bottom: 5.0,
  key_face: :right,
  spin: :clockwise,
}

pub const plain_motor = Motor {
  name: "Plain",
  casing: plain_casing,
  weight: 10.0,
  works: Works { key_torque: 50, turns: 5, ratio: 10, free_rpm: 300, final_percent: 50 },
  prices: PriceList { breaks: [Break { from: 500, each: 2.00 }, Break { from: 2000, each: 1.50 }] },
}

pub fn with_torque(key_torque: Int) -> Motor {
  Motor { ..plain_motor, works: Works { ..plain_motor.works, key_torque } }
}
