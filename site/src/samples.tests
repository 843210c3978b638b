// A toy and a motor with round figures, for tests whose answers are worked out by hand.
import ./geometry { Block }
import ./motor { Casing }
import ./toy { Toy }

pub const cart = Toy {
  cavity: Block { length: 30.0, width: 10.0, height: 20.0 },
  key_sides: [:right],
  weight: 90.0,
  wheel: 40.0,
  floor: :wood,
}

pub const plain_casing = Casing {
  block: Block { length: 30.0, width: 10.0, height: 20.0 },
  axle_from_rear: 8.0,
  axle_from_bottom: 5.0,
  key_face: :right,
  spin: :clockwise,
}
