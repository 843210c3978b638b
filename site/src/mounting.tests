import ./geometry { Block }
import ./samples { cart, plain_casing }

const as_drawn = Orientation { left: :left, top: :top }

fn nearest_fault(casing: Casing, toy: Toy) -> Fault? {
  fault_of(casing, best_orientation(casing, toy), toy)
}

test "a motor fits a cavity of exactly its size, and none that's a tenth smaller" {
  expect best_orientation(plain_casing, cart) == as_drawn
  expect nearest_fault(plain_casing, cart) is none
  cavity = each(
    Block { ..cart.cavity, length: 29.9 },
    Block { ..cart.cavity, width: 9.9 },
    Block { ..cart.cavity, height: 19.9 },
  )
  expect nearest_fault(plain_casing, Toy { ..cart, cavity }) == :too_big
}

test "in a tall cavity, a motor stands on the end that clears the floor" {
  tall = Toy { ..cart, cavity: Block { length: 20.0, width: 10.0, height: 30.0 } }
  expect fault_of(plain_casing, Orientation { left: :left, top: :front }, tall) == :scrapes
  expect best_orientation(plain_casing, tall) == Orientation { left: :left, top: :rear }
}

test "a motor that only fits with its axle lengthwise is refused" {
  wide = Toy { ..cart, cavity: Block { length: 10.0, width: 30.0, height: 20.0 } }
  expect fault_of(plain_casing, Orientation { left: :front, top: :top }, wide) == :axle_not_across
  expect nearest_fault(plain_casing, wide) == :too_big
}

test "turning a motor around to move its key makes it drive backward" {
  left_handed = Toy { ..cart, key_sides: [:left] }
  turned_around = Orientation { left: :right, top: :top }
  expect fault_of(plain_casing, turned_around, left_handed) == :backward
  expect nearest_fault(plain_casing, left_handed) == :key_blocked
  expect fault_of(Casing { ..plain_casing, spin: :counterclockwise }, turned_around, left_handed)
    is none
}

test "a casing that just touches the floor scrapes it" {
  expect nearest_fault(plain_casing, Toy { ..cart, wheel: 10.0 }) == :scrapes
  expect nearest_fault(plain_casing, Toy { ..cart, wheel: 10.1 }) is none
}

// The key is 6 mm ahead of the axle and 8 mm above it, which is 10 mm away.
test "a key on the wheel's very rim isn't behind it, and nor is one on top" {
  casing = Casing { ..plain_casing, axle_from_rear: 9.0, axle_from_bottom: 2.0 }
  expect not is_key_behind_wheel(casing, as_drawn, Toy { ..cart, wheel: 20.0 })
  expect is_key_behind_wheel(casing, as_drawn, Toy { ..cart, wheel: 20.1 })
  expect not is_key_behind_wheel(Casing { ..casing, key_face: :top }, as_drawn, cart)
}
