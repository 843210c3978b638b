// What a maker's data sheet says about a motor.
import ./geometry { Block, Length, Mm, Side }
import ./pricing { PriceList }
import ./toy { Weight }

// The way that the axle turns, to someone who is looking at the motor's right face.
pub type Spin = clockwise | counterclockwise

// The axle runs through the left and right faces, and the key is in the middle of `key_face`.
pub data Casing {
  block: Block,
  axle_from_rear: Length,
  axle_from_bottom: Length,
  key_face: Side,
  spin: Spin,
} where axle_from_rear < block.length and axle_from_bottom < block.height

// How far a face is from the axle.
pub fn Casing.reach(self, face: Side) -> Mm {
  match face {
    :rear => @axle_from_rear
    :front => @block.length - @axle_from_rear
    :bottom => @axle_from_bottom
    :top => @block.height - @axle_from_bottom
    :left | :right => 0.0
  }
}

type Figure = Int where 1 <= it <= 10_000
type Percent = Int where 0 <= it <= 100

pub data Works {
  key_torque: Figure,      // What the last turn of the key takes, in mN·m.
  turns: Figure,           // The turns of the key in a full wind.
  ratio: Figure,           // The turns of the axle for each one of the key.
  free_rpm: Figure,        // The axle's speed at full wind, with the wheels off the floor.
  final_percent: Percent,  // How much of the torque is left just before the spring runs out.
}

pub data Motor { name: Text, casing: Casing, weight: Weight, works: Works, prices: PriceList }
