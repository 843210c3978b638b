// What a maker's data sheet says about a motor.
import ./geometry { Block, Length, Mm, Side }

// The way that the axle turns, to someone who is looking at the motor's right face.
pub type Spin = clockwise | counterclockwise

// The axle runs through the left and right faces, and the key is in the middle of `key_face`.
pub data Casing {
  block: Block,
  axle_from_rear: Length,
  axle_from_bottom: Length,
  key_face: Side,
  spin: Spin,
} where axle_from_rear < block.length and axle_from_bottom < block.height

// How far a face is from the axle.
pub fn Casing.reach(self, face: Side) -> Mm {
  match face {
    :rear => @axle_from_rear
    :front => @block.length - @axle_from_rear
    :bottom => @axle_from_bottom
    :top => @block.height - @axle_from_bottom
    :left | :right => 0.0
  }
}
