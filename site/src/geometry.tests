const block = Block { length: 30.0, width: 10.0, height: 20.0 }

test "there are 24 orientations, and the first leaves a motor as it is" {
  expect orientations().size == 24
  expect Side.all.all(face => orientations()[0].side_of(face) == face)
}

test "tipping a block onto its nose swaps its length and its height" {
  tipped = Orientation { left: :left, top: :front }
  expect tipped.side_of(:front) == :bottom and tipped.face_at(:top) == :rear
  expect tipped.turn(block) == Block { length: 20.0, width: 10.0, height: 30.0 }
}

test "a turn can move all three axes" {
  turned = Orientation { left: :top, top: :front }
  expect turned.turn(block) == Block { length: 20.0, width: 30.0, height: 10.0 }
}
