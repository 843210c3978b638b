// Boxes, and the 24 ways to turn one inside another.

pub type Mm = Decimal(1)
pub type Length = Mm where 1.0 <= it <= 300.0

pub type Axis = along | across | upright

pub table Side | axis: Axis {
  front        | :along
  rear         | :along
  left         | :across
  right        | :across
  top          | :upright
  bottom       | :upright
}

pub fn Side.opposite(self) -> Side {
  match self {
    :front => :rear
    :rear => :front
    :left => :right
    :right => :left
    :top => :bottom
    :bottom => :top
  }
}

pub data Block { length: Length, width: Length, height: Length }

pub fn Block.extent(self, axis: Axis) -> Length {
  match axis {
    :along => @length
    :across => @width
    :upright => @height
  }
}

// The sides of the toy that a motor's own left and top faces point to.
pub data Orientation { left: Side, top: Side } where left.axis != top.axis

// Lists all 24, beginning with the motor as its maker draws it.
pub fn orientations() -> List<Orientation> {
  claim every orientation: Orientation { result.has(orientation) }

  [Side.left, :right, :front, :rear, :top, :bottom].flat_map(left => {
    top: Side = if left.axis == :upright { :left } else { :top }
    front = front_of(left, top)
    [top, front, top.opposite(), front.opposite()].map(side => Orientation { left, top: side })
  })
}

table front_of(left: Side, top: Side) -> Side {
  :left   | :top    => :front
  :left   | :front  => :bottom
  :left   | :bottom => :rear
  :left   | _       => :top
  :front  | :top    => :right
  :front  | :left   => :top
  :front  | :bottom => :left
  :front  | _       => :bottom
  :top    | :front  => :left
  :top    | :left   => :rear
  :top    | :rear   => :right
  :top    | _       => :front
  :right  | :top    => :rear
  :right  | :front  => :top
  :right  | :bottom => :front
  :right  | _       => :bottom
  :rear   | :top    => :left
  :rear   | :left   => :bottom
  :rear   | :bottom => :right
  :rear   | _       => :top
  :bottom | :front  => :right
  :bottom | :left   => :front
  :bottom | :rear   => :left
  :bottom | _       => :rear
}

// The side of the toy that one of the motor's faces points to.
pub fn Orientation.side_of(self, face: Side) -> Side {
  claim direction(result) == rotated(self, direction(face))

  match face {
    :left => @left
    :right => @left.opposite()
    :top => @top
    :bottom => @top.opposite()
    :front => front_of(@left, @top)
    :rear => front_of(@left, @top).opposite()
  }
}

// The face of the motor that points to one of the toy's sides.
pub fn Orientation.face_at(self, side: Side) -> Side {
  claim @side_of(result) == side

  Side.all.first_where(face => @side_of(face) == side) else panic("every side has a face")
}

// The room that a block takes up once it has been turned.
pub fn Orientation.turn(self, block: Block) -> Block {
  spec corner =
    rotated(self, Vector { x: block.length.units, y: block.width.units, z: block.height.units })
  claim result.length.units == corner.x.abs()
    and result.width.units == corner.y.abs()
    and result.height.units == corner.z.abs()

  Block {
    length: block.extent(@face_at(:front).axis),
    width: block.extent(@face_at(:left).axis),
    height: block.extent(@face_at(:top).axis),
  }
}

// Claims describe a turn with vectors, so that they share no table with the code above. The x axis
// points forward, y to the left and z up.
pub spec data Vector { x: Int, y: Int, z: Int }

pub spec fn direction(side: Side) -> Vector {
  match side {
    :front => Vector { x: 1, y: 0, z: 0 }
    :rear => Vector { x: -1, y: 0, z: 0 }
    :left => Vector { x: 0, y: 1, z: 0 }
    :right => Vector { x: 0, y: -1, z: 0 }
    :top => Vector { x: 0, y: 0, z: 1 }
    :bottom => Vector { x: 0, y: 0, z: -1 }
  }
}

pub spec fn cross(a: Vector, b: Vector) -> Vector {
  Vector { x: a.y * b.z - a.z * b.y, y: a.z * b.x - a.x * b.z, z: a.x * b.y - a.y * b.x }
}

// Taking the front from a cross product makes this a true rotation, and never a mirror image.
pub spec fn rotated(orientation: Orientation, v: Vector) -> Vector {
  left = direction(orientation.left)
  top = direction(orientation.top)
  front = cross(left, top)
  Vector {
    x: v.x * front.x + v.y * left.x + v.z * top.x,
    y: v.x * front.y + v.y * left.y + v.z * top.y,
    z: v.x * front.z + v.y * left.z + v.z * top.z,
  }
}
