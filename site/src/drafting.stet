// Lays out the drawings of a motor in its cavity. They're in millimeters from the middle of the
// axle, with the toy facing right and y pointing down the page.
import ./geometry { Block, Orientation, Side }
import ./motor { Casing }
import ./toy { Toy }

pub data Rect { x: F64, y: F64, width: F64, height: F64 }

pub fn Rect.center(self) -> (F64, F64) { (@x + @width / 2.0, @y + @height / 2.0) }

fn Rect.around(self, other: Rect) -> Rect {
  (x, y) = (min(@x, other.x), min(@y, other.y))
  right = max(@x + @width, other.x + other.width)
  bottom = max(@y + @height, other.y + other.height)
  Rect { x, y, width: right - x, height: bottom - y }
}

pub table Viewpoint | label: Str       | facing: Side {
  side              | "From the right" | :right
  plan              | "From above"     | :top
}

// `key_angle` is in degrees clockwise from forward, and is none if the key is seen end on.
pub data Drawing { motor: Rect, cavity: Rect, wheels: List<Rect>, key_angle: Int? }

pub fn draft(casing: Casing, orientation: Orientation, toy: Toy, viewpoint: Viewpoint) -> Drawing {
  room = orientation.turn(casing.block)
  below_axle = F64(casing.reach(orientation.face_at(:bottom)))
  middle = F64(room.length) / 2.0 - F64(casing.reach(orientation.face_at(:rear)))
  motor = outline(room, viewpoint, middle, below_axle)
  cavity = outline(toy.cavity, viewpoint, middle, below_axle)
  Drawing {
    motor,
    cavity,
    wheels: wheels_of(F64(toy.wheel), viewpoint, motor.around(cavity)),
    key_angle: angle_of(viewpoint, orientation.side_of(casing.key_face)),
  }
}

// The motor stands in the middle of the cavity's floor, so the two are placed alike.
fn outline(block: Block, viewpoint: Viewpoint, middle: F64, below_axle: F64) -> Rect {
  (length, width, height) = (F64(block.length), F64(block.width), F64(block.height))
  x = middle - length / 2.0
  match viewpoint {
    :side => Rect { x, y: below_axle - height, width: length, height }
    :plan => Rect { x, y: -width / 2.0, width: length, height: width }
  }
}

fn wheels_of(diameter: F64, viewpoint: Viewpoint, body: Rect) -> List<Rect> {
  disc = Rect { x: -diameter / 2.0, y: -diameter / 2.0, width: diameter, height: diameter }
  if viewpoint == :side { return [disc] }
  (gap, tread) = (1.0, 3.0)
  [body.y - gap - tread, body.y + body.height + gap].map(y => Rect { ..disc, y, height: tread })
}

table angle_of(viewpoint: Viewpoint, side: Side) -> Int? {
  _     | :front  => 0
  _     | :rear   => 180
  :side | :bottom => 90
  :side | :top    => 270
  :plan | :right  => 90
  :plan | :left   => 270
  _     | _       => none
}

// The key's shaft goes from the middle of the motor to just outside the toy.
pub fn Drawing.key_length(self) -> F64 {
  body = @motor.around(@cavity)
  inside = match @key_angle {
    some(90) => body.y + body.height - @motor.center().1
    some(270) => @motor.center().1 - body.y
    else => body.width / 2.0
  }

  inside + 5.0
}

// What the picture has to show, with a margin for the key. The margin doesn't depend on where the
// key is, so that the drawing holds still as orientations are compared.
pub fn Drawing.frame(self) -> Rect {
  margin = 11.0
  body = @motor.around(@cavity)
  var frame = Rect {
    x: body.x - margin,
    y: body.y - margin,
    width: body.width + 2.0 * margin,
    height: body.height + 2.0 * margin,
  }

  for wheel in @wheels { frame = frame.around(wheel) }

  frame
}
