import ./catalog
import ./geometry { orientations }
import ./mounting { is_key_behind_wheel }

test "a key's shaft ends 5 mm outside the toy, with room in the picture for its bow" (toy: Toy) {
  for motor in catalog.motors {
    for way in orientations().filter(way => way.left.axis == :across) {
      for viewpoint in Viewpoint.all {
        drawing = draft(motor.casing, way, toy, viewpoint)
        angle = drawing.key_angle else continue
        body = drawing.motor.around(drawing.cavity)
        expect drawing.key_length().is_near(to_edge(drawing, angle, body) + 5.0, 0.001)
        expect drawing.key_length() + 5.0 < to_edge(drawing, angle, drawing.frame())
      }
    }
  }
}

test "a key is said to be behind the wheel just when it's drawn inside it" (toy: Toy) {
  for motor in catalog.motors {
    for way in orientations().filter(way => way.left.axis == :across) {
      drawing = draft(motor.casing, way, toy, :side)
      (x, y) = drawing.motor.center()
      is_inside = drawing.key_angle is none and x.hypot(y) < drawing.wheels[0].width / 2.0
      expect is_key_behind_wheel(motor.casing, way, toy) == is_inside
    }
  }
}

// How far it is from the middle of the motor to the edge of `bounds`, in the direction of `angle`.
fn to_edge(drawing: Drawing, angle: Int, bounds: Rect) -> F64 {
  (x, y) = drawing.motor.center()
  (across, down) = (F64(angle).to_radians().cos(), F64(angle).to_radians().sin())
  max(
    (bounds.x - x) * across + (bounds.y - y) * down,
    (bounds.x + bounds.width - x) * across + (bounds.y + bounds.height - y) * down,
  )
}
