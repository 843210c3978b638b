// A scale drawing of a motor in its cavity.
import ./drafting { Drawing, Rect, Viewpoint, draft }
import ./geometry { Orientation }
import ./motor { Casing }
import ./mounting { fault_of }
import ./toy { Toy }

pub view Blueprint(casing: Casing, orientation: Orientation, toy: Toy) {
  fault = fault_of(casing, orientation, toy)
  drawings = Viewpoint.all.map(viewpoint => draft(casing, orientation, toy, viewpoint))

  // Both views are as tall as the taller needs, which keeps them to one scale.
  height = drawings.map(drawing => drawing.frame().height).max() else return

  <div class="blueprint" data-fault={fault}>
    for at, viewpoint in Viewpoint.all key at {
      drawing = drawings[at]
      frame = drawing.frame()
      <figure data-viewpoint={viewpoint}>
        <svg
          viewBox="{frame.x} {frame.center().1 - height / 2.0} {frame.width} {height}"
          role="img"
          aria-label="The motor in the cavity"
        >
          <Shape class="cavity" bounds={drawing.cavity}/>
          <Shape class="motor" bounds={drawing.motor} rx="1"/>
          match viewpoint {
            :side => <Wheel
              radius={F64(toy.wheel) / 2.0}
              frame={frame}
              is_backward={fault == :backward}
            />
            :plan => <Axle wheels={drawing.wheels}/>
          }
          <Key
            drawing={drawing}
            is_facing={orientation.side_of(casing.key_face) == viewpoint.facing}
          />
        </svg>
        <figcaption><span>{viewpoint.label}</span><span>"forward →"</span></figcaption>
      </figure>
    }
  </div>
}

view Shape(bounds: Rect, ...rect) {
  <rect x={bounds.x} y={bounds.y} width={bounds.width} height={bounds.height} .../>
}

view Wheel(radius: F64, frame: Rect, is_backward: Bool) {
  <path class="ground" d="M{frame.x} {radius}h{frame.width}"/>
  <circle class="wheel" r={radius}/>
  <circle class="axle" r="0.8"/>
  <path
    class="spin"
    transform="scale({if is_backward { -radius } else { radius }} {radius})"
    d="M-0.75 0A0.75 0.75 0 0 1 0 -0.75m-0.15 -0.1l0.15 0.1l-0.13 0.13"
  />
}

view Axle(wheels: [Rect]) {
  <path class="axle" d="M0 {wheels[0].y}V{-wheels[0].y}"/>
  for at, wheel in wheels key at { <Shape class="wheel" bounds={wheel} rx="1"/> }
}

view Key(drawing: Drawing, is_facing: Bool) {
  (x, y) = drawing.motor.center()

  if drawing.key_angle is some(angle) {
    <path
      class="key"
      transform="translate({x} {y}) rotate({angle})"
      d="M0 -0.6H{drawing.key_length()}c0 -7 7 -5 4 0.6c3 5.6 -4 7.6 -4 0.6H0z"
    />
  } else {
    <circle class="key" class.is-hidden={not is_facing} cx={x} cy={y} r="1.8"/>
  }
}
