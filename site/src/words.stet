// How figures and choices are written on the page.
import ./geometry { Block, Mm, Orientation, Side, Vector, direction, rotated }
import ./motor { Casing }
import ./pricing { Quote, Yuan }
import ./rounding { Meters, Seconds }
import ./wishes { Band, Measure }

pub fn money(amount: Yuan) -> Text {
  "¥{(amount.units / 100).with_commas()}.{(amount.units % 100).zero_pad(2)}"
}

expect money(1_234_567.05) == "¥1,234,567.05"

pub fn order(quote: Quote) -> Text { "{quote.ordered.with_commas()} × {money(quote.each)}" }

pub fn mm(length: Mm) -> Text { "{length}".replace(".0", "") }

pub fn size(block: Block) -> Text {
  "{mm(block.length)} × {mm(block.width)} × {mm(block.height)} mm"
}

expect size(Block { length: 100.0, width: 9.5, height: 12.0 }) == "100 × 9.5 × 12 mm"

// `units` are those of Measure.amount.
pub fn amount(measure: Measure, units: Int) -> Text {
  match measure {
    :distance => "{F64(Meters.units(units))} m"
    :time => "{F64(Seconds.units(units))} s"
    :effort => "{units} mN·m"
    :price => money(Yuan.units(units))
  }
}

pub fn band(measure: Measure, limits: Band) -> Text {
  low = amount(measure, limits.low)
  match limits.high {
    none => if limits.low == 0 { "Any" } else { "At least {low}" }
    some(high) if limits.low == 0 => "Up to {amount(measure, high)}"
    some(high) => "{low} to {amount(measure, high)}"
  }
}

table place(side: Side) -> Str {
  :front  => "in front"
  :rear   => "at the rear"
  :left   => "on the left"
  :right  => "on the right"
  :top    => "on top"
  :bottom => "underneath"
}

pub fn posture(orientation: Orientation) -> Text {
  claim result == posture_by_vectors(orientation)

  resting = match orientation.face_at(:bottom) {
    :bottom => "Upright"
    :top => "Upside down"
    :front => "Nose down"
    :rear => "Nose up"
    :left | :right => "On its side"
  }

  if orientation.left == :right { "{resting}, turned" } else { resting }
}

// Where the key comes out of the toy.
pub fn key_place(casing: Casing, orientation: Orientation) -> Text {
  claim result == place_by_vector(rotated(orientation, direction(casing.key_face)))

  place(orientation.side_of(casing.key_face))
}

// What the words mean, by where the motor's top, nose and left face point.
spec fn posture_by_vectors(orientation: Orientation) -> Text {
  (top, nose) = (rotated(orientation, direction(:top)), rotated(orientation, direction(:front)))
  resting = match (top.z, nose.z) {
    (1, _) => "Upright"
    (-1, _) => "Upside down"
    (_, 1) => "Nose up"
    (_, -1) => "Nose down"
    else => "On its side"
  }

  if rotated(orientation, direction(:left)).y < 0 { "{resting}, turned" } else { resting }
}

spec fn place_by_vector(key: Vector) -> Text {
  if key.x > 0 { return "in front" }
  if key.x < 0 { return "at the rear" }
  if key.y > 0 { return "on the left" }
  if key.y < 0 { return "on the right" }
  if key.z > 0 { "on top" } else { "underneath" }
}

// A designer who points the axle at the wheels and follows the words can't mount a motor in any
// other way, or cut the key's hole in another side.
pub proof fn the_words_leave_no_doubt(
  meant: Orientation,
  built: Orientation,
  side: Side,
  cut: Side,
) {
  claim if meant.left.axis == :across
      and built.left.axis == :across
      and posture(built) == posture(meant) {
    built == meant
  }

  claim if place(cut) == place(side) { cut == side }
}
