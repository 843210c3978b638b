// How figures and choices are written on the page.
import ./geometry { Block, Mm, Orientation, Side }
import ./pricing { Quote, Yuan }

pub fn money(amount: Yuan) -> Text {
  "¥{(amount.units / 100).with_commas()}.{(amount.units % 100).zero_pad(2)}"
}

expect money(1_234_567.05) == "¥1,234,567.05"

pub fn order(quote: Quote) -> Text { "{quote.ordered.with_commas()} × {money(quote.each)}" }

pub fn mm(length: Mm) -> Text { "{length}".replace(".0", "") }

pub fn size(block: Block) -> Text {
  "{mm(block.length)} × {mm(block.width)} × {mm(block.height)} mm"
}

expect size(Block { length: 100.0, width: 9.5, height: 12.0 }) == "100 × 9.5 × 12 mm"

pub table place(side: Side) -> Str {
  :front  => "in front"
  :rear   => "at the rear"
  :left   => "on the left"
  :right  => "on the right"
  :top    => "on top"
  :bottom => "underneath"
}

pub fn posture(orientation: Orientation) -> Text {
  resting = match orientation.face_at(:bottom) {
    :bottom => "Upright"
    :top => "Upside down"
    :front => "Nose down"
    :rear => "Nose up"
    :left | :right => "On its side"
  }

  if orientation.left == :right { "{resting}, turned" } else { resting }
}
