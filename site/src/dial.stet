// The scales of the weight's and the wheel's sliders.
import ./toy { Diameter, Weight }

// A slider's positions run from `least` to `top()`. Up to `even_top`, a position is the figure
// itself, in grams or millimeters. After that, each one adds `far_step`.
pub table Dial | least: Int | even_top: Int | most: Int | far_step: Int {
  weight       | 1          | 300           | 2000      | 10
  wheel        | 5          | 80            | 200       | 2
}

pub fn Dial.top(self) -> Int { @even_top + (@most - @even_top) / @far_step }

pub fn Dial.figure_at(self, position: Int) -> Int {
  if position <= @even_top { position } else { @even_top + (position - @even_top) * @far_step }
}

// Where the thumb goes for a figure, which is the nearest position. But only a limit is put at an
// end, since an arrow can't take the thumb any further from there.
pub fn Dial.position_of(self, tenths: Int) -> Int {
  if tenths == @least * 10 { return @least }
  if tenths == @most * 10 { return @top() }

  beyond = tenths - @even_top * 10
  nearest = if beyond <= 0 {
    (tenths + 5) / 10
  } else {
    @even_top + (beyond + @far_step * 5) / (@far_step * 10)
  }

  nearest.clamp(@least + 1, @top() - 1)
}

// The figure in tenths, once an arrow has moved the browser's thumb by one position.
spec fn after_arrow(dial: Dial, tenths: Int, by: Int) -> Int {
  moved = dial.position_of(tenths) + by
  if dial.least <= moved <= dial.top() { dial.figure_at(moved) * 10 } else { tenths }
}

// Each arrow moves a figure its own way, by at most 10% or 2 units, until it's at the limit.
spec fn is_steady(dial: Dial, tenths: Int, lowest: Int, highest: Int) -> Bool {
  (down, up) = (after_arrow(dial, tenths, -1), after_arrow(dial, tenths, 1))
  allowed = max(tenths / 10, 20)
  dial.least <= dial.position_of(tenths) <= dial.top()
    and lowest <= down <= tenths <= up <= highest
    and (down == tenths) == (tenths == lowest)
    and (up == tenths) == (tenths == highest)
    and tenths - down <= allowed
    and up - tenths <= allowed
}

pub proof fn an_arrow_only_nudges(weight: Weight, wheel: Diameter) {
  claim is_steady(:weight, weight.units, 10, 20_000)
  claim is_steady(:wheel, wheel.units, 50, 2000)
}

// A slider runs from one of its field's limits to the other. Its figures go by ones up to `usual`,
// and those take at least half of it.
spec fn covers(dial: Dial, lowest: Int, usual: Int, highest: Int) -> Bool {
  dial.figure_at(dial.least) == lowest
    and dial.figure_at(dial.top()) == highest
    and 2 * (usual - dial.least) >= dial.top() - dial.least
    and every figure in lowest..=usual {
      dial.figure_at(figure) == figure and dial.position_of(figure * 10) == figure
    }
}

pub proof fn the_sliders_cover_their_fields() {
  claim covers(:weight, 1, 300, 2000) and covers(:wheel, 5, 80, 200)
}
