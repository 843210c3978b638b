// The scales of the filters' sliders. dial.stet has those of the form's.
import widgets/range_slider { Range }
import ./wishes { Band, Measure }

// A slider's positions go by `step` from 0 to `top()`. Up to `even_top`, a position is an amount,
// in the units of Measure.amount. The `far_notches` after that go by ever larger round numbers,
// since a small order or large wheels take a motor's figures far beyond the usual.
pub data Scale { even_top: Int, step: Int, far_notches: Int }

// Each has enough far notches to set a limit above any motor's figure, and they fill a whole number
// of the histogram's bars.
pub table scale_of(measure: Measure) -> Scale {
  :distance => Scale { even_top: 2000, step: 25, far_notches: 12 }  // 20 m, and on to 300 m.
  :time     => Scale { even_top: 800, step: 10, far_notches: 4 }    // 80 s, and on to 200 s.
  :effort   => Scale { even_top: 100, step: 1, far_notches: 0 }     // No toy changes an effort.
  :price    => Scale { even_top: 800, step: 5, far_notches: 40 }    // ¥8, and on to ¥80,000.
}

const round_amounts: List<Int> = [10, 100, 1000, 10_000, 100_000].flat_map(
  power => [10, 12, 15, 20, 25, 30, 40, 50, 60, 80].map(digits => digits * power)
)

pub fn Scale.top(self) -> Int { @even_top + @far_notches * @step }

fn Scale.far_amounts(self) -> List<Int> {
  round_amounts.filter(amount => amount > @even_top)[..@far_notches]
}

fn Scale.amount_at(self, position: Int) -> Int {
  if position <= @even_top { return position }
  @far_amounts()[(position - @even_top) / @step - 1]
}

pub fn Scale.position_of(self, amount: Int) -> Int {
  if amount <= @even_top { return amount }
  @even_top + @step * @far_amounts().count(far => far <= amount)
}

// The top of a slider means no limit.
pub fn Scale.band_at(self, thumbs: Range) -> Band {
  Band {
    low: @amount_at(thumbs.low),
    high: if thumbs.high < @top() { @amount_at(thumbs.high) } else { none },
  }
}

pub fn Scale.thumbs_for(self, band: Band) -> Range {
  low = @position_of(band.low)
  Range { low, high: max(low, band.high.map(high => @position_of(high)) else @top()) }
}
