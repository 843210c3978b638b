// A slider for each measure, under a histogram of the motors that can move the toy.
import widgets/range_slider { Range }
import ./pricing { Yuan }
import ./project
import ./rounding { Meters, Seconds }
import ./trial { Trial }
import ./wishes { Band, Measure, Wishes }
import ./words

const even_bars = 20

const round_amounts: List<Int> = [10, 100, 1000, 10_000, 100_000].flat_map(
  power => [10, 12, 15, 20, 25, 30, 40, 50, 60, 80].map(digits => digits * power)
)

// A slider's positions go by `step` from 0 to `top`. Up to `even_top`, a position is an amount, in
// the units of Measure.amount. The notches after that go by ever larger round numbers, since a
// small order or large wheels take a motor's figures far beyond the usual.
data Scale { label: Text, even_top: Int, top: Int, step: Int }

table scale_of(measure: Measure) -> Scale {
  :distance => Scale { label: "Distance", even_top: 2000, top: 2300, step: 25 }
  :time     => Scale { label: "Running time", even_top: 800, top: 840, step: 10 }
  :effort   => Scale { label: "Winding effort", even_top: 100, top: 100, step: 1 }
  :price    => Scale { label: "Price per toy", even_top: 800, top: 1000, step: 5 }
}

fn Scale.far_amounts(self) -> List<Int> {
  round_amounts.filter(amount => amount > @even_top)[..(@top - @even_top) / @step]
}

fn Scale.amount_at(self, position: Int) -> Int {
  if position <= @even_top { return position }
  @far_amounts()[(position - @even_top) / @step - 1]
}

fn Scale.position_of(self, amount: Int) -> Int {
  if amount <= @even_top { return amount }
  @even_top + @step * @far_amounts().count(far => far <= amount)
}

fn amount_text(measure: Measure, amount: Int) -> Text {
  match measure {
    :distance => "{F64(Meters.units(amount))} m"
    :time => "{F64(Seconds.units(amount))} s"
    :effort => "{amount} mN·m"
    :price => words.money(Yuan.units(amount))
  }
}

fn band_text(measure: Measure, band: Band) -> Text {
  low = amount_text(measure, band.low)
  match band.high {
    none => if band.low == 0 { "Any" } else { "At least {low}" }
    some(high) if band.low == 0 => "Up to {amount_text(measure, high)}"
    some(high) => "{low} to {amount_text(measure, high)}"
  }
}

pub view Filters() {
  <div class="title-bar">
    <h2>"What should it do?"</h2>
    <button
      class="ghost small"
      disabled={project.wishes == Wishes {}}
      on.click={project.clear_wishes()}
    >
      "Clear filters"
    </button>
  </div>
  <div class="filters">
    for measure in Measure.all {
      <Filter measure={measure} band={project.wishes.band(measure)}/>
    }
  </div>
}

view Filter(measure: Measure, band: Band) {
  live scale = scale_of(measure)
  var thumbs = to_thumbs(band, scale_of(measure))

  // The band also changes when the filters are cleared, or are set in another tab.
  task follow_band {
    restart on band

    @thumbs = to_thumbs(band, @scale)
  }

  <div class="filter" data-measure={measure} class.is-set={band != Band {}}>
    <h3>{@scale.label}</h3>
    <output>{band_text(measure, band)}</output>
    <Histogram measure={measure}/>
    <range_slider.Slider
      class="thumbs"
      style.--low={F64(@thumbs.low) / F64(@scale.top)}
      style.--high={F64(@thumbs.high) / F64(@scale.top)}
      aria-label={@scale.label}
      low_label="Least {measure.name}"
      high_label="Most {measure.name}"
      max={@scale.top}
      step={@scale.step}
      value={edit @thumbs}
      on.input={project.set_band(measure, to_band(@thumbs, @scale))}
    />
  </div>
}

// The top of a slider means no limit.
fn to_band(thumbs: Range, scale: Scale) -> Band {
  Band {
    low: scale.amount_at(thumbs.low),
    high: if thumbs.high < scale.top { scale.amount_at(thumbs.high) } else { none },
  }
}

fn to_thumbs(band: Band, scale: Scale) -> Range {
  low = scale.position_of(band.low)
  Range { low, high: max(low, band.high.map(high => scale.position_of(high)) else scale.top) }
}

fn bar_count(scale: Scale) -> Int { scale.top * even_bars / scale.even_top }

// A motor counts at the least of its tries, and only if it moves.
fn bar_of(measure: Measure, trial: Trial) -> Int? {
  scale = scale_of(measure)
  amount = measure.amount(trial, try trial.spread()?.least)
  min(scale.position_of(amount) * even_bars / scale.even_top, bar_count(scale) - 1)
}

// The solid part of each bar is the motors that pass all four filters.
view Histogram(measure: Measure) {
  scale = scale_of(measure)
  bars = bar_count(scale)
  offered = project.trials.filter(trial => project.wishes.shelf_of(trial) == :offered)
  moving_bars = project.trials.filter_map(trial => bar_of(measure, trial))
  offered_bars = offered.filter_map(trial => bar_of(measure, trial))
  totals = List.filled_by(bars, bar => moving_bars.count(other => other == bar))
  tallest = max(totals.max() else 0, 4)

  <svg
    class="histogram"
    viewBox="0 0 {bars} {tallest}"
    preserveAspectRatio="none"
    aria-hidden="true"
  >
    for bar, total in totals key bar {
      passing = offered_bars.count(other => other == bar)
      <g>
        <rect class="moving" x={bar} y={tallest - total} width="0.85" height={total}/>
        <rect class="passing" x={bar} y={tallest - passing} width="0.85" height={passing}/>
      </g>
    }
  </svg>
}
