// A slider for each measure, under a histogram of the motors that can move the toy.
import widgets/range_slider { Range }
import ./pricing { Yuan }
import ./project
import ./trial { Meters, Seconds }
import ./wishes { Band, Measure, Wishes }
import ./words

const bars = 20

// `top` and `step` are in the units of Measure.amount.
data Scale { label: Text, top: Int, step: Int }

table scale_of(measure: Measure) -> Scale {
  :distance => Scale { label: "Distance", top: 2000, step: 25 }
  :time     => Scale { label: "Running time", top: 800, step: 10 }
  :effort   => Scale { label: "Winding effort", top: 100, step: 1 }
  :price    => Scale { label: "Price per toy", top: 800, step: 5 }
}

fn amount_text(measure: Measure, amount: Int) -> Text {
  match measure {
    :distance => "{F64(Meters.units(amount))} m"
    :time => "{F64(Seconds.units(amount))} s"
    :effort => "{amount} mN·m"
    :price => words.money(Yuan.units(amount))
  }
}

fn band_text(measure: Measure, band: Band) -> Text {
  low = amount_text(measure, band.low)
  match band.high {
    none => if band.low == 0 { "Any" } else { "At least {low}" }
    some(high) if band.low == 0 => "Up to {amount_text(measure, high)}"
    some(high) => "{low} to {amount_text(measure, high)}"
  }
}

pub view Filters() {
  <div class="title-bar">
    <h2>"What should it do?"</h2>
    <button
      class="ghost small"
      disabled={project.wishes == Wishes {}}
      on.click={project.clear_wishes()}
    >
      "Clear filters"
    </button>
  </div>
  <div class="filters">
    for measure in Measure.all {
      <Filter measure={measure} band={project.wishes.band(measure)}/>
    }
  </div>
}

view Filter(measure: Measure, band: Band) {
  live scale = scale_of(measure)
  var thumbs = to_thumbs(band, scale_of(measure))

  // The band also changes when the filters are cleared, or are set in another tab.
  task follow_band {
    restart on band

    @thumbs = to_thumbs(band, @scale)
  }

  <div class="filter" data-measure={measure} class.is-set={band != Band {}}>
    <h3>{@scale.label}</h3>
    <output>{band_text(measure, band)}</output>
    <Histogram measure={measure}/>
    <range_slider.Slider
      aria-label={@scale.label}
      low_label="Least {measure.name}"
      high_label="Most {measure.name}"
      max={@scale.top}
      step={@scale.step}
      value={edit @thumbs}
      on.input={project.set_band(measure, to_band(@thumbs, @scale))}
    />
  </div>
}

// The top of a slider means no limit, so that a motor which is off the scale can still be offered.
fn to_band(thumbs: Range, scale: Scale) -> Band {
  Band { low: thumbs.low, high: if thumbs.high < scale.top { thumbs.high } else { none } }
}

fn to_thumbs(band: Band, scale: Scale) -> Range {
  Range { low: band.low, high: max(band.low, band.high else scale.top) }
}

fn bar_of(measure: Measure, amount: Int) -> Int {
  min(amount * bars / scale_of(measure).top, bars - 1)
}

// The solid part of each bar is the motors that pass all four filters.
view Histogram(measure: Measure) {
  moving = project.trials.filter(trial => trial.outcome.moves())
  offered = moving.filter(trial => project.wishes.shelf_of(trial) == :offered)
  moving_bars = moving.map(trial => bar_of(measure, measure.amount(trial)))
  offered_bars = offered.map(trial => bar_of(measure, measure.amount(trial)))
  totals = List.filled_by(bars, bar => moving_bars.count(other => other == bar))
  tallest = max(totals.max() else 0, 4)

  <svg
    class="histogram"
    viewBox="0 0 {bars} {tallest}"
    preserveAspectRatio="none"
    aria-hidden="true"
  >
    for bar, total in totals key bar {
      passing = offered_bars.count(other => other == bar)
      <g>
        <rect class="moving" x={bar} y={tallest - total} width="0.85" height={total}/>
        <rect class="passing" x={bar} y={tallest - passing} width="0.85" height={passing}/>
      </g>
    }
  </svg>
}
