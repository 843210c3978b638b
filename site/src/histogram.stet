// The histogram over a filter's slider, which counts the motors that can move the toy.
import ./project
import ./scale { Scale, scale_of }
import ./wishes { Measure }

// The even part of a scale has this many bars, and its far notches have more of the same width.
const even_bars = 20

fn bar_count(scale: Scale) -> Int { scale.top() * even_bars / scale.even_top }

fn bar_of(scale: Scale, amount: Int) -> Int {
  min(scale.position_of(amount) * even_bars / scale.even_top, bar_count(scale) - 1)
}

// `passing` counts those of the moving motors that pass all four filters.
data Bar { moving: Int = 0, passing: Int = 0 }

// A motor counts at the least of its tries.
fn bars_for(measure: Measure) -> List<Bar> {
  scale = scale_of(measure)
  var bars = List.filled(bar_count(scale), Bar {})
  for trial in project.trials {
    spread = trial.spread() else continue
    edit bar = bars[bar_of(scale, measure.amount(trial, spread.least))]
    bar.moving += 1
    if project.wishes.shelf_of(trial) == :offered { bar.passing += 1 }
  }

  bars
}

pub view Histogram(measure: Measure) {
  bars = bars_for(measure)
  tallest = max(bars.map(bar => bar.moving).max() else 0, 4)

  <svg
    class="histogram"
    viewBox="0 0 {bars.size} {tallest}"
    preserveAspectRatio="none"
    aria-hidden="true"
  >
    for at, bar in bars key at {
      <g>
        <rect class="moving" x={at} y={tallest - bar.moving} width="0.85" height={bar.moving}/>
        <rect class="passing" x={at} y={tallest - bar.passing} width="0.85" height={bar.passing}/>
      </g>
    }
  </svg>
}
