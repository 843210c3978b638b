import ./catalog
import ./demands { Allowance, Demands }
import ./examples { Example }
import ./pricing { Quantity }
import ./rounding { Finish }
import ./toy { Toy, possible_key_sides }
import ./trial { Trial, try_motor }
import ./words

// The upper limit at each of a slider's notches but the last, which has none.
fn limits_of(scale: Scale) -> List<Int> {
  List.filled_by(scale.top() / scale.step, at => {
    scale.band_at(Range { low: 0, high: at * scale.step }).high else panic("it's not the last")
  })
}

// A motor that doesn't move still has an effort and a price.
fn finishes_of(trial: Trial) -> List<Finish> {
  spread = trial.spread() else return [Finish { meters: 0, seconds: 0 }]
  [spread.least, spread.greatest]
}

// Lists the figures for which no limit can be set between them and a third more, give or take a
// step.
fn out_of_reach(toy: Toy, toys: Quantity, allowance: Allowance = 0) -> List<Text> {
  roomy = Toy { ..toy, cavity: Example.truck.toy().cavity, key_sides: possible_key_sides() }
  trials = catalog.motors.map(motor => try_motor(motor, roomy, toys, Demands { allowance }))
  Measure.all.flat_map(measure => {
    scale = scale_of(measure)
    limits = limits_of(scale)
    trials
      .flat_map(trial => finishes_of(trial).map(finish => measure.amount(trial, finish)))
      .filter(amount => not limits.any(limit => amount <= limit <= amount * 4 / 3 + scale.step))
      .map(amount => words.amount(measure, amount))
  })
}

test "a limit can be set just above any motor's figure" (
  toy: Toy,
  toys: Quantity,
  allowance: Allowance,
) {
  set_time_limit(120s)
  expect out_of_reach(toy, toys) == [] and out_of_reach(toy, toys, allowance) == []
}

test "the sliders reach the dearest order, the farthest run and the slowest" {
  duckling = Example.duckling.toy()
  expect out_of_reach(Toy { ..duckling, weight: 1.0, wheel: 200.0, floor: :tile }, 1) == []

  // Sparrow 13 barely uses up its spring at about this weight.
  expect out_of_reach(Toy { ..duckling, weight: 73.7 }, 1) == []

  // With a spring that's 30% weak, it does so at 70% of the weight, counting its own 6.5 g.
  expect out_of_reach(Toy { ..duckling, weight: 49.6 }, 1, allowance: 30) == []
}

test "each notch is a greater limit than the last, and puts both thumbs back where they were" {
  scale = scale_of(each(Measure.all))
  limits = limits_of(scale)
  for at, limit in limits {
    thumbs = Range { low: at * scale.step, high: at * scale.step }
    band = Band { low: limit, high: limit }
    expect scale.band_at(thumbs) == band and scale.thumbs_for(band) == thumbs
    expect at == 0 or limits[at - 1] < limit
  }
}

test "the far notches end at 300 m, 200 s and ¥80,000" {
  ends = Measure.all.map(measure => {
    scale = scale_of(measure)
    words.amount(measure, scale.amount_at(scale.top()))
  })

  expect ends == ["300 m", "200 s", "100 mN·m", "¥80,000.00"]
}
