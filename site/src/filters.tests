import test_tabs { css, open_tab }
import ./catalog
import ./demands { Allowance, Demands }
import ./examples { Example }
import ./pricing { Quantity }
import ./rounding { Finish }
import ./toy { Toy, possible_key_sides }
import ./trial { try_motor }
import ./helpers { enter, names, open_shelf, shelf_counts }

with test_tabs

test "the four filters narrow the matches together" {
  tab = open_tab("/")
  tab.type("Least distance", "900")
  expect shelf_counts(tab) == "9 14 7 30"
  tab.type("Least time", "200")
  tab.type("Most time", "450")
  expect names(tab) == ["Gecko 11", "Firefly 13", "Gecko 13", "Magpie 14"]
  tab.type("Most effort", "33")
  expect names(tab) == ["Gecko 11", "Firefly 13", "Gecko 13"]
  tab.type("Most price", "190")
  expect names(tab) == ["Firefly 13", "Gecko 13"]
  expect tab.texts(css(".filter h3"))
    == ["Distance", "Running time", "Winding effort", "Price per toy"]
  expect tab.texts(css(".filter output"))
    == ["At least 9 m", "20 s to 45 s", "Up to 33 mN·m", "Up to ¥1.90"]
  open_shelf(tab, "filtered")
  expect names(tab).size == 21 and not names(tab).has("Gecko 13")
}

test "the top of a slider means no limit" {
  tab = open_tab("/")
  tab.type("Most price", "795")
  expect not names(tab).has("Carp 23")  // It comes to ¥8.30 a toy.
  tab.type("Most price", "1000")
  expect names(tab).has("Carp 23") and tab.texts(css("[data-measure=price] output")) == ["Any"]
}

test "the price filter still tells motors apart for a run of ten samples" {
  set_time_limit(120s)
  tab = open_tab("/")
  enter(tab, "Toys to make", "10")
  limit = css("[data-measure=price] output")
  for _ in 0..40 {
    if tab.texts(limit) != ["Up to ¥20.00"] { tab.press_in("Most price", "left") }
  }

  // These have a minimum order of 100, at no more than ¥2 each.
  expect names(tab) == ["Sparrow 18", "Firefly 13", "Minnow 13", "Firefly 6"]
  tab.reload()
  tab.press_in("Most price", "right")
  expect tab.texts(limit) == ["Up to ¥25.00"]
}

test "filters outlast a reload, and clearing them puts the thumbs back" {
  tab = open_tab("/")
  tab.type("Least distance", "1500")
  tab.reload()
  expect names(tab) == ["Carp 23", "Sparrow 18"] and tab.value("Least distance") == "1500"
  tab.click("Clear filters")
  expect shelf_counts(tab) == "23 0 7 30" and tab.value("Least distance") == "0"
  expect tab.is_disabled("Clear filters")
}

test "a histogram's bar counts its motors, and those that pass" {
  tab = open_tab("/")
  tab.type("Most price", "190")

  // Three motors go from 10 to 11 m, and one of them costs too much.
  bar = "[data-measure=distance] g:nth-child(11)"
  expect tab.attribute(css("{bar} .moving"), "height") == "3"
  expect tab.attribute(css("{bar} .passing"), "height") == "2"
}

// The upper limit at each of a slider's notches but the last, which has none.
fn limits_of(scale: Scale) -> List<Int> {
  List.filled_by(scale.top / scale.step, at => {
    to_band(Range { low: 0, high: at * scale.step }, scale).high else panic("it's not the last")
  })
}

// A motor that doesn't move still has an effort and a price.
fn finishes_of(trial: Trial) -> List<Finish> {
  spread = trial.spread() else return [Finish { meters: 0, seconds: 0 }]
  [spread.least, spread.greatest]
}

// Lists the figures for which no limit can be set between them and a third more, give or take a
// step.
fn out_of_reach(toy: Toy, toys: Quantity, allowance: Allowance = 0) -> List<Text> {
  roomy = Toy { ..toy, cavity: Example.truck.toy().cavity, key_sides: possible_key_sides() }
  trials = catalog.motors.map(motor => try_motor(motor, roomy, toys, Demands { allowance }))
  Measure.all.flat_map(measure => {
    scale = scale_of(measure)
    limits = limits_of(scale)
    trials
      .flat_map(trial => finishes_of(trial).map(finish => measure.amount(trial, finish)))
      .filter(amount => not limits.any(limit => amount <= limit <= amount * 4 / 3 + scale.step))
      .map(amount => amount_text(measure, amount))
  })
}

test "a limit can be set just above any motor's figure" (
  toy: Toy,
  toys: Quantity,
  allowance: Allowance,
) {
  set_time_limit(120s)
  expect out_of_reach(toy, toys) == [] and out_of_reach(toy, toys, allowance) == []
}

test "the sliders reach the dearest order, the farthest run and the slowest" {
  duckling = Example.duckling.toy()
  expect out_of_reach(Toy { ..duckling, weight: 1.0, wheel: 200.0, floor: :tile }, 1) == []

  // Sparrow 13 barely uses up its spring at about this weight.
  expect out_of_reach(Toy { ..duckling, weight: 73.7 }, 1) == []

  // With a spring that's 30% weak, it does so at 70% of the weight, counting its own 6.5 g.
  expect out_of_reach(Toy { ..duckling, weight: 49.6 }, 1, allowance: 30) == []
}

test "each notch is a greater limit than the last, and puts both thumbs back where they were" {
  scale = scale_of(each(Measure.all))
  limits = limits_of(scale)
  for at, limit in limits {
    thumbs = Range { low: at * scale.step, high: at * scale.step }
    band = Band { low: limit, high: limit }
    expect to_band(thumbs, scale) == band and to_thumbs(band, scale) == thumbs
    expect at == 0 or limits[at - 1] < limit
  }
}
