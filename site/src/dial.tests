// The weight's and the wheel's sliders, by keyboard and by mouse. touch.tests has the fingers.
import random
import test_tabs { BrowserTab, open_tab }
import ./helpers { enter, paste_over, weight_field, weight_slider, wheel_field, wheel_slider }

with test_tabs

const weight_dial: (Text, Text) = (weight_field, weight_slider)
const wheel_dial: (Text, Text) = (wheel_field, wheel_slider)

// Enters a figure, presses a key on its slider, and returns the figure that the field then shows.
fn nudge(tab: BrowserTab, dial: (Text, Text), from: Str, key: Str) -> F64 {
  paste_over(tab, dial.0, from)
  tab.press_in(dial.1, key)
  tab.value(dial.0).to_float() else panic("the field has no figure")
}

test "an arrow nudges a heavy toy's weight, and a light one's by a gram" {
  tab = open_tab("/")
  expect 405.0 <= nudge(tab, weight_dial, "450", "left") < 450.0
  expect 450.0 < nudge(tab, weight_dial, "450", "right") <= 495.0
  expect nudge(tab, weight_dial, "48", "left") == 47.0
  expect nudge(tab, weight_dial, "48", "right") == 49.0
  expect nudge(tab, weight_dial, "48", "home") == 1.0
  expect nudge(tab, weight_dial, "48", "end") == 2000.0
}

test "an arrow nudges a large wheel, and stops at the field's limit" {
  tab = open_tab("/")
  expect 108.0 <= nudge(tab, wheel_dial, "120", "left") < 120.0
  expect 120.0 < nudge(tab, wheel_dial, "120", "right") <= 132.0
  expect nudge(tab, wheel_dial, "200", "right") == 200.0
  expect nudge(tab, wheel_dial, "28", "home") == 5.0
  expect nudge(tab, wheel_dial, "28", "end") == 200.0
}

test "a typed figure stays as it is while the focus passes through its slider" {
  tab = open_tab("/")
  tab.type(weight_dial.0, "450.5")
  tab.press("tab")
  expect tab.is_focused(weight_dial.1)
  tab.press("tab")
  expect tab.value(weight_dial.0) == "450.5"
  tab.reload()
  expect tab.value(weight_dial.0) == "450.5"
}

test "from any figure, an arrow moves it a little that way, unless it's at the limit" {
  set_time_limit(120s)
  (dial, least, usual, most) = each((weight_dial, 10, 3000, 20_000), (wheel_dial, 50, 800, 2000))
  (key, sign, limit) = each(("left", -1.0, least), ("right", 1.0, most))
  var draws = random.new(limit)
  edges: List<Int> = [least, least + 1, usual - 1, usual, usual + 1, most - 1, most]
  tab = open_tab("/")
  for tenths in edges + List.filled_by(8, _ => least + draws.below(most - least)) {
    from = F64(tenths) / 10.0
    moved = (nudge(tab, dial, "{from}", key) - from) * sign
    expect if tenths == limit { moved == 0.0 } else { 0.0 < moved <= max(from / 10.0, 2.0) }
  }
}

test "an arrow starts from the figure that's shown, whatever changed it last" {
  set_time_limit(120s)
  (tab, other) = (open_tab("/"), open_tab("/"))
  _ = nudge(tab, weight_dial, "450", "right")
  match each("another tab", "an example", "a refused entry") {
    "another tab" => enter(other, weight_dial.0, "95")
    "an example" => tab.click("Truck")
    else => {
      paste_over(tab, weight_dial.0, "95")
      tab.type(weight_dial.0, "4500")
    }
  }

  tab.press_in(weight_dial.1, "right")
  expect tab.value(weight_dial.0) == "96.0" and other.value(weight_dial.0) == "96.0"
}

test "a thumb follows what's typed, and a screen reader is told the figure" {
  tab = open_tab("/")
  for (dial, text, position, spoken) in [
    (weight_dial, "300", "1 300 470", "300.0 g"),
    (weight_dial, "450.5", "1 315 470", "450.5 g"),
    (wheel_dial, "80", "5 80 140", "80.0 mm"),
    (wheel_dial, "120", "5 100 140", "120.0 mm"),
  ] {
    tab.type(dial.0, text)
    (least, top) = (tab.attribute(dial.1, "min") else "", tab.attribute(dial.1, "max") else "")
    expect "{least} {tab.value(dial.1)} {top}" == position
    expect tab.attribute(dial.1, "aria-valuetext") == spoken
  }
}

test "a thumb that's dragged sets the figure as it goes" {
  set_time_limit(120s)
  tab = open_tab("/")
  bounds = tab.bounding_box(wheel_dial.1)
  tab.point_at(wheel_dial.1, bounds.width / 2.0, bounds.height / 2.0)
  tab.pointer_down()
  expect tab.value(wheel_dial.0) is "72.0" | "73.0"  // Halfway is between the two.
  tab.point_at(wheel_dial.1, bounds.width - 1.0, bounds.height / 2.0)
  expect tab.value(wheel_dial.0) == "200.0"
  tab.pointer_up()
  tab.reload()
  expect tab.value(wheel_dial.0) == "200.0"
}
