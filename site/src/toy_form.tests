import random
import test_tabs { BrowserTab, css, open_blank_tab, open_tab }
import ./helpers {
  allowed_sides, enter, form_numbers, paste_over, pressed_examples, shelf_counts, weight_field,
  weight_slider, wheel_field, wheel_slider,
}

with test_tabs

test "there's a checkbox for each side but the bottom" {
  expect open_tab("/").texts(css(".side-name")) == ["left", "right", "top", "front", "rear"]
}

test "with just one side ticked, every match has its key there" {
  (side, place) = each(
    ("left", "on the left"),
    ("right", "on the right"),
    ("top", "on top"),
    ("front", "in front"),
    ("rear", "at the rear"),
  )
  tab = open_tab("/")
  for box in ["right", "top", "rear", side] { tab.click(box) }
  tab.reload()
  expect allowed_sides(tab) == side
  mountings = tab.texts(css("[data-figure=name] small"))
  expect mountings.size > 0 and mountings.all(words => words.ends_with(" · key {place}"))
}

test "each example fills in the whole form" {
  tab = open_tab("/")
  for (example, numbers, keys, floor) in [
    ("Beetle", "28.0 14.0 15.0 28.0 22.0 2000", "left right top", "Glazed tile"),
    ("Duckling", "36.0 18.0 25.0 48.0 28.0 2000", "right top rear", "Wood"),
    ("Truck", "48.0 26.0 32.0 95.0 44.0 2000", "left right", "Foam mat"),
    ("Robot", "21.0 19.0 38.0 70.0 22.0 2000", "left rear", "Wood"),
  ] {
    tab.click(example)
    expect form_numbers(tab) == numbers and allowed_sides(tab) == keys and tab.is_checked(floor)
    expect pressed_examples(tab) == [example]
  }
}

test "two tabs that edit the toy by turns lose none of each other's work" {
  (tab, other) = (open_tab("/"), open_tab("/"))
  tab.type("Length", "40.0")
  other.click("front")
  other.type("Width", "20.0")
  tab.type("Length", "41.0")
  other.click("Carpet")
  enter(tab, wheel_field, "30.0")
  enter(other, "Toys to make", "700")
  tab.click("top")
  for shown in [tab, other] {
    expect form_numbers(shown) == "41.0 20.0 25.0 48.0 30.0 700"
    expect allowed_sides(shown) == "right front rear" and shown.is_checked("Carpet")
  }
}

test "a caliper's reading counts, whether it's typed or pasted" {
  set_time_limit(120s)
  (label, text, counts) = each(
    ("Width", "12.50", "11 0 7 42"),
    (weight_field, "150.00", "9 0 21 30"),
    (wheel_field, "12.000", "20 0 2 38"),
  )
  tab = open_tab("/")
  if each(false, true) {
    tab.type(label, "")
    tab.paste(label, text)
  } else {
    tab.type(label, text)
  }

  tab.press("tab")
  expect shelf_counts(tab) == counts
  tab.reload()
  expect shelf_counts(tab) == counts
}

test "a width that's too fine or beyond its limits is refused, whatever its zeros" {
  set_time_limit(120s)
  tab = open_tab("/")
  for text in ["12.57", "12.501", "0.90", "300.10", "12.50000000000000000000001"] {
    tab.type("Width", text)
    expect tab.is_visible("Enter from 1 to 300 mm, to a tenth.")
    tab.press("tab")
    expect tab.value("Width") == "18.0" and shelf_counts(tab) == "23 0 7 30"
  }

  enter(tab, "Width", "300.00")
  tab.reload()
  expect tab.value("Width") == "300.0"
}

// Each field that goes by tenths, with its limits in tenths.
const decimal_fields: List<(Text, Int, Int)> = [
  ("Length", 10, 3000),
  ("Width", 10, 3000),
  ("Height", 10, 3000),
  (weight_field, 10, 20_000),
  (wheel_field, 50, 2000),
]

// The other tab shows the figure that was saved, where the first goes on showing what was typed.
test "zeros after the tenths make no difference to any field, and any other digit is refused" {
  set_time_limit(120s)
  (label, least, most) = each(decimal_fields)
  (tab, other) = (open_tab("/"), open_tab("/"))
  var draws = random.new(most)
  for count in [0, 1, 2, 3, 20, 500] {
    tenths = least + draws.below(most - least)
    (figure, zeros) = ("{tenths / 10}.{tenths % 10}", "0".repeat(count))
    paste_over(tab, label, "{figure}{zeros}")
    expect other.value(label) == figure
    paste_over(tab, label, "{least / 10}.5{zeros}{1 + draws.below(9)}")
    expect other.value(label) == figure
  }
}

test "a figure may have a thousands comma or another script's digits, but no decimal comma" {
  set_time_limit(120s)
  (language, text, figure) = each(
    ("en", "1,500", "1500.0"),
    ("en", "1,500.5", "1500.5"),
    ("en", "1,500.50", "1500.5"),
    ("en", "1.500", "1.5"),
    ("en", "12,500", "48.0"),
    ("en", "1,500.00", "1500.0"),
    ("en", "1,50", "48.0"),
    ("en", "12,5", "48.0"),
    ("de", "1,500", "1500.0"),
    ("de", "1,50", "48.0"),
    ("de", "12,5", "48.0"),
    ("de", "12,50", "48.0"),
    ("zh-CN", "１２．５０", "12.5"),
  )
  tab = open_blank_tab()
  tab.set_language(language)
  tab.visit("/")
  enter(tab, weight_field, text)
  tab.reload()
  expect tab.value(weight_field) == figure
}

test "a Chinese keyboard's full stop is a decimal point" {
  set_time_limit(120s)
  (label, text, figure, counts) = each(
    ("Length", "12。5", "12.5", "4 0 5 51"),
    ("Length", "１２。５０", "12.5", "4 0 5 51"),
    (weight_field, "48。5", "48.5", "23 0 7 30"),
  )
  tab = open_tab("/")
  tab.type(label, text)
  expect shelf_counts(tab) == counts
  tab.press("tab")
  tab.reload()
  expect tab.value(label) == figure and shelf_counts(tab) == counts
}

test "a Chinese keyboard's figure is refused if it's too fine, or has two points or a comma" {
  tab = open_tab("/")
  for text in ["12。55", "1。2。5", "12，5"] {
    tab.type("Length", text)
    expect tab.is_visible("Enter from 1 to 300 mm, to a tenth.")
    tab.press("tab")
    expect tab.value("Length") == "36.0" and shelf_counts(tab) == "23 0 7 30"
  }
}

const weight_dial: (Text, Text) = (weight_field, weight_slider)
const wheel_dial: (Text, Text) = (wheel_field, wheel_slider)

// Enters a figure, presses a key on its slider, and returns the figure that the field then shows.
fn nudge(tab: BrowserTab, dial: (Text, Text), from: Str, key: Str) -> F64 {
  paste_over(tab, dial.0, from)
  tab.press_in(dial.1, key)
  tab.value(dial.0).to_float() else panic("the field has no figure")
}

test "an arrow nudges a heavy toy's weight, and a light one's by a gram" {
  tab = open_tab("/")
  expect 405.0 <= nudge(tab, weight_dial, "450", "left") < 450.0
  expect 450.0 < nudge(tab, weight_dial, "450", "right") <= 495.0
  expect nudge(tab, weight_dial, "48", "left") == 47.0
  expect nudge(tab, weight_dial, "48", "right") == 49.0
  expect nudge(tab, weight_dial, "48", "home") == 1.0
  expect nudge(tab, weight_dial, "48", "end") == 2000.0
}

test "an arrow nudges a large wheel, and stops at the field's limit" {
  tab = open_tab("/")
  expect 108.0 <= nudge(tab, wheel_dial, "120", "left") < 120.0
  expect 120.0 < nudge(tab, wheel_dial, "120", "right") <= 132.0
  expect nudge(tab, wheel_dial, "200", "right") == 200.0
  expect nudge(tab, wheel_dial, "28", "home") == 5.0
  expect nudge(tab, wheel_dial, "28", "end") == 200.0
}

test "a typed figure stays as it is while the focus passes through its slider" {
  tab = open_tab("/")
  tab.type(weight_dial.0, "450.5")
  tab.press("tab")
  expect tab.is_focused(weight_dial.1)
  tab.press("tab")
  expect tab.value(weight_dial.0) == "450.5"
  tab.reload()
  expect tab.value(weight_dial.0) == "450.5"
}

test "from any figure, an arrow moves it a little that way, unless it's at the limit" {
  set_time_limit(120s)
  (dial, least, usual, most) = each((weight_dial, 10, 3000, 20_000), (wheel_dial, 50, 800, 2000))
  (key, sign, limit) = each(("left", -1.0, least), ("right", 1.0, most))
  var draws = random.new(limit)
  edges: List<Int> = [least, least + 1, usual - 1, usual, usual + 1, most - 1, most]
  tab = open_tab("/")
  for tenths in edges + List.filled_by(8, _ => least + draws.below(most - least)) {
    from = F64(tenths) / 10.0
    moved = (nudge(tab, dial, "{from}", key) - from) * sign
    expect if tenths == limit { moved == 0.0 } else { 0.0 < moved <= max(from / 10.0, 2.0) }
  }
}

test "an arrow starts from the figure that's shown, whatever changed it last" {
  set_time_limit(120s)
  (tab, other) = (open_tab("/"), open_tab("/"))
  _ = nudge(tab, weight_dial, "450", "right")
  match each("another tab", "an example", "a refused entry") {
    "another tab" => enter(other, weight_dial.0, "95")
    "an example" => tab.click("Truck")
    else => {
      paste_over(tab, weight_dial.0, "95")
      tab.type(weight_dial.0, "4500")
    }
  }

  tab.press_in(weight_dial.1, "right")
  expect tab.value(weight_dial.0) == "96.0" and other.value(weight_dial.0) == "96.0"
}

test "a thumb follows what's typed, and a screen reader is told the figure" {
  tab = open_tab("/")
  for (dial, text, position, spoken) in [
    (weight_dial, "300", "1 300 470", "300.0 g"),
    (weight_dial, "450.5", "1 315 470", "450.5 g"),
    (wheel_dial, "80", "5 80 140", "80.0 mm"),
    (wheel_dial, "120", "5 100 140", "120.0 mm"),
  ] {
    tab.type(dial.0, text)
    (least, top) = (tab.attribute(dial.1, "min") else "", tab.attribute(dial.1, "max") else "")
    expect "{least} {tab.value(dial.1)} {top}" == position
    expect tab.attribute(dial.1, "aria-valuetext") == spoken
  }
}

test "a thumb that's dragged sets the figure as it goes" {
  set_time_limit(120s)
  tab = open_tab("/")
  bounds = tab.bounding_box(wheel_dial.1)
  tab.point_at(wheel_dial.1, bounds.width / 2.0, bounds.height / 2.0)
  tab.pointer_down()
  expect tab.value(wheel_dial.0) is "72.0" | "73.0"  // Halfway is between the two.
  tab.point_at(wheel_dial.1, bounds.width - 1.0, bounds.height / 2.0)
  expect tab.value(wheel_dial.0) == "200.0"
  tab.pointer_up()
  tab.reload()
  expect tab.value(wheel_dial.0) == "200.0"
}
