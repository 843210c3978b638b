import random
import test_tabs { css, open_blank_tab, open_tab }
import ./helpers {
  allowance_field, allowed_sides, enter, form_numbers, open_sheet, paste_over, pressed_examples,
  shelf_counts, weight_field, weight_slider, wheel_field, wheel_slider,
}

with test_tabs

test "there's a checkbox for each side but the bottom" {
  expect open_tab("/").texts(css(".side-name")) == ["left", "right", "top", "front", "rear"]
}

test "with just one side ticked, every match has its key there" {
  (side, place) = each(
    ("left", "on the left"),
    ("right", "on the right"),
    ("top", "on top"),
    ("front", "in front"),
    ("rear", "at the rear"),
  )
  tab = open_tab("/")
  for box in ["right", "top", "rear", side] { tab.click(box) }
  tab.reload()
  expect allowed_sides(tab) == side
  mountings = tab.texts(css("[data-figure=name] small"))
  expect mountings.size > 0 and mountings.all(words => words.ends_with(" · key {place}"))
}

test "each example fills in the whole form" {
  tab = open_tab("/")
  for (example, numbers, keys, floor) in [
    ("Beetle", "28.0 14.0 15.0 28.0 22.0 2000", "left right top", "Glazed tile"),
    ("Duckling", "36.0 18.0 25.0 48.0 28.0 2000", "right top rear", "Wood"),
    ("Truck", "48.0 26.0 32.0 95.0 44.0 2000", "left right", "Foam mat"),
    ("Robot", "21.0 19.0 38.0 70.0 22.0 2000", "left rear", "Wood"),
  ] {
    tab.click(example)
    expect form_numbers(tab) == numbers and allowed_sides(tab) == keys and tab.is_checked(floor)
    expect pressed_examples(tab) == [example]
  }
}

test "two tabs that edit the toy by turns lose none of each other's work" {
  (tab, other) = (open_tab("/"), open_tab("/"))
  tab.type("Length", "40.0")
  other.click("front")
  other.type("Width", "20.0")
  tab.type("Length", "41.0")
  other.click("Carpet")
  enter(tab, wheel_field, "30.0")
  enter(other, "Toys to make", "700")
  tab.click("top")
  for shown in [tab, other] {
    expect form_numbers(shown) == "41.0 20.0 25.0 48.0 30.0 700"
    expect allowed_sides(shown) == "right front rear" and shown.is_checked("Carpet")
  }
}

test "each of the toy's figures moves motors between shelves, and outlasts a reload" {
  (label, text, counts) = each(
    ("Length", "20", "9 0 6 45"),
    ("Width", "9.5", "7 0 6 47"),
    ("Height", "12", "7 0 6 47"),
    (weight_field, "150", "9 0 21 30"),
    (weight_slider, "150", "9 0 21 30"),
    (wheel_field, "12", "20 0 2 38"),
    (wheel_slider, "12", "20 0 2 38"),
  )
  tab = open_tab("/")
  enter(tab, label, text)
  expect shelf_counts(tab) == counts
  tab.reload()
  expect shelf_counts(tab) == counts
}

test "a carpet stalls more motors, in every open tab" {
  (tab, other) = (open_tab("/"), open_tab("/"))
  tab.click("Carpet")
  expect shelf_counts(tab) == "9 0 21 30" and shelf_counts(other) == "9 0 21 30"
}

test "each floor can be chosen, and gives a motor's sheet its own torques" {
  tab = open_tab("/")
  for (floor, torques) in [
    ("Glazed tile", "1.831 0.511 0.393"),
    ("Wood", "2.877 0.714 0.549"),
    ("Foam mat", "4.709 1.281 0.985"),
    ("Carpet", "3.924 2.009 1.545"),
    ("Shaggy rug", "3.401 3.143 2.417"),
  ] {
    tab.click(floor)
    expect tab.is_checked(floor)

    // With Hare 10, the duckling weighs 0.622935 N, on wheels with a radius of 14 mm.
    open_sheet(tab, "Hare 10")
    expect tab.texts(css(".legend [data-threshold] dd")).join(" ") == torques
    tab.click("Close")
  }
}

test "the key's sides decide what mounts" {
  tab = open_tab("/")
  tab.click("left")
  expect shelf_counts(tab) == "44 0 8 8"
  for side in ["left", "right", "top", "rear"] { tab.click(side) }
  expect shelf_counts(tab) == "0 0 0 60"
  expect tab.is_visible("Allow at least one side, or nobody can wind it.")
  expect tab.is_visible("No motor matches. The other tabs show what rules each one out.")
}

// Typing a number

test "a number counts as it's typed, and is taken back if it grows too large" {
  tab = open_tab("/")
  tab.type(weight_field, "150")
  expect shelf_counts(tab) == "9 0 21 30"
  for key in ["0", "0", "tab"] { tab.press(key) }
  expect tab.value(weight_field) == "48.0" and shelf_counts(tab) == "23 0 7 30"
}

test "a field shows just what was typed, until its own number changes" {
  tab = open_tab("/")
  fields = ["Width", "Toys to make", allowance_field]
  for at, text in ["12.50", "1,500", "05"] { tab.type(fields[at], text) }
  tab.click("Carpet")
  expect fields.map(label => tab.value(label)) == ["12.50", "1,500", "05"]
  expect shelf_counts(tab) == "3 0 15 42"
  tab.click("Truck")
  expect fields.map(label => tab.value(label)) == ["26.0", "1,500", "05"]
  tab.reload()
  expect fields.map(label => tab.value(label)) == ["26.0", "1500", "5"]
}

test "an entry that isn't a size changes nothing, and doesn't stay in its field" {
  tab = open_tab("/")
  tab.type("Width", each("", "0", "-4", "wide", "301", "9.55"))
  tab.press("tab")
  expect shelf_counts(tab) == "23 0 7 30" and tab.value("Width") == "18.0"
}

test "a number that's out of range is refused with its limits, and the limits are accepted" {
  set_time_limit(120s)
  (label, least, most, beyond, reason) = each(
    ("Height", "1.0", "300.0", "300.1", "from 1 to 300 mm"),
    (weight_field, "1.0", "2000.0", "2000.1", "from 1 to 2,000 g"),
    (wheel_field, "5.0", "200.0", "4.9", "from 5 to 200 mm"),
    ("Toys to make", "1", "1000000", "0", "from 1 to 1,000,000"),
  )
  tab = open_tab("/")
  for limit in [least, most] { enter(tab, label, limit) }
  tab.press("tab")
  tab.type(label, beyond)
  expect tab.screen().contains(reason)
  tab.press("tab")
  expect not tab.screen().contains(reason) and tab.value(label) == most
}

test "a caliper's reading counts, whether it's typed or pasted" {
  set_time_limit(120s)
  (label, text, counts) = each(
    ("Width", "12.50", "11 0 7 42"),
    (weight_field, "150.00", "9 0 21 30"),
    (wheel_field, "12.000", "20 0 2 38"),
  )
  tab = open_tab("/")
  if each(false, true) {
    tab.type(label, "")
    tab.paste(label, text)
  } else {
    tab.type(label, text)
  }

  tab.press("tab")
  expect shelf_counts(tab) == counts
  tab.reload()
  expect shelf_counts(tab) == counts
}

test "a width that's too fine or beyond its limits is refused, whatever its zeros" {
  set_time_limit(120s)
  tab = open_tab("/")
  for text in ["12.57", "12.501", "0.90", "300.10", "12.50000000000000000000001"] {
    tab.type("Width", text)
    expect tab.is_visible("Enter from 1 to 300 mm, to a tenth.")
    tab.press("tab")
    expect tab.value("Width") == "18.0" and shelf_counts(tab) == "23 0 7 30"
  }

  enter(tab, "Width", "300.00")
  tab.reload()
  expect tab.value("Width") == "300.0"
}

// Each field that goes by tenths, with its limits in tenths.
const decimal_fields: List<(Text, Int, Int)> = [
  ("Length", 10, 3000),
  ("Width", 10, 3000),
  ("Height", 10, 3000),
  (weight_field, 10, 20_000),
  (wheel_field, 50, 2000),
]

// The other tab shows the figure that was saved, where the first goes on showing what was typed.
test "zeros after the tenths make no difference to any field, and any other digit is refused" {
  set_time_limit(120s)
  (label, least, most) = each(decimal_fields)
  (tab, other) = (open_tab("/"), open_tab("/"))
  var draws = random.new(most)
  for count in [0, 1, 2, 3, 20, 500] {
    tenths = least + draws.below(most - least)
    (figure, zeros) = ("{tenths / 10}.{tenths % 10}", "0".repeat(count))
    paste_over(tab, label, "{figure}{zeros}")
    expect other.value(label) == figure
    paste_over(tab, label, "{least / 10}.5{zeros}{1 + draws.below(9)}")
    expect other.value(label) == figure
  }
}

test "a figure may have a thousands comma or another script's digits, but no decimal comma" {
  set_time_limit(120s)
  (language, text, figure) = each(
    ("en", "1,500", "1500.0"),
    ("en", "1,500.5", "1500.5"),
    ("en", "1,500.50", "1500.5"),
    ("en", "1.500", "1.5"),
    ("en", "12,500", "48.0"),
    ("en", "1,500.00", "1500.0"),
    ("en", "1,50", "48.0"),
    ("en", "12,5", "48.0"),
    ("de", "1,500", "1500.0"),
    ("de", "1,50", "48.0"),
    ("de", "12,5", "48.0"),
    ("de", "12,50", "48.0"),
    ("zh-CN", "１２．５０", "12.5"),
  )
  tab = open_blank_tab()
  tab.set_language(language)
  tab.visit("/")
  enter(tab, weight_field, text)
  tab.reload()
  expect tab.value(weight_field) == figure
}

test "a Chinese keyboard's full stop is a decimal point" {
  set_time_limit(120s)
  (label, text, figure, counts) = each(
    ("Length", "12。5", "12.5", "4 0 5 51"),
    ("Length", "１２。５０", "12.5", "4 0 5 51"),
    (weight_field, "48。5", "48.5", "23 0 7 30"),
  )
  tab = open_tab("/")
  tab.type(label, text)
  expect shelf_counts(tab) == counts
  tab.press("tab")
  tab.reload()
  expect tab.value(label) == figure and shelf_counts(tab) == counts
}

test "a Chinese keyboard's figure is refused if it's too fine, or has two points or a comma" {
  tab = open_tab("/")
  for text in ["12。55", "1。2。5", "12，5"] {
    tab.type("Length", text)
    expect tab.is_visible("Enter from 1 to 300 mm, to a tenth.")
    tab.press("tab")
    expect tab.value("Length") == "36.0" and shelf_counts(tab) == "23 0 7 30"
  }
}
