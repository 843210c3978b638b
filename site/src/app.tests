import test_tabs { css, open_tab, role }
import ./helpers {
  allow, enter, names, open_sheet, open_shelf, row_of, shelf_counts, tick, weight_field,
  weight_slider, wheel_field, wheel_slider,
}

with test_tabs

test "the page opens on the duckling's matches, with the farthest first" {
  tab = open_tab("/")
  expect shelf_counts(tab) == "23 0 7 30" and names(tab).size == 23
  expect names(tab)[..3] == ["Carp 23", "Sparrow 18", "Magpie 17"]
  expect row_of(tab, "Hare 10")
    == "Nose up · key at the rear | Wheelspin | 8.81 m | 27.7 s"
      + " | 48 mN·m | 10 turns | ¥2.95 | ¥5,900.00 | 2,000 × ¥2.95"
}

test "each column sorts by its own figure" {
  (heading, least) = each(
    ("Time", ["Sparrow 5", "Firefly 6"]),
    ("Winding", ["Flea 5", "Cricket 4"]),
    ("Per toy", ["Flea 5", "Cricket 6"]),
    ("Order", ["Flea 5", "Cricket 6"]),
  )
  tab = open_tab("/")
  tab.click(role(:button, heading))
  expect names(tab)[..2].join(", ") == least.join(", ")
}

test "a weak motor is marked as stalled, and a refused one says why" {
  tab = open_tab("/")
  open_shelf(tab, "still")
  expect tab.texts(css("tbody .badge")) == List.filled(7, Text("Stalled"))
  open_shelf(tab, "refused")
  expect names(tab).size == 30
  expect row_of(tab, "Ox 5").starts_with("42 × 24 × 28 mm | Too big | – | –")
  expect row_of(tab, "Flea 6").starts_with("14 × 8 × 10 mm | Key on the wrong side")
  expect row_of(tab, "Carp 18").starts_with("36 × 17 × 20 mm | Scrapes the floor")
}

test "each of the toy's figures moves motors between shelves, and outlasts a reload" {
  (label, text, counts) = each(
    ("Length", "20", "9 0 6 45"),
    ("Width", "9.5", "7 0 6 47"),
    ("Height", "12", "7 0 6 47"),
    (weight_field, "150", "9 0 21 30"),
    (weight_slider, "150", "9 0 21 30"),
    (wheel_field, "12", "20 0 2 38"),
    (wheel_slider, "12", "20 0 2 38"),
  )
  tab = open_tab("/")
  enter(tab, label, text)
  expect shelf_counts(tab) == counts
  tab.reload()
  expect shelf_counts(tab) == counts
}

test "a carpet stalls more motors, in every open tab" {
  (tab, other) = (open_tab("/"), open_tab("/"))
  tab.click("Carpet")
  expect shelf_counts(tab) == "9 0 21 30" and shelf_counts(other) == "9 0 21 30"
}

test "each floor can be chosen, and gives a motor's sheet its own torques" {
  tab = open_tab("/")
  for (floor, torques) in [
    ("Glazed tile", "1.831 0.511 0.393"),
    ("Wood", "2.877 0.714 0.549"),
    ("Foam mat", "4.709 1.281 0.985"),
    ("Carpet", "3.924 2.009 1.545"),
    ("Shaggy rug", "3.401 3.143 2.417"),
  ] {
    tab.click(floor)
    expect tab.is_checked(floor)

    // With Hare 10, the duckling weighs 0.622935 N, on wheels with a radius of 14 mm.
    open_sheet(tab, "Hare 10")
    expect tab.texts(css(".legend [data-threshold] dd")).join(" ") == torques
    tab.click("Close")
  }
}

test "the key's sides decide what mounts" {
  tab = open_tab("/")
  tab.click("left")
  expect shelf_counts(tab) == "44 0 8 8"
  for side in ["left", "right", "top", "rear"] { tab.click(side) }
  expect shelf_counts(tab) == "0 0 0 60"
  expect tab.is_visible("Allow at least one side, or nobody can wind it.")
  expect tab.is_visible("No motor matches. The other tabs show what rules each one out.")
}

test "an order follows the minimum and the breaks" {
  (toys, prices) = each(
    ("100", "¥6.25 | 400 spare | ¥625.00 | minimum 500 × ¥1.25"),
    ("1999", "¥1.25 | ¥2,498.75 | 1,999 × ¥1.25"),
    ("10,000", "¥0.92 | ¥9,200.00 | 10,000 × ¥0.92"),
  )
  tab = open_tab("/")
  enter(tab, "Toys to make", toys)
  expect row_of(tab, "Firefly 9").ends_with(prices)
}

test "an entry that isn't a size changes nothing, and doesn't stay in its field" {
  tab = open_tab("/")
  tab.type("Width", each("", "0", "-4", "wide", "301", "9.55"))
  tab.press("tab")
  expect shelf_counts(tab) == "23 0 7 30" and tab.value("Width") == "18.0"
}

test "a number that's out of range is refused with its limits, and the limits are accepted" {
  set_time_limit(120s)
  (label, least, most, beyond, reason) = each(
    ("Height", "1.0", "300.0", "300.1", "from 1 to 300 mm"),
    (weight_field, "1.0", "2000.0", "2000.1", "from 1 to 2,000 g"),
    (wheel_field, "5.0", "200.0", "4.9", "from 5 to 200 mm"),
    ("Toys to make", "1", "1000000", "0", "from 1 to 1,000,000"),
  )
  tab = open_tab("/")
  for limit in [least, most] { enter(tab, label, limit) }
  tab.press("tab")
  tab.type(label, beyond)
  expect tab.screen().contains(reason)
  tab.press("tab")
  expect not tab.screen().contains(reason) and tab.value(label) == most
}

test "a number counts as it's typed, and is taken back if it grows too large" {
  tab = open_tab("/")
  tab.type(weight_field, "150")
  expect shelf_counts(tab) == "9 0 21 30"
  for key in ["0", "0", "tab"] { tab.press(key) }
  expect tab.value(weight_field) == "48.0" and shelf_counts(tab) == "23 0 7 30"
}

test "each example comes with three finalists that run" {
  tab = open_tab("/")
  tab.click(each("Beetle", "Duckling", "Robot", "Truck"))
  expect tab.count(css(".finish")) == 3
}

test "the page and a motor's sheet fit a phone" {
  set_time_limit(120s)
  tab = open_tab("/")
  tab.resize(360, 740)
  expect not tab.overflows_horizontally(css("html"))
  expect not tab.overflows_horizontally(css("[role=tablist]"))
  tab.click("About Sparrow 18")
  expect not tab.overflows_horizontally(css("dialog"))
}

test "no column of the table is cut off on a tablet or a small laptop" {
  set_time_limit(120s)
  tab = open_tab("/")
  for shelf in ["offered", "refused"] {
    open_shelf(tab, shelf)
    for width in [800, 1140] {
      tab.resize(width, 800)
      expect not tab.overflows_horizontally(css(".motors"))
    }
  }
}

test "ranges and long verdicts cut off no column, at any width" {
  set_time_limit(120s)
  tab = open_tab("/")
  for floor in ["Glazed tile", "Carpet"] { tick(tab, floor) }
  allow(tab, 5)
  for shelf in ["offered", "still"] {
    open_shelf(tab, shelf)
    for width in [320, 800, 1140] {
      tab.resize(width, 800)
      for part in ["html", ".motors", ".toy[aria-label]"] {
        expect not tab.overflows_horizontally(css(part))
      }
    }
  }
}

// The tray's tips only repeat the table.
test "nothing on the page or a sheet is said only on hover" {
  tab = open_tab("/")
  hover_only = css("body [title], svg title, [data-tip]:not(.tray *)")
  expect tab.count(hover_only) == 0
  open_sheet(tab, "Hare 10")
  expect tab.count(hover_only) == 0
}

test "random use never breaks the page" {
  set_time_limit(480s)
  tab = open_tab("/")
  tab.set_frame_rate(4)
  tab.run_random_steps(150)
}
