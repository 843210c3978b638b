// The ticks and the allowance, from the form to the table.
import test_tabs { BrowserTab, css, open_tab, role }
import ./helpers {
  allow, allowance_field, cell_of, enter, names, open_shelf, shelf_counts, tick,
  ticks_and_allowance,
}

with test_tabs

fn summary(tab: BrowserTab, name: Str) -> Text {
  ["verdict", "meters", "seconds"].map(figure => cell_of(tab, name, figure)).join(" | ")
}

test "ticking a floor gives each motor its worst verdict, and a range of figures" {
  tab = open_tab("/")
  expect shelf_counts(tab) == "23 0 7 30" and ticks_and_allowance(tab) == " | 0"
  tick(tab, "Carpet")
  expect shelf_counts(tab) == "9 0 21 30"
  expect summary(tab, "Gecko 11") == "Clean start | 4.04 to 10.68 m | 23.6 to 26.8 s"
  expect cell_of(tab, "Hare 10", "verdict") == "Wheelspin on Wood"
  expect names(tab)[..3] == ["Sparrow 7", "Carp 15", "Hare 10"]
  open_shelf(tab, "still")
  expect summary(tab, "Carp 23") == "Stalled on Carpet | – | –"
  expect summary(tab, "Flea 10") == "Stalled on Wood | – | –"
  expect tab.is_visible("Carp 23: Stalled on Carpet")  // That's its key in the tray.
}

test "ticking the chosen floor changes nothing, and choosing another changes no tick" {
  tab = open_tab("/")
  tick(tab, "Wood")
  expect summary(tab, "Hare 10") == "Wheelspin | 8.81 m | 27.7 s"
  tab.click("Carpet")
  expect ticks_and_allowance(tab) == "wood | 0"
    and cell_of(tab, "Hare 10", "verdict") == "Wheelspin on Wood"
  tab.click("Wood")
  expect ticks_and_allowance(tab) == "wood | 0" and shelf_counts(tab) == "23 0 7 30"
}

test "an allowance stalls the motors that have less to spare" {
  set_time_limit(120s)
  tab = open_tab("/")
  tick(tab, "Carpet")
  allow(tab, 1)
  expect names(tab).size == 9
  allow(tab, 2)
  expect names(tab).size == 8
  open_shelf(tab, "still")
  expect cell_of(tab, "Gecko 11", "verdict") == "Stalled on Carpet, weak spring"
  open_shelf(tab, "offered")
  allow(tab, 10)
  expect shelf_counts(tab) == "6 0 24 30"
  expect names(tab).sorted().join(", ")
    == "Firefly 5, Firefly 6, Hare 10, Magpie 7, Sparrow 5, Sparrow 7"
}

test "a match has every try within the filters" {
  set_time_limit(120s)
  tab = open_tab("/")
  tick(tab, "Carpet")
  tab.type("Least distance", "500")
  expect shelf_counts(tab) == "3 6 21 30"
    and names(tab).sorted() == ["Carp 15", "Hare 10", "Sparrow 7"]
  tab.type("Most distance", "900")
  expect names(tab).sorted() == ["Hare 10", "Sparrow 7"]
  open_shelf(tab, "filtered")
  expect cell_of(tab, "Carp 15", "meters").ends_with(" to 9.38 m")
  allow(tab, 10)
  expect summary(tab, "Hare 10") == "Wheelspin on Wood | 4.79 to 8.81 m | 27.1 to 29.1 s"
  expect cell_of(tab, "Hare 10", "effort").starts_with("48 mN·m")
  open_shelf(tab, "offered")
  expect names(tab) == ["Sparrow 7"]
}

test "sorting and the histograms go by the least figure" {
  tab = open_tab("/")
  tick(tab, "Carpet")
  tab.click(role(:button, "Time"))
  times = tab.texts(css("[data-figure=seconds]")).filter_map(span => span.cut(' ').0.to_float())
  expect times.size == 9 and times == times.sorted()

  // Each of the distance's first twenty bars is a meter wide.
  least = tab.texts(css("[data-figure=meters]")).filter_map(span => span.cut('.').0.to_int())
  for bar in 0..12 {
    height = tab.attribute(css("[data-measure=distance] g:nth-child({bar + 1}) .moving"), "height")
    expect height == "{least.count(meters => meters == bar)}"
  }
}

test "a verdict blames a weak spring only if no full one gets it" {
  set_time_limit(120s)
  tab = open_tab("/")
  tab.click("Robot")
  tick(tab, "Shaggy rug")
  open_shelf(tab, "still")
  expect shelf_counts(tab) == "0 0 27 33"
  expect cell_of(tab, "Gecko 5", "verdict") == "Spins in place on Shaggy rug"
  allow(tab, 10)
  expect cell_of(tab, "Gecko 5", "verdict") == "Stalled on Shaggy rug, weak spring"
  expect cell_of(tab, "Carp 4", "verdict") == "Spins in place on Shaggy rug"
  expect cell_of(tab, "Firefly 16", "verdict") == "Stalled on Shaggy rug"
  tick(tab, "Shaggy rug")
  expect cell_of(tab, "Firefly 16", "verdict") == "Stalled on Wood, weak spring"
}

test "a weak spring with just the torque that it needs still starts" {
  tab = open_tab("/")
  tab.click("Beetle")
  allow(tab, 3)
  expect shelf_counts(tab) == "21 0 0 39"
  allow(tab, 4)
  expect shelf_counts(tab) == "20 0 1 39"
}

test "an allowance that isn't a whole percent from 0 to 30 is refused" {
  set_time_limit(120s)
  tab = open_tab("/")
  tab.click("Beetle")
  allow(tab, 4)
  for text in ["31", "-1", "2.5", "2,5", "1,0", "ten", ""] {
    tab.type(allowance_field, text)
    expect tab.is_visible("Enter a whole percent from 0 to 30.")
    tab.press("tab")
    expect ticks_and_allowance(tab) == " | 4" and shelf_counts(tab) == "20 0 1 39"
  }

  allow(tab, 30)
  tab.reload()
  expect ticks_and_allowance(tab) == " | 30"
}

test "two tabs that change the settings by turns lose none of each other's work" {
  set_time_limit(120s)
  (tab, other) = (open_tab("/"), open_tab("/"))
  tick(tab, "Carpet")
  allow(other, 10)
  tick(other, "Foam mat")
  enter(tab, "Length", "37.0")
  allow(tab, 7)
  tick(other, "Carpet")
  for shown in [tab, other] {
    expect ticks_and_allowance(shown) == "mat | 7" and shown.value("Length") == "37.0"
  }
}
