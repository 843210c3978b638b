// Undo, across reloads and tabs.
import test_tabs { BrowserTab, css, open_tab }
import ./reading { cell_of, choose, enter, shelf_counts, tick }

with test_tabs

fn finalists(tab: BrowserTab) -> List<Text> { tab.texts(css(".nameplate > :first-child")) }

fn undos_on_offer(tab: BrowserTab) -> Int { tab.count(css(".toast button", text: "Undo")) }

test "an Undo outlasts reloads until it's used, and brings back just the design" {
  set_time_limit(120s)
  tab = open_tab("/")
  enter(tab, "Length", "40")
  choose(tab, "Cricket 10", "Nose up")
  tab.click("Truck")
  tick(tab, "Carpet")
  for _ in 0..2 { tab.reload() }
  expect tab.value("Length") == "48.0" and undos_on_offer(tab) == 1
  expect tab.is_visible("The truck replaced your toy, finalists and choices.")
  tab.click("Undo")
  expect tab.value("Length") == "40.0" and finalists(tab) == ["Gecko 11", "Carp 15", "Firefly 6"]
  expect tab.is_checked("Must also work on Carpet") and shelf_counts(tab) == "9 0 21 30"
  reading.open_shelf(tab, "still")
  row = cell_of(tab, "Cricket 10", "name")
  expect row.contains("Nose up · key at the rear") and row.contains("Your choice")
  tab.reload()
  expect tab.value("Length") == "40.0" and undos_on_offer(tab) == 0
}

test "an Undo that was dismissed doesn't come back" {
  tab = open_tab("/")
  expect undos_on_offer(tab) == 0
  enter(tab, "Length", "40")
  tab.click("Truck")
  expect undos_on_offer(tab) == 1
  tab.click("Dismiss")
  tab.reload()
  expect tab.value("Length") == "48.0" and undos_on_offer(tab) == 0
}
