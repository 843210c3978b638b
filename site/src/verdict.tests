import test_tabs { BrowserTab, css, open_tab }
import ./helpers {
  enter, finalists, names, open_sheet, open_shelf, shelf_counts, weight_field, wheel_field,
}

with test_tabs

const mark = "Key behind wheel"

fn marked_rows(tab: BrowserTab) -> List<Text> {
  tab.texts(css("[data-figure=name]:has(.caution) > :first-child")).sorted()
}

fn marked_lanes(tab: BrowserTab) -> List<Text> {
  finalists(tab, within: ".lane:has(.nameplate .caution)")
}

fn sheet_warns(tab: BrowserTab, name: Str) -> Bool {
  open_sheet(tab, name)
  warns = tab.has_text(css(".fit"), "behind the wheel")
  tab.click("Close")
  warns
}

test "the duckling's keys behind a wheel are marked, but not on motors that won't mount" {
  tab = open_tab("/")
  expect shelf_counts(tab) == "23 0 7 30"
  expect marked_rows(tab).join(", ")
    == "Carp 15, Cricket 6, Firefly 6, Firefly 9, Magpie 17, Minnow 13, Sparrow 18, Sparrow 7"
  expect marked_lanes(tab) == ["Carp 15", "Firefly 6"]
  expect tab.texts(css(".caution")) == List.filled(10, Text(mark))
  open_shelf(tab, "still")
  expect marked_rows(tab) == ["Cricket 21", "Firefly 22", "Flea 10", "Flea 13", "Minnow 21"]
  open_shelf(tab, "refused")
  expect marked_rows(tab).is_empty()
}

test "all of the truck's matches are marked, and one that's filtered out keeps its mark" {
  tab = open_tab("/")
  tab.click("Truck")
  expect names(tab).size == 12 and marked_rows(tab) == names(tab).sorted()
  tab.type("Most price", "200")
  open_shelf(tab, "filtered")
  expect marked_rows(tab).has("Hare 13")
  expect tab.texts(css(".lane-1 .nameplate > *"))[..3] == ["Hare 13", "Outside your filters", mark]
}

test "a row, a lane and a sheet all change as the wheel grows over the key" {
  tab = open_tab("/")
  tab.click("Truck")
  for (wheel, is_behind) in [("17.8", false), ("17.9", true)] {
    enter(tab, wheel_field, wheel)
    expect names(tab).has("Carp 6") and marked_rows(tab).has("Carp 6") == is_behind
    expect marked_lanes(tab).has("Carp 6") == is_behind
    expect sheet_warns(tab, "Carp 6") == is_behind
  }
}

test "a finalist loses its mark if it won't mount, but not if it stalls" {
  tab = open_tab("/")
  enter(tab, "Width", "12.5")
  expect finalists(tab, within: ".lane-2") == ["Carp 15"]
  expect tab.texts(css(".lane-2 .notice")) == ["Won't mount: too big"]
  expect marked_lanes(tab) == ["Firefly 6"]
  enter(tab, weight_field, "2000")
  expect tab.texts(css(".lane-3 .notice")) == ["Stalled"] and marked_lanes(tab) == ["Firefly 6"]
}

// On 14 mm wheels, the smaller casings have a side key behind the wheel, and the larger beside it.
test "every motor that mounts has the same answer in its row as on its sheet" {
  set_time_limit(120s)
  tab = open_tab("/")
  tab.click("Beetle")
  tab.click("Carpet")
  enter(tab, wheel_field, "14")
  for shelf in ["offered", "still"] {
    open_shelf(tab, shelf)
    expect marked_rows(tab) == names(tab).sorted().filter(name => sheet_warns(tab, name))
    expect 0 < marked_rows(tab).size < names(tab).size
  }
}

test "the mark pushes nothing out of its lane or off the screen" {
  set_time_limit(120s)
  tab = open_tab("/")
  tab.click("Truck")
  tab.type("Most price", "200")
  for width in [320, 800, 1140] {
    tab.resize(width, 800)
    expect tab.texts(css(".caution")) == List.filled(6, Text(mark))
    for part in ["html", ".motors", ".lane-1 .entrant"] {
      expect not tab.overflows_horizontally(css(part))
    }
  }
}
