// Choosing an orientation, from the sheet to the row, the track and the save.
import random
import test_tabs { BrowserTab, css, open_tab }
import ./helpers {
  cell_of, choose, chosen_rows, enter, look_at, mounting, open_sheet, open_shelf, row_of,
  shelf_counts, tick, weight_field, wheel_field,
}

with test_tabs

fn shown_way(tab: BrowserTab) -> Text { tab.texts(css(".way[aria-pressed=true] b")).join(" | ") }

// Each way in the sheet's list that has a mark, and then its mark.
fn marked_ways(tab: BrowserTab) -> Text {
  tab.texts(css(".way:has(.chosen) :is(b, .chosen)")).join(" | ")
}

fn key_side(tab: BrowserTab) -> Text? { tab.attribute(css(".lane-4 .key"), "data-side") }

const upright = "Upright · key on top"
const nose_up = "Nose up · key at the rear | Your choice"

test "a chosen way shows in the motor's row and on its sheet, and changes nothing else" {
  tab = open_tab("/")
  figures = "Clean start | 4.17 m | 33.0 s | 17 mN·m | 5 turns | ¥0.92 | ¥1,840.00 | 2,000 × ¥0.92"
  expect row_of(tab, "Cricket 10") == "{upright} | {figures}"
  choose(tab, "Cricket 10", "Nose up")
  expect row_of(tab, "Cricket 10") == "{nose_up} | {figures}"
  expect shelf_counts(tab) == "23 0 7 30" and chosen_rows(tab) == ["Cricket 10"]
  open_sheet(tab, "Cricket 10")
  expect shown_way(tab) == "Nose up" and marked_ways(tab) == "Nose up | Your choice"
  expect tab.texts(css(".fit"))
    == ["It takes 12 × 9.5 × 18 mm of your 36 × 18 × 25 mm. The key is at the rear."]
  look_at(tab, "Upright")
  expect marked_ways(tab) == "Nose up | Your choice"
  tab.click("Close")
  open_shelf(tab, "still")
  expect mounting(tab, "Cricket 16") == upright
}

test "only looking at a way changes nothing" {
  tab = open_tab("/")
  open_sheet(tab, "Firefly 13")
  look_at(tab, "Nose down, turned")
  tab.click("Close")
  expect mounting(tab, "Firefly 13") == "Upright, turned · key on top"
  open_sheet(tab, "Firefly 13")
  expect shown_way(tab) == "Upright, turned" and marked_ways(tab) == ""
}

test "the track draws the key on the chosen side, with the same run, and leaving it keeps the choice" {
  tab = open_tab("/")
  tab.click("Race Cricket 10")
  tab.type("Race time", "5")
  expect key_side(tab) == "top" and tab.texts(css(".lane-4 .finish")) == ["4.17 m in 33.0 s"]
  choose(tab, "Cricket 10", "Nose up")
  expect key_side(tab) == "rear" and tab.texts(css(".lane-4 .finish")) == ["4.17 m in 33.0 s"]
  expect tab.texts(css("[role=timer]")) == ["5.0 s"]
  tab.click("Withdraw Cricket 10")
  expect mounting(tab, "Cricket 10") == nose_up
}

test "a new choice replaces the old one, and the page can be left to choose again" {
  tab = open_tab("/")
  choose(tab, "Cricket 10", "Nose up")
  choose(tab, "Firefly 6", "Nose down")
  expect mounting(tab, "Firefly 6")
    == "Nose down · key on the right | Your choice | Key behind wheel"
  choose(tab, "Firefly 6", "Nose up")
  expect mounting(tab, "Firefly 6") == "Nose up · key on the right | Your choice | Key behind wheel"
  open_sheet(tab, "Firefly 6")
  expect marked_ways(tab) == "Nose up | Your choice"
  look_at(tab, "Nose down")
  tab.click("Let the page choose")
  expect shown_way(tab) == "Upright" and marked_ways(tab) == ""
  expect tab.is_disabled("Let the page choose")
  tab.click("Close")
  tab.reload()
  expect mounting(tab, "Firefly 6") == "Upright · key on the right | Key behind wheel"
  expect mounting(tab, "Cricket 10") == nose_up
}

test "the page's own way can be chosen too, but not one that doesn't work" {
  tab = open_tab("/")
  open_sheet(tab, "Cricket 10")
  for posture in ["Nose down", "Upside down", "Nose up, turned"] {
    look_at(tab, posture)
    expect tab.is_disabled("Use this way")
  }

  tab.click("Close")
  open_sheet(tab, "Ox 5")
  expect tab.is_disabled("Use this way")
  tab.click("Close")
  choose(tab, "Cricket 10", "Upright")
  expect mounting(tab, "Cricket 10") == "{upright} | Your choice"
}

test "a choice outlasts changes to the toy, cleared filters and a reload, on whichever tab" {
  set_time_limit(120s)
  tab = open_tab("/")
  choose(tab, "Cricket 10", "Nose up")
  enter(tab, weight_field, "60")
  expect mounting(tab, "Cricket 10") == nose_up and cell_of(tab, "Cricket 10", "meters") == "3.43 m"
  tab.type("Least distance", "500")
  open_shelf(tab, "filtered")
  expect mounting(tab, "Cricket 10") == nose_up
  tab.click("Clear filters")
  tick(tab, "Carpet")
  for _ in 0..2 {
    open_shelf(tab, "still")
    expect row_of(tab, "Cricket 10").starts_with("{nose_up} | Stalled on Carpet |")
    tab.reload()
  }
}

test "two tabs that choose by turns lose none of each other's choices" {
  set_time_limit(120s)
  (tab, other) = (open_tab("/"), open_tab("/"))
  open_sheet(tab, "Cricket 10")
  look_at(tab, "Nose up")
  choose(other, "Firefly 6", "Nose down")
  enter(other, "Length", "37.0")
  tab.click("Use this way")
  tab.click("Close")
  for shown in [tab, other] {
    expect chosen_rows(shown).sorted() == ["Cricket 10", "Firefly 6"]
    expect shown.value("Length") == "37.0"
  }
}

test "a way can be chosen and given up by keyboard, and the focus isn't lost" {
  tab = open_tab("/")
  tab.press_in("About Cricket 10", "enter")
  tab.focus(css(".way:nth-child(4)"))
  tab.press("space")
  for _ in 0..5 { tab.press("tab") }
  tab.press("enter")
  expect marked_ways(tab) == "Nose up | Your choice" and tab.is_focused("Use this way")
  for key in ["tab", "enter"] { tab.press(key) }
  expect marked_ways(tab) == "" and tab.is_focused(css(".way:first-child"))
}

// Nose up, Cricket 10 is 18 mm tall and reaches 5 mm below its axle. Upright, those are 12 and 3.5.
test "a choice that stops working is set aside, and comes back when it works again" {
  set_time_limit(120s)
  (field, too_little, enough) = each(("Height", "17.9", "18"), (wheel_field, "10", "10.1"))
  tab = open_tab("/")
  tab.click("Race Cricket 10")
  choose(tab, "Cricket 10", "Nose up")
  enter(tab, field, too_little)
  tab.reload()
  expect mounting(tab, "Cricket 10") == "{upright} | Choice set aside" and key_side(tab) == "top"
  open_sheet(tab, "Cricket 10")
  expect shown_way(tab) == "Upright" and marked_ways(tab) == "Nose up | Choice set aside"
  expect tab.texts(css(".kept")) == [
    "You chose “Nose up”, which doesn't work in your toy now. It will be used again when it does.",
  ]
  tab.click("Close")
  enter(tab, field, enough)
  expect mounting(tab, "Cricket 10") == nose_up and key_side(tab) == "rear"
  open_sheet(tab, "Cricket 10")
  expect shown_way(tab) == "Nose up" and tab.count(css(".kept")) == 0
}

test "a choice outlasts a forbidden side, and a size that's typed a digit at a time" {
  tab = open_tab("/")
  choose(tab, "Cricket 10", "Nose up")
  tab.click("rear")
  expect mounting(tab, "Cricket 10") == "{upright} | Choice set aside"
  tab.click("rear")
  tab.type("Height", "2")
  expect shelf_counts(tab) == "0 0 0 60"
  tab.press("6")
  expect mounting(tab, "Cricket 10") == nose_up
}

test "a motor that won't mount says that its choice is set aside, and can give it up" {
  tab = open_tab("/")
  choose(tab, "Cricket 10", "Upright")
  enter(tab, "Width", "9")
  open_shelf(tab, "refused")
  expect row_of(tab, "Cricket 10").starts_with("18 × 9.5 × 12 mm | Choice set aside | Too big |")
  open_sheet(tab, "Cricket 10")
  expect shown_way(tab) == "Upright" and marked_ways(tab) == "Upright | Choice set aside"
  tab.click("Let the page choose")
  tab.click("Close")
  expect mounting(tab, "Cricket 10") == "18 × 9.5 × 12 mm"
}

// With wheels this large, Cricket 10 works in just the postures whose key is on an allowed side.
test "the row, the track and a new sheet agree, through any run of choices and forbidden sides" {
  set_time_limit(480s)
  ways: List<(Text, Text, Text)> = [
    ("Upright", "top", "on top"),
    ("Nose down", "front", "in front"),
    ("Nose up", "rear", "at the rear"),
  ]
  var rng = random.new(17), choice: Text? = none
  tab = open_tab("/")
  tab.click("Race Cricket 10")
  for _ in 0..40 {
    (posture, side, _) = ways[rng.below(3)]
    if tab.is_checked(side) and rng.below(3) > 0 {
      choose(tab, "Cricket 10", posture)
      choice = posture
    } else {
      tab.click(side)
    }

    working = ways.filter(way => tab.is_checked(way.1))
    if working.is_empty() {
      expect tab.count(css(".lane-4 .key")) == 0
      continue
    }

    (used, key, place) = working.first_where(way => way.0 == choice) else working[0]
    mark = if choice is none {
      ""
    } else if choice == used {
      " | Your choice"
    } else {
      " | Choice set aside"
    }

    expect mounting(tab, "Cricket 10") == "{used} · key {place}{mark}" and key_side(tab) == key
    open_sheet(tab, "Cricket 10")
    expect shown_way(tab) == used
    tab.click("Close")
  }
}

test "the buttons and both marks fit a phone, and cut off no column" {
  set_time_limit(120s)
  tab = open_tab("/")
  tab.resize(320, 740)
  choose(tab, "Firefly 6", "Nose up")
  choose(tab, "Cricket 10", "Nose up")
  tab.click("rear")
  expect tab.texts(css(".chosen")) == ["Your choice", "Choice set aside"]
  for width in [1140, 800, 320] {
    tab.resize(width, 740)
    for part in ["html", ".motors"] { expect not tab.overflows_horizontally(css(part)) }
  }

  for name in ["Firefly 6", "Cricket 10"] {
    open_sheet(tab, name)
    for part in ["dialog", ".ways", ".way:has(.chosen)"] {
      expect not tab.overflows_horizontally(css(part))
    }

    tab.click("Close")
  }
}
