// The page as a whole: how it opens, how it fits a screen, and random use.
import test_tabs { css, open_tab }
import ./helpers { allow, names, open_sheet, open_shelf, row_of, shelf_counts, tick }

with test_tabs

test "the page opens on the duckling's matches, with the farthest first" {
  tab = open_tab("/")
  expect shelf_counts(tab) == "23 0 7 30" and names(tab).size == 23
  expect names(tab)[..3] == ["Carp 23", "Sparrow 18", "Magpie 17"]
  expect row_of(tab, "Hare 10")
    == "Nose up · key at the rear | Wheelspin | 8.81 m | 27.7 s"
      + " | 48 mN·m | 10 turns | ¥2.95 | ¥5,900.00 | 2,000 × ¥2.95"
}

test "the page and a motor's sheet fit a phone" {
  set_time_limit(120s)
  tab = open_tab("/")
  tab.resize(360, 740)
  expect not tab.overflows_horizontally(css("html"))
  expect not tab.overflows_horizontally(css("[role=tablist]"))
  tab.click("About Sparrow 18")
  expect not tab.overflows_horizontally(css("dialog"))
}

test "no column of the table is cut off on a tablet or a small laptop" {
  set_time_limit(120s)
  tab = open_tab("/")
  for shelf in ["offered", "refused"] {
    open_shelf(tab, shelf)
    for width in [800, 1140] {
      tab.resize(width, 800)
      expect not tab.overflows_horizontally(css(".motors"))
    }
  }
}

test "ranges and long verdicts cut off no column, at any width" {
  set_time_limit(120s)
  tab = open_tab("/")
  for floor in ["Glazed tile", "Carpet"] { tick(tab, floor) }
  allow(tab, 5)
  for shelf in ["offered", "still"] {
    open_shelf(tab, shelf)
    for width in [320, 800, 1140] {
      tab.resize(width, 800)
      for part in ["html", ".motors", ".toy[aria-label]"] {
        expect not tab.overflows_horizontally(css(part))
      }
    }
  }
}

// The tray's tips only repeat the table.
test "nothing on the page or a sheet is said only on hover" {
  tab = open_tab("/")
  hover_only = css("body [title], svg title, [data-tip]:not(.tray *)")
  expect tab.count(hover_only) == 0
  open_sheet(tab, "Hare 10")
  expect tab.count(hover_only) == 0
}

test "random use never breaks the page" {
  set_time_limit(480s)
  tab = open_tab("/")
  tab.set_frame_rate(4)
  tab.run_random_steps(150)
}
