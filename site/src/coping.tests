import test_tabs { BrowserTab, css, open_tab }
import ./helpers { allow, open_sheet, tick }

with test_tabs

fn floor_rows(tab: BrowserTab) -> List<Text> {
  List.filled_by(5, at => {
    tab.texts(css(".floors tbody tr:nth-child({at + 1}) :is(.floor-name, .try) > *")).join(" | ")
  })
}

fn spare(tab: BrowserTab, name: Str) -> Text {
  open_sheet(tab, name)
  words = tab.texts(css(".spare b")).join("")
  tab.click("Close")
  words
}

test "the sheet tries all five floors, and marks those that count" {
  tab = open_tab("/")
  tick(tab, "Carpet")
  allow(tab, 10)
  tab.click("Carpet")
  open_sheet(tab, "Gecko 11")
  expect tab.texts(css(".floors th[scope=col]")) == ["Floor", "Full spring", "10% weak"]
  rows = floor_rows(tab)
  expect rows[0].starts_with("Glazed tile | Wheelspin | ") and not rows[0].contains("Counts")
  expect rows[1] == "Wood | Clean start | 10.68 m in 26.8 s | Clean start | 10.67 m in 28.5 s"
  expect rows[2].starts_with("Foam mat | Clean start | 8.56 m in ")
  expect rows[2].contains(" s | Clean start | 7.69 m in ")
  expect rows[3] == "Carpet | Counts | Clean start | 4.04 m in 23.6 s | Stalled"
  expect rows[4] == "Shaggy rug | Stalled | Stalled"
}

test "there's no weak spring without an allowance, and no table for a motor that won't mount" {
  tab = open_tab("/")
  tick(tab, "Shaggy rug")
  open_sheet(tab, "Gecko 11")
  expect tab.texts(css(".floors th[scope=col]")) == ["Floor", "Full spring"]
  rows = floor_rows(tab)
  expect rows[1] == "Wood | Counts | Clean start | 10.68 m in 26.8 s"
  expect rows[4] == "Shaggy rug | Counts | Stalled" and tab.count(css(".counts")) == 2
  tab.click("Close")
  open_sheet(tab, "Ox 5")
  expect tab.count(css(".floors, .spare")) == 0
}

test "the spare torque is for the floors that count, whatever the allowance" {
  set_time_limit(120s)
  tab = open_tab("/")
  expect spare(tab, "Hare 10") == "Spare torque: 75%."  // It has 2.880, and needs 0.714.
  tick(tab, "Carpet")
  allow(tab, each(0, 10))
  expect ["Gecko 11", "Carp 15", "Hare 10", "Carp 23"].map(name => spare(tab, name))
    == ["Spare torque: 1%.", "Spare torque: 8%.", "Spare torque: 30%.", "A full spring stalls"]
}

test "a spring that loses just its spare torque still starts" {
  tab = open_tab("/")
  tab.click("Beetle")
  allow(tab, 3)
  open_sheet(tab, "Flea 21")
  expect tab.texts(css(".spare b")) == ["Spare torque: 3%."]
  expect tab.texts(css(".legend [data-threshold=start] dd")) == ["0.221"]
  expect tab.texts(css("dialog .title-bar .badge")) == ["Clean start"]
}

test "the floors and the longest verdict fit a phone" {
  set_time_limit(120s)
  tab = open_tab("/")
  tab.click("Robot")
  tick(tab, "Shaggy rug")
  allow(tab, 10)
  open_sheet(tab, "Gecko 5")
  for width in [320, 800] {
    tab.resize(width, 740)
    for part in ["dialog", ".floors"] { expect not tab.overflows_horizontally(css(part)) }
    badge = tab.bounding_box(css("dialog .title-bar .badge"))
    expect badge.x + badge.width <= tab.bounding_box(css("dialog [aria-label='Race Gecko 5']")).x
  }
}
