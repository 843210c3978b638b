// Helpers for the page tests.
import test_tabs { BrowserTab, css }

pub fn enter(tab: BrowserTab, label: Str, text: Str) {
  tab.type(label, text)
  tab.press("enter")
}

pub const allowance_field = "Allow for a weak spring, %"

pub fn tick(tab: BrowserTab, floor: Str) { tab.click("Must also work on {floor}") }

pub fn allow(tab: BrowserTab, percent: Int) { enter(tab, allowance_field, "{percent}") }

// The numbers on the tabs: matches, filtered out, won't move and won't mount.
pub fn shelf_counts(tab: BrowserTab) -> Text { tab.texts(css("[role=tab] .count")).join(" ") }

pub fn names(tab: BrowserTab) -> List<Text> { tab.texts(css("[data-figure=name] > :first-child")) }

pub fn open_shelf(tab: BrowserTab, shelf: Str) { tab.click(css("[role=tab] .shelf-{shelf}")) }

// The tray has every motor, whichever shelf it's on.
pub fn open_sheet(tab: BrowserTab, name: Str) { tab.click(css(".tray [aria-label^='{name}:']")) }

// Looks at one of the orientations on the open sheet.
pub fn look_at(tab: BrowserTab, posture: Str) {
  at = tab.texts(css(".way b")).find(posture) else panic("there's no such posture")
  tab.click(css(".way:nth-child({at + 1})"))
}

pub fn choose(tab: BrowserTab, name: Str, posture: Str) {
  open_sheet(tab, name)
  look_at(tab, posture)
  tab.click("Use this way")
  tab.click("Close")
}

// The motors on the open tab whose rows are marked "Your choice".
pub fn chosen_rows(tab: BrowserTab) -> List<Text> {
  names(tab).filter(name => cell_of(tab, name, "name").contains("Your choice"))
}

// All that the table says about one motor.
pub fn row_of(tab: BrowserTab, name: Str) -> Text {
  at = names(tab).find(name) else return "It isn't listed."
  tab.texts(css("tbody tr:nth-child({at + 1}) [data-figure] > *"))[1..].join(" | ")
}

// One cell of a motor's row, which has to be on the open tab.
pub fn cell_of(tab: BrowserTab, name: Str, figure: Str) -> Text {
  at = names(tab).find(name) else return "It isn't listed."
  tab.texts(css("[data-figure={figure}]"))[at]
}

// How far along its course something on the track is drawn, in percent.
pub fn left_of(tab: BrowserTab, selector: Str) -> F64 {
  style = tab.attribute(css(selector), "style") else panic("it has no style")
  style.replace("left:", "").cut('%').0.trim().to_float() else panic("it isn't placed")
}
