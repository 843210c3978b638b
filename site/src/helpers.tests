// What the page tests share: the form's labels, the steps that a designer takes, and ways to read
// the page back. The figures that those tests expect were worked out apart from the page, from the
// catalog's numbers.
import test_tabs { BrowserTab, css }
import ./toy { Floor }

// Labels

pub const weight_field = "Weight without motor, g"
pub const weight_slider = "Adjust the weight"
pub const wheel_field = "Wheel diameter, mm"
pub const wheel_slider = "Adjust the wheels"
pub const allowance_field = "Allow for a weak spring, %"

// Steps

pub fn enter(tab: BrowserTab, label: Str, text: Str) {
  tab.type(label, text)
  tab.press("enter")
}

pub fn paste_over(tab: BrowserTab, label: Str, text: Str) {
  tab.type(label, "")
  tab.paste(label, text)
  tab.press("tab")
}

pub fn tick(tab: BrowserTab, floor: Str) { tab.click("Must also work on {floor}") }

pub fn allow(tab: BrowserTab, percent: Int) { enter(tab, allowance_field, "{percent}") }

pub fn open_shelf(tab: BrowserTab, shelf: Str) { tab.click(css("[role=tab] .shelf-{shelf}")) }

// The tray has every motor, whichever shelf it's on.
pub fn open_sheet(tab: BrowserTab, name: Str) { tab.click(css(".tray [aria-label^='{name}:']")) }

// Looks at one of the orientations on the open sheet.
pub fn look_at(tab: BrowserTab, posture: Str) {
  at = tab.texts(css(".way b")).find(posture) else panic("there's no such posture")
  tab.click(css(".way:nth-child({at + 1})"))
}

pub fn choose(tab: BrowserTab, name: Str, posture: Str) {
  open_sheet(tab, name)
  look_at(tab, posture)
  tab.click("Use this way")
  tab.click("Close")
}

// Reading the form

pub fn pressed_examples(tab: BrowserTab) -> List<Text> {
  tab.texts(css("[aria-label=Examples] [aria-pressed=true]"))
}

pub fn form_numbers(tab: BrowserTab) -> Text {
  ["Length", "Width", "Height", weight_field, wheel_field, "Toys to make"]
    .map(label => tab.value(label))
    .join(" ")
}

pub fn allowed_sides(tab: BrowserTab) -> Text {
  ["left", "right", "top", "front", "rear"].filter(side => tab.is_checked(side)).join(" ")
}

pub fn ticks_and_allowance(tab: BrowserTab) -> Text {
  ticked = Floor.all.filter(floor => tab.is_checked("Must also work on {floor.label}"))
  "{ticked.map(floor => floor.name).join(" ")} | {tab.value(allowance_field)}"
}

// Reading the catalog

// The numbers on the tabs: matches, filtered out, won't move and won't mount.
pub fn shelf_counts(tab: BrowserTab) -> Text { tab.texts(css("[role=tab] .count")).join(" ") }

pub fn names(tab: BrowserTab) -> List<Text> { tab.texts(css("[data-figure=name] > :first-child")) }

// The motors on the open tab whose rows are marked "Your choice".
pub fn chosen_rows(tab: BrowserTab) -> List<Text> {
  names(tab).filter(name => cell_of(tab, name, "name").contains("Your choice"))
}

// All that a motor's row says after its name, or just what its `cells` say.
pub fn row_of(tab: BrowserTab, name: Str, cells: Str = "[data-figure]") -> Text {
  at = names(tab).find(name) else return "It isn't listed."
  tab.texts(css("tbody tr:nth-child({at + 1}) {cells} > *"))[1..].join(" | ")
}

// What a motor's row says under its name.
pub fn mounting(tab: BrowserTab, name: Str) -> Text {
  row_of(tab, name, cells: "[data-figure=name]")
}

// One cell of a motor's row, which has to be on the open tab.
pub fn cell_of(tab: BrowserTab, name: Str, figure: Str) -> Text {
  at = names(tab).find(name) else return "It isn't listed."
  tab.texts(css("[data-figure={figure}]"))[at]
}

// Reading the track

// The names on the track, or just those in the lanes that a selector picks.
pub fn finalists(tab: BrowserTab, within: Str = ".track") -> List<Text> {
  tab.texts(css("{within} .nameplate > :first-child"))
}

// The names in the four lanes, with "" for a free one.
pub fn lanes(tab: BrowserTab) -> List<Text> {
  List.filled_by(4, at => finalists(tab, within: "li.lane-{at + 1}").join(""))
}

// How far along its course something on the track is drawn, in percent.
pub fn left_of(tab: BrowserTab, selector: Str) -> F64 {
  style = tab.attribute(css(selector), "style") else panic("it has no style")
  style.replace("left:", "").cut('%').0.trim().to_float() else panic("it isn't placed")
}

// Reading the toasts

pub fn undos_on_offer(tab: BrowserTab) -> Int { tab.count(css(".toast button", text: "Undo")) }
