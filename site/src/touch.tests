// A finger on the sliders, on a phone's screen.
import test_tabs { BrowserTab, css, open_blank_tab }
import ./reading { enter, shelf_counts }

with test_tabs

const weight_field = "Weight without motor, g"
const weight_slider = "Adjust the weight"

fn open_phone() -> BrowserTab {
  tab = open_blank_tab()
  tab.add_touch_screen()
  tab.resize(390, 844)
  tab.visit("/")
  tab
}

// Turns the mouse's wheel over a slider until it's in the middle of the screen.
fn center(tab: BrowserTab, slider: Str) {
  tab.hover(slider)
  tab.scroll_by(slider, 0.0, tab.bounding_box(slider).y - 422.0)
}

// Puts a finger `along` a slider, from 0 to 1, and moves it through points that are measured from
// there. Returns how far the page scrolled meanwhile.
fn stroke(tab: BrowserTab, slider: Str, along: F64, path: [(F64, F64)]) -> F64 {
  center(tab, slider)
  bounds = tab.bounding_box(slider)
  (x, y) = (bounds.width * along, bounds.height / 2.0)
  tab.finger_down(slider, x, y)
  before = tab.bounding_box(slider).y
  for (across, down) in path {
    scrolled = before - tab.bounding_box(slider).y
    tab.finger_move(slider, x + across, y + down + scrolled)
  }

  tab.finger_up()
  before - tab.bounding_box(slider).y
}

fn swipe_up(tab: BrowserTab, slider: Str, along: F64) -> F64 {
  stroke(tab, slider, along, [(0.0, -200.0)])
}

test "a swipe up from the weight's slider or its thumb only scrolls" {
  set_time_limit(120s)
  tab = open_phone()
  tab.type(weight_field, "48.5")
  tab.press("tab")
  for along in [0.75, 0.12] {
    expect swipe_up(tab, weight_slider, along) > 100.0
    expect tab.value(weight_field) == "48.5" and shelf_counts(tab) == "23 0 7 30"
  }

  tab.reload()
  expect tab.value(weight_field) == "48.5" and shelf_counts(tab) == "23 0 7 30"
}

test "a swipe up from the wheel's slider, a filter's or the race's only scrolls" {
  set_time_limit(120s)
  tab = open_phone()
  enter(tab, "Wheel diameter, mm", "28.5")
  for slider in [
    "Adjust the wheels", "Distance", "Running time", "Winding effort", "Price per toy", "Race time",
  ] {
    expect swipe_up(tab, css("[aria-label='{slider}']"), 0.5) > 100.0
  }

  expect tab.value("Wheel diameter, mm") == "28.5" and shelf_counts(tab) == "24 0 7 29"
  expect tab.texts(css(".filter output")) == ["Any", "Any", "Any", "Any"]
  expect tab.texts(css("[role=timer]")) == ["0.0 s"]
}

test "a sideways drag or a tap sets the weight" {
  set_time_limit(120s)
  tab = open_phone()
  expect stroke(tab, weight_slider, 0.12, [(310.0, 0.0)]) == 0.0
  expect tab.value(weight_field) == "2000.0"
  _ = stroke(tab, weight_slider, 0.75, [])

  // The thumb is 16 px wide, so its middle is then 76% of the way from position 1 to position 470.
  expect tab.value(weight_slider) == "359" and tab.value(weight_field) == "890.0"
  tab.reload()
  expect tab.value(weight_field) == "890.0"
}
