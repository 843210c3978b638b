// A finger on the sliders, on a phone's screen.
import random
import test_tabs { BrowserTab, css, open_blank_tab, wait }
import ./helpers { enter, shelf_counts, weight_field, weight_slider, wheel_field, wheel_slider }

with test_tabs

fn open_phone(browser: Str = "phone") -> BrowserTab {
  tab = open_blank_tab(browser)
  tab.add_touch_screen()
  tab.resize(390, 844)
  tab.visit("/")
  tab
}

// Turns the mouse's wheel over a slider until it's in the middle of the screen.
fn center(tab: BrowserTab, slider: Str) {
  tab.hover(slider)
  tab.scroll_by(slider, 0.0, tab.bounding_box(slider).y - 422.0)
}

// Puts a finger `along` a slider, from 0 to 1, and moves it through points that are measured from
// there. Returns how far the page scrolled meanwhile.
fn stroke(tab: BrowserTab, slider: Str, along: F64, path: [(F64, F64)]) -> F64 {
  center(tab, slider)
  bounds = tab.bounding_box(slider)
  (x, y) = (bounds.width * along, bounds.height / 2.0)
  tab.finger_down(slider, x, y)

  // The slider moves with the page, and a filter's also moves with its thumbs.
  for (across, down) in path {
    now = tab.bounding_box(slider)
    tab.finger_move(slider, bounds.x + x + across - now.x, bounds.y + y + down - now.y)
  }

  tab.finger_up()
  bounds.y - tab.bounding_box(slider).y
}

fn swipe_up(tab: BrowserTab, slider: Str, along: F64) -> F64 {
  stroke(tab, slider, along, [(0.0, -200.0)])
}

test "a swipe up from the weight's slider or its thumb only scrolls" {
  set_time_limit(120s)
  tab = open_phone()
  tab.type(weight_field, "48.5")
  tab.press("tab")
  for along in [0.75, 0.12] {
    expect swipe_up(tab, weight_slider, along) > 100.0
    expect tab.value(weight_field) == "48.5" and shelf_counts(tab) == "23 0 7 30"
  }

  tab.reload()
  expect tab.value(weight_field) == "48.5" and shelf_counts(tab) == "23 0 7 30"
}

test "a swipe up from the wheel's slider, a filter's or the race's only scrolls" {
  set_time_limit(120s)
  tab = open_phone()
  enter(tab, wheel_field, "28.5")
  for slider in [
    wheel_slider,
    "Distance",
    "Running time",
    "Winding effort",
    "Price per toy",
    "Race time",
  ] {
    expect swipe_up(tab, css("[aria-label='{slider}']"), 0.5) > 100.0
  }

  expect tab.value(wheel_field) == "28.5" and shelf_counts(tab) == "24 0 7 29"
  expect tab.texts(css(".filter output")) == ["Any", "Any", "Any", "Any"]
  expect tab.texts(css("[role=timer]")) == ["0.0 s"]
}

test "a sideways drag or a tap sets the weight" {
  set_time_limit(120s)
  tab = open_phone()
  expect stroke(tab, weight_slider, 0.12, [(310.0, 0.0)]) == 0.0
  expect tab.value(weight_field) == "2000.0"
  _ = stroke(tab, weight_slider, 0.75, [])

  // The thumb is 16 px wide, so its middle is then 76% of the way from position 1 to position 470.
  expect tab.value(weight_slider) == "359" and tab.value(weight_field) == "890.0"
  tab.reload()
  expect tab.value(weight_field) == "890.0"
}

// These are found on the page, so a slider that's added later is tried too.
fn sliders(tab: BrowserTab) -> List<Text> {
  labels = tab.screen()
    .lines()
    .flat_map(line => line.split('<').list()[1..].map(field => field.cut(':').0))
  found = labels.filter(label => tab.count(css("[type=range][aria-label='{label}']")) == 1)
  expect found.size == tab.count(css("[type=range]"))
  found.map(label => copy label)
}

// No figure here is at a slider's end, and the weight and the wheels are between its steps.
fn open_with_work() -> BrowserTab {
  tab = open_phone()
  enter(tab, weight_field, "48.5")
  enter(tab, wheel_field, "28.5")
  for (slider, position) in [("Least distance", "300"), ("Most price", "700"), ("Race time", "9")] {
    tab.type(slider, position)
  }

  tab
}

fn work(tab: BrowserTab) -> Text {
  "{tab.stored(:local, "project") else "Nothing is saved."} {tab.texts(css("[role=timer]")).join("")}"
}

// Her work, with all that the page shows and where each thumb is.
fn everything(tab: BrowserTab) -> Text { "{work(tab)}\n{tab.screen()}" }

table Swipe         | path: List<(F64, F64)> {
  up                | [(0.0, -120.0)]
  down              | [(0.0, 120.0)]
  slanting          | [(-30.0, -90.0)]
  diagonal          | [(-32.0, -32.0)]
  after_a_wobble    | [(10.0, 0.0), (10.0, -120.0)]
  and_then_sideways | [(0.0, -40.0), (-35.0, -40.0)]
}

test "no swipe that scrolls changes anything, even for a moment, whichever slider it starts on" {
  set_time_limit(240s)
  swipe = each(Swipe.all)
  tab = open_with_work()
  (hers, shown) = (work(tab), everything(tab))
  var draws = random.new(Int(swipe))
  for slider in sliders(tab) {
    always(
      () => work(tab) == hers,
      () => {
        expect stroke(tab, slider, 0.4 + draws.float() * 0.5, swipe.path) != 0.0
      },
    )
    expect everything(tab) == shown
  }
}

type Mishap = coasting | coasting_and_slipping | pinch | call

test "a finger that stops a coasting page, zooms or is interrupted changes nothing" {
  set_time_limit(240s)
  mishap = each(Mishap.all)
  tab = open_with_work()
  shown = everything(tab)
  for slider in [weight_slider, "Most price", "Race time"] {
    center(tab, slider)
    tab.finger_down(slider, 30.0, 8.0)
    match mishap {
      :coasting | :coasting_and_slipping => {
        tab.scroll_by(slider, 0.0, 5.0)
        if mishap == :coasting_and_slipping { tab.finger_move(slider, 55.0, 13.0) }
        tab.finger_up()
      }
      :pinch => {
        tab.finger_down(slider, 60.0, 8.0, finger: 2)
        for finger in [1, 2] { tab.finger_up(finger) }
      }
      :call => tab.cancel_touch()
    }

    expect everything(tab) == shown
  }
}

test "a race runs on through a swipe from any slider" {
  set_time_limit(240s)
  tab = open_phone()
  tab.set_frame_rate(4)
  for label in ["1×", "Let them go"] { tab.click(label) }
  wait(2s)
  for slider in sliders(tab) {
    expect swipe_up(tab, slider, 0.7) > 100.0 and tab.is_visible("Pause")
  }
}

test "after a swipe, a tap or a drag sets any slider just as the mouse does" {
  set_time_limit(240s)
  across = each(0.0, -24.0)
  (phone, desk) = (open_phone(), open_phone(browser: "desk"))

  // The race comes first, since no finalist can move the toy that the other sliders leave.
  for slider in sliders(phone).sorted_by(label => label != "Race time") {
    before = work(phone)
    _ = swipe_up(phone, slider, 0.9)

    // Of a filter's two sliders, the one with the focus takes all the room between the thumbs.
    desk.click(css("h1"))
    center(desk, slider)
    bounds = desk.bounding_box(slider)
    x = (bounds.width * 0.6).round()
    desk.point_at(slider, x, bounds.height / 2.0)
    desk.pointer_down()
    desk.point_at(slider, bounds.x + x + across - desk.bounding_box(slider).x, bounds.height / 2.0)
    desk.pointer_up()
    expect stroke(phone, slider, x / bounds.width, [(across, 0.0)]) == 0.0
    expect work(phone) != before and everything(phone) == everything(desk)
  }
}

test "after a swipe, the keys and the mouse go on from the figure that's shown" {
  set_time_limit(120s)
  tab = open_phone()
  _ = swipe_up(tab, weight_slider, 0.75)
  tab.press_in(weight_slider, "right")
  expect tab.value(weight_field) == "49.0"
  _ = swipe_up(tab, weight_slider, 0.75)
  tab.click(weight_slider)
  expect tab.value(weight_field) is "235.0" | "236.0"  // Halfway is between the two.
}
