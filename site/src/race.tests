import test_tabs { BrowserTab, css, open_tab, wait }
import ./helpers { allow, allowance_field, enter, left_of, tick, weight_field }

with test_tabs

fn clock(tab: BrowserTab) -> F64 {
  tab.texts(css("[role=timer]"))[0].cut(' ').0.to_float() else panic("the clock has no number")
}

test "ten seconds in, each toy is drawn where it has got to" {
  tab = open_tab("/")
  tab.type("Race time", "10")
  expect tab.texts(css(".odometer")) == ["5.17 m", "6.18 m", "3.28 m"]
  expect left_of(tab, ".lane-1 .toy").is_near(43.1, 0.1)  // The ruler is 12 m long.
  expect left_of(tab, ".lane-2 .toy").is_near(51.5, 0.1)
  expect left_of(tab, ".lane-2 .footprint:nth-of-type(10)").is_near(51.5, 0.1)
  expect tab.texts(css(".lane .keys small")).last() == "A dot for every 1 s"
  trail = tab.attribute(css(".lane-2 .trail"), "style") else panic("it has no style")
  expect trail.contains("{left_of(tab, ".lane-2 .toy")}%")

  // Carp 15's spring is good for 105 turns of a 28 mm wheel, which is 9.24 m.
  spring = tab.attribute(css(".lane-2 progress"), "value")?.to_float() else panic("it has no value")
  expect spring.is_near(0.33, 0.005)
}

test "only a toy whose wheels are slipping smokes" {
  tab = open_tab("/")
  tab.click("Glazed tile")
  enter(tab, weight_field, "10")
  tab.type("Race time", "0.1")
  expect tab.count(css(".lane-2 .smoke")) == 1
  tab.type("Race time", "3")
  expect tab.count(css(".smoke")) == 0
}

test "a race pauses, goes on, ends at the flags and runs again" {
  tab = open_tab("/")
  tab.set_frame_rate(10)
  tab.click("Let them go")
  wait(2s)
  tab.click("Pause")
  wait(5s)
  expect 5.6 <= clock(tab) <= 6.0  // It plays at three times life, from the first frame.
  tab.click("10×")
  tab.click("Go on")
  wait(2.5s)
  expect clock(tab) == 26.8
  expect tab.texts(css(".odometer")) == ["10.68 m", "9.38 m", "4.26 m"]
  expect left_of(tab, ".lane-3 .toy") == left_of(tab, ".lane-3 .finish")
  tab.click("Run again")
  wait(1s)
  expect 8.9 <= clock(tab) <= 10.0
}

test "a change to the toy or the finalists calls the race back, but a filter doesn't" {
  tab = open_tab("/")
  tab.click("Let them go")
  wait(1s)
  tab.type("Most price", "300")
  expect tab.is_visible("Pause") and clock(tab) > 2.0
  tab.click(each("Foam mat", "Withdraw Carp 15", "Race Flea 5"))
  wait(1s)
  expect tab.is_visible("Let them go") and clock(tab) == 0.0
}

test "there's no race when no finalist can move" {
  tab = open_tab("/")
  enter(tab, weight_field, "2000")
  expect tab.is_disabled("Let them go")
  for name in ["Gecko 11", "Carp 15", "Firefly 6"] { tab.click("Withdraw {name}") }
  expect tab.is_disabled("Let them go") and tab.count(css(".runner")) == 0
}

test "the race is called back when its springs change, but not for the other tries" {
  set_time_limit(120s)
  tab = open_tab("/")
  tab.type("Race time", "10")
  tick(tab, "Carpet")
  allow(tab, 10)
  expect clock(tab) == 10.0
  tab.click("Race the weak springs")
  expect clock(tab) == 0.0
  tab.type("Race time", "10")
  allow(tab, 20)
  expect clock(tab) == 0.0
}

test "a reload keeps the allowance, but not the springs' switch or the speed" {
  tab = open_tab("/")
  allow(tab, 10)
  for control in ["Race the weak springs", "10×"] { tab.click(control) }
  expect tab.texts(css(".lane-1 .finish")) == ["10.67 m in 28.5 s"]
  tab.reload()
  expect tab.value(allowance_field) == "10" and not tab.is_checked("Race the weak springs")
  expect tab.texts(css("[aria-label='Playback speed'] [aria-pressed=true]")) == ["3×"]
  expect tab.texts(css(".lane-1 .finish")) == ["10.68 m in 26.8 s"]
}

test "a long run spaces every lane's dots further apart in time" {
  tab = open_tab("/")
  tab.click("Race Carp 23")
  expect tab.texts(css(".lane-4 .finish")) == ["18.53 m in 70.5 s"]
  expect tab.is_visible("A dot for every 2 s")
  expect tab.count(css(".lane-4 .footprint")) == 35 and tab.count(css(".lane-1 .footprint")) == 13
}
