import test_tabs { css, open_tab }
import ./helpers { allow, enter, open_sheet, open_shelf, tick, weight_field, wheel_field }

with test_tabs

test "the chart draws the spring and each threshold at its torque" {
  tab = open_tab("/")
  tab.click("About Hare 10")
  expect tab.texts(css(".legend dt"))
    == ["At full wind", "Tires slip above", "To start", "To keep rolling"]
  expect tab.texts(css(".legend dd")) == ["2.880", "2.877", "0.714", "0.549"]
  expect tab.texts(css(".story"))
    == ["Its wheels spin for an instant. It goes 8.81 m in 27.7 s, and uses the whole spring."]

  // The chart's 130 units are 3 mN·m, and this spring fades to a quarter.
  expect tab.attribute(css("path.spring"), "d") == "M0 5.2L400 98.8"
  expect tab.attribute(css("path[data-threshold=start]"), "d") == "M0 99.1h400"
  expect tab.texts(css(".results svg text"))
    == ["Torque at the axle, mN·m", "0", "1", "2", "3", "Fully wound", "10 turns later"]
}

test "the sheet says how long the wheels spin" {
  tab = open_tab("/")
  tab.click("Glazed tile")
  enter(tab, weight_field, "10")
  open_sheet(tab, "Carp 15")

  // The rims start at 0.676 m/s, and the toy closes on them at 1.64 m/s².
  expect tab.has_text(css(".story"), "Its wheels spin for 0.4 s.")
  expect tab.texts(css("dialog .title-bar .badge")) == ["Wheelspin"]
  expect tab.texts(css(".results svg text")).last() == "7 turns later"
}

test "a run that fades out says how much of the wind is left" {
  tab = open_tab("/")
  tab.click("About Minnow 13")

  // It goes 5.68 m, and its whole spring would roll the wheels 10.29 m.
  expect tab.has_text(css(".story"), "with 45% of the wind left")
  shaded = tab.attribute(css(".used"), "d") else panic("nothing is shaded")
  expect shaded.contains("l220.")  // That's 55% of the chart's 400 units.
}

test "a stall and a spin in place get different advice" {
  (name, advice) = each(("Flea 10", "Try less weight"), ("Sparrow 5", "Try larger wheels"))
  tab = open_tab("/")
  tab.click("Shaggy rug")
  enter(tab, wheel_field, "10")
  open_shelf(tab, "still")
  tab.click("About {name}")
  expect tab.has_text(css(".story"), advice)
}

test "the chart and its story are for the chosen floor and a full spring, and say so" {
  tab = open_tab("/")
  tick(tab, "Carpet")
  allow(tab, 10)
  open_sheet(tab, "Gecko 11")
  expect tab.texts(css("dialog .title-bar .badge")) == ["Stalled on Carpet, weak spring"]
  expect tab.is_visible("How it runs on Wood, with a full spring")
  expect tab.texts(css(".story")) == ["It goes 10.68 m in 26.8 s, and uses the whole spring."]
  expect tab.texts(css(".legend .spring dd")) == ["1.800"]
}
