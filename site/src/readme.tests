import test_tabs { css, open_tab, wait }
import ./helpers {
  allow, cell_of, names, open_sheet, shelf_counts, tick, weight_field, wheel_field,
}

test "README.md's example runs as it's shown" with test_tabs {
  set_time_limit(120s)
  tab = open_tab("/")
  for (label, text) in [("Length", "32"), ("Width", "16"), ("Height", "22")] {
    tab.type(label, text)
  }

  tab.click("left")
  for (label, text) in [(weight_field, "35"), (wheel_field, "30"), ("Toys to make", "1800")] {
    tab.type(label, text)
  }

  expect shelf_counts(tab) == "33 0 3 24"

  tick(tab, "Carpet")
  allow(tab, 10)
  expect shelf_counts(tab) == "12 0 24 24"

  tab.type("Least distance", "400")
  tab.type("Most price", "250")
  expect tab.texts(css(".is-set output")) == ["At least 4 m", "Up to ¥2.50"]
  expect names(tab) == ["Magpie 7", "Magpie 11", "Firefly 6", "Firefly 5"]
  expect names(tab).filter(name => cell_of(tab, name, "verdict") == "Clean start") == ["Magpie 11"]
  expect cell_of(tab, "Magpie 11", "meters") == "5.20 to 8.33 m"

  tab.set_frame_rate(4)
  for button in ["Race Magpie 11", "Let them go"] { tab.click(button) }
  wait(10s)
  expect tab.texts(css(".lane-4 :is(.odometer, .finish)")) == ["8.33 m", "8.33 m in 24.4 s"]

  open_sheet(tab, "Magpie 11")
  expect tab.texts(css(".way[aria-pressed=true] b")) == ["Upright"]
  expect tab.has_text(css(".fit"), "The key is on the left, behind the wheel")
  expect tab.texts(css(".spare b")) == ["Spare torque: 30%."]  // It has 2.072, and needs 1.449.
  expect tab.texts(css(".order")) == ["Your order is 1,800 × ¥2.50 = ¥4,500.00."]
}
