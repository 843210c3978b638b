import test_tabs { css, open_tab }

test "a histogram's bar counts its motors, and those that pass" with test_tabs {
  tab = open_tab("/")
  tab.type("Most price", "190")

  // Three motors go from 10 to 11 m, and one of them costs too much.
  bar = "[data-measure=distance] g:nth-child(11)"
  expect tab.attribute(css("{bar} .moving"), "height") == "3"
  expect tab.attribute(css("{bar} .passing"), "height") == "2"
}

test "each scale is a whole number of bars, so that they line up with its slider" {
  scale = scale_of(each(Measure.all))
  expect bar_count(scale) * scale.even_top == scale.top() * even_bars
}
