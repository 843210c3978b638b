import test_tabs { css, open_tab }

test "the page states the percentages that the estimates use" with test_tabs {
  tab = open_tab("/")
  tab.click(css("summary", text: "How these estimates are made"))
  for words in ["gears pass on 60%", "Starting takes 30% more", "wheels carry 60%"] {
    expect tab.has_text(css("details"), words)
  }
}

test "the form and the method both say that springs in between aren't tried" with test_tabs {
  tab = open_tab("/")
  expect tab.has_text(css(".toy .hint"), "Springs between those aren't.")
  tab.click(css("summary", text: "How these estimates are made"))
  expect tab.has_text(css("details"), "Springs between those aren't tried.")
}
