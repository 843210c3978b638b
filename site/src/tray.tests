import test_tabs { css, open_tab, role }

test "the tray colors each motor by its shelf, and opens its sheet" with test_tabs {
  tab = open_tab("/")
  tab.type("Least distance", "900")
  expect tab.texts(css(".tray p")) == ["9 of 60 match"]
  counts =
    ["offered", "filtered", "still", "refused"].map(shelf => tab.count(css(".tray .shelf-{shelf}")))
  expect counts == [9, 14, 7, 30]
  for label in ["Gecko 11: Clean start", "Hare 10: Filtered out", "Ox 5: Too big"] {
    expect tab.is_visible(label)
  }

  tab.click("Flea 10: Stalled")
  expect tab.is_visible(role(:dialog, "Flea 10"))
}
