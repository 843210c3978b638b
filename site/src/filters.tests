import test_tabs { css, open_tab }
import ./helpers { enter, names, open_shelf, shelf_counts }

with test_tabs

test "the four filters narrow the matches together" {
  tab = open_tab("/")
  tab.type("Least distance", "900")
  expect shelf_counts(tab) == "9 14 7 30"
  tab.type("Least time", "200")
  tab.type("Most time", "450")
  expect names(tab) == ["Gecko 11", "Firefly 13", "Gecko 13", "Magpie 14"]
  tab.type("Most effort", "33")
  expect names(tab) == ["Gecko 11", "Firefly 13", "Gecko 13"]
  tab.type("Most price", "190")
  expect names(tab) == ["Firefly 13", "Gecko 13"]
  expect tab.texts(css(".filter h3"))
    == ["Distance", "Running time", "Winding effort", "Price per toy"]
  expect tab.texts(css(".filter output"))
    == ["At least 9 m", "20 s to 45 s", "Up to 33 mN·m", "Up to ¥1.90"]
  open_shelf(tab, "filtered")
  expect names(tab).size == 21 and not names(tab).has("Gecko 13")
}

test "the top of a slider means no limit" {
  tab = open_tab("/")
  tab.type("Most price", "795")
  expect not names(tab).has("Carp 23")  // It comes to ¥8.30 a toy.
  tab.type("Most price", "1000")
  expect names(tab).has("Carp 23") and tab.texts(css("[data-measure=price] output")) == ["Any"]
}

test "the price filter still tells motors apart for a run of ten samples" {
  set_time_limit(120s)
  tab = open_tab("/")
  enter(tab, "Toys to make", "10")
  limit = css("[data-measure=price] output")
  for _ in 0..40 {
    if tab.texts(limit) != ["Up to ¥20.00"] { tab.press_in("Most price", "left") }
  }

  // These have a minimum order of 100, at no more than ¥2 each.
  expect names(tab) == ["Sparrow 18", "Firefly 13", "Minnow 13", "Firefly 6"]
  tab.reload()
  tab.press_in("Most price", "right")
  expect tab.texts(limit) == ["Up to ¥25.00"]
}

test "filters outlast a reload, and clearing them puts the thumbs back" {
  tab = open_tab("/")
  tab.type("Least distance", "1500")
  tab.reload()
  expect names(tab) == ["Carp 23", "Sparrow 18"] and tab.value("Least distance") == "1500"
  tab.click("Clear filters")
  expect shelf_counts(tab) == "23 0 7 30" and tab.value("Least distance") == "0"
  expect tab.is_disabled("Clear filters")
}
