import test_tabs { css, open_tab }
import ./helpers { enter }

with test_tabs

test "the sheet marks the break that applies, and points out a cheaper, larger order" {
  tab = open_tab("/")
  enter(tab, "Toys to make", "9999")
  tab.click("About Firefly 9")
  expect tab.texts(css(".breaks small")) == ["500 to 1,999", "2,000 to 9,999", "10,000 or more"]
  expect tab.texts(css(".breaks b")) == ["¥1.25", "¥1.01", "¥0.92"]
  expect tab.texts(css(".breaks [aria-current=true] b")) == ["¥1.01"]
  expect tab.texts(css(".order")) == ["Your order is 9,999 × ¥1.01 = ¥10,098.99."]
  expect tab.texts(css("dialog .alert"))
    == ["Ordering 10,000 × ¥0.92 would cost ¥898.99 less in all."]
}

test "the sheet explains an order that was raised to the minimum" {
  tab = open_tab("/")
  tab.click("About Carp 23")
  expect tab.has_text(css(".order"), "5,000 × ¥3.32 = ¥16,600.00.")
  expect tab.has_text(css(".order"), "leaves 3,000 spare and comes to ¥8.30 per toy.")
  expect tab.count(css("dialog .alert")) == 0
}
