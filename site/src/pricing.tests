const prices = PriceList {
  breaks: [
    Break { from: 500, each: 2.10 },
    Break { from: 2000, each: 1.85 },
    Break { from: 10_000, each: 1.52 },
  ],
}

test "an order below the minimum is raised to it" {
  expect prices.quote(each(1, 499, 500)) == Quote { ordered: 500, each: 2.10, total: 1050.00 }
}

test "a break begins at exactly its quantity, and covers the whole order" {
  expect prices.quote(1999) == Quote { ordered: 1999, each: 2.10, total: 4197.90 }
  expect prices.quote(2000) == Quote { ordered: 2000, each: 1.85, total: 3700.00 }
  expect prices.quote(9999).total == 18_498.15
  expect prices.quote(1_000_000).total == 1_520_000.00
}

test "a larger order is suggested only once it costs less in all" {
  expect prices.cheapest_quote(1761).ordered == 1761  // That's 3,698.10, against 3,700.00.
  expect prices.cheapest_quote(1762).ordered == 2000
}

test "spare motors count toward the cost of each toy, which rounds up" {
  expect prices.quote(600).per_toy(600) == 2.10
  expect prices.quote(100).per_toy(100) == 10.50
  expect prices.quote(499).per_toy(499) == 2.11
}

test "breaks have to rise in quantity and fall in price" {
  first = Break { from: 500, each: 2.00 }
  expect not is_ladder([first, Break { from: 500, each: 1.00 }])
  expect not is_ladder([first, Break { from: 900, each: 2.00 }])
}
