// What an order of motors costs, given its maker's minimum order and quantity breaks.

pub type Yuan = Decimal(2)
pub type UnitPrice = Yuan where 0.01 <= it <= 1000.00
pub type Quantity = Int where 1 <= it <= 1_000_000

// An order of at least `from` motors pays `each` for every one of them.
pub data Break { from: Quantity, each: UnitPrice }

// The first break is the minimum order, and each later one is larger and cheaper.
pub data PriceList { breaks: List<Break> } where breaks.size > 0 and is_ladder(breaks)

fn is_ladder(breaks: [Break]) -> Bool {
  claim result == every later in 0..breaks.size {
    every earlier in 0..later {
      breaks[earlier].from < breaks[later].from and breaks[earlier].each > breaks[later].each
    }
  }

  for at in 1..breaks.size {
    if breaks[at - 1].from >= breaks[at].from { return false }
    if breaks[at - 1].each <= breaks[at].each { return false }
  }

  true
}

pub data Quote { ordered: Quantity, each: UnitPrice, total: Yuan }

pub fn PriceList.minimum(self) -> Quantity { @breaks[0].from }

// Prices the smallest order that the maker accepts and that covers `wanted`.
pub fn PriceList.quote(self, wanted: Quantity) -> Quote {
  claim result.ordered == max(wanted, @breaks[0].from)
  claim result.total.units == result.each.units * result.ordered

  // The price is that of the largest break that the order reaches.
  claim any reached in @breaks {
    reached.from <= result.ordered
      and result.each == reached.each
      and every other in @breaks { other.from <= reached.from or other.from > result.ordered }
  }

  // Nobody pays more than a price that their order has earned.
  claim every step in @breaks {
    if step.from <= result.ordered { result.each <= step.each }
  }

  ordered: Quantity = max(wanted, @minimum())
  reached = @breaks.find_last_where(step => step.from <= ordered)
    else panic("every order reaches the minimum")
  each = @breaks[reached].each
  Quote { ordered, each, total: each * ordered }
}

// Just short of a break, it can cost less in all to order more than is needed.
pub fn PriceList.cheapest_quote(self, wanted: Quantity) -> Quote {
  claim result.ordered >= wanted and result == @quote(result.ordered)
  claim every more: Quantity {
    if more >= wanted { result.total <= @quote(more).total }
  }

  var best = @quote(wanted)
  for at, step in @breaks {
    invariant best.total <= @quote(wanted).total
    invariant every seen in @breaks[..at] {
      if seen.from > wanted { best.total.units <= seen.each.units * seen.from }
    }

    if step.from > wanted and @quote(step.from).total < best.total { best = @quote(step.from) }
  }

  best
}

// The motors that are bought only to reach the minimum order.
pub fn Quote.spare(self, toys: Quantity) -> Int { @ordered - toys }

// Shares the whole order among the toys, so that the spare motors count too. It rounds up to the
// fen, so that it never makes an order look cheaper than it is.
pub fn Quote.per_toy(self, toys: Quantity) -> Yuan {
  claim (result.units - 1) * toys < @total.units <= result.units * toys

  Yuan.units(@total.units.ceil_div(toys))
}
