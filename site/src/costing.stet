// The part of a motor's sheet that shows its price list and the designer's order.
import ./pricing { PriceList, Quantity }
import ./words { money, order }

pub view Costing(prices: PriceList, toys: Quantity) {
  quote = prices.quote(toys)
  spare = quote.spare(toys)
  cheapest = prices.cheapest_quote(toys)

  <section class="stack">
    <h3>"What it costs"</h3>
    <ol class="breaks">
      for at, step in prices.breaks key at {
        <li aria-current={step.each == quote.each}>
          <small>
            {step.from.with_commas()}
            if prices.breaks.get(at + 1) is some(next) {
              " to {(next.from - 1).with_commas()}"
            } else {
              " or more"
            }
          </small>
          <b>{money(step.each)}</b>
        </li>
      }
    </ol>
    <p class="order">
      "Your order is {order(quote)} = " <b>{money(quote.total)}</b> "."
      if spare > 0 {
        " That's the minimum, which leaves {spare.with_commas()} spare and comes to {money(quote.per_toy(toys))} per toy."
      }
    </p>
    if cheapest.total < quote.total {
      <p class="alert success">
        "Ordering {order(cheapest)} would cost {money(quote.total - cheapest.total)} less in all."
      </p>
    }
  </section>
}
