import ./samples { cart, plain_motor, with_torque }

test "a filter keeps a motor that's exactly at its limit" {
  trial = try_motor(plain_motor, cart, 1000)
  spread = trial.spread() else panic("it doesn't move")
  (measure, amount) = each(
    (Measure.distance, 636),
    (Measure.time, spread.least.seconds.units),
    (:effort, 50),
    (:price, 200),
  )
  (band, shelf) = each(
    (Band { low: amount, high: amount }, Shelf.offered),
    (Band { low: amount + 1 }, Shelf.filtered),
    (Band { high: amount - 1 }, Shelf.filtered),
  )
  var wishes = Wishes {}
  wishes.band(measure) = band
  expect wishes.shelf_of(trial) == shelf
}

test "the price filter counts the motors that a minimum order adds" {
  wishes = Wishes { price: Band { high: 300 } }
  expect wishes.shelf_of(try_motor(plain_motor, cart, 334)) == :offered
  expect wishes.shelf_of(try_motor(plain_motor, cart, 333)) == :filtered
}

test "a motor that stalls or won't mount isn't offered, even with no filters" {
  stalled = try_motor(with_torque(21), cart, 1000)
  keyless = try_motor(plain_motor, Toy { ..cart, key_sides: [] }, 1000)
  expect Wishes {}.shelf_of(stalled) == :still and stalled.spread() is none
  expect Wishes {}.shelf_of(keyless) == :refused and keyless.spread() is none
}

test "a filter has to hold the least and the greatest of a motor's tries" {
  trial = try_motor(plain_motor, cart, 1000, Demands { ticks: [:mat], allowance: 10 })
  measure = each(Measure.distance, Measure.time)
  spread = trial.spread() else panic("it doesn't move")
  (low, high) = (measure.amount(trial, spread.least), measure.amount(trial, spread.greatest))
  (band, shelf) = each(
    (Band { low, high }, Shelf.offered),
    (Band { low: low + 1, high }, Shelf.filtered),
    (Band { low, high: high - 1 }, Shelf.filtered),
  )
  var wishes = Wishes {}
  wishes.band(measure) = band
  expect low < high and wishes.shelf_of(trial) == shelf
}
