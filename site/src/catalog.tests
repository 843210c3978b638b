import ./examples { Example }
import ./geometry { Mm }
import ./launch { Loss, launch_of }
import ./pricing { Quote, Yuan }
import ./rounding { Meters, Seconds }
import ./run { agrees_with_slow_model, estimate, slow_model }
import ./toy { Diameter, Floor, Grams, Toy }
import ./trial { try_motor }

const price_lists: Str = embed "golden/price_lists.csv"
const data_sheets: Str = embed "golden/data_sheets.csv"

// A toy with room for any motor.
fn roomy(weight: Weight, wheel: Diameter, floor: Floor) -> Toy {
  Toy {
    ..Example.truck.toy(),
    key_sides: [:left, :right, :top, :front, :rear],
    weight,
    wheel,
    floor,
  }
}

fn shown_run(model: Model, weight: Weight, wheel: Diameter, floor: Floor) -> (Meters, Seconds) {
  trial = try_motor(model.motor(), roomy(weight, wheel, floor), 1000)
  spread = trial.spread() else panic("it doesn't move")
  (spread.least.meters, spread.least.seconds)
}

test "there are sixty motors, each with its own name" {
  expect motors.size == 60
  expect Set.of(motors.map(motor => motor.name)).size == 60
}

fn listed_quote(ordered: Int, price: Str) -> Quote {
  each = Yuan.read(price) else panic("that isn't a price")
  Quote { ordered, each, total: each * ordered }
}

test "each motor is quoted by its maker's list, on both sides of the minimum and of each break" {
  lines = price_lists.lines()
  expect lines.size == motors.size + 1
  for at, motor in motors {
    cells = lines[at + 1].split(',').list()
    [name, _, first, _, second, _, third] = cells else panic("a list has three prices")
    [minimum, middle, last] =
      cells.filter_map(cell => cell.to_int()) else panic("and three quantities")
    prices = motor.prices
    expect motor.name == name
    expect prices.quote(1) == listed_quote(minimum, first)
    expect prices.quote(minimum + 1) == listed_quote(minimum + 1, first)
    expect prices.quote(middle - 1) == listed_quote(middle - 1, first)
    expect prices.quote(middle) == listed_quote(middle, second)
    expect prices.quote(last - 1) == listed_quote(last - 1, second)
    expect prices.quote(last) == listed_quote(last, third)
    expect prices.quote(1_000_000) == listed_quote(1_000_000, third)
  }
}

// This catches a stray digit that was copied into golden/ too.
test "a break is at most ten times the one before, and takes from 5% to 25% off" {
  for motor in motors {
    breaks = motor.prices.breaks
    for at in 1..breaks.size {
      (before, after) = (breaks[at - 1], breaks[at])
      expect after.from <= before.from * 10
      expect before.each * 75 <= after.each * 100 <= before.each * 95
    }
  }
}

test "each motor has the figures on its data sheet" {
  lines = data_sheets.lines()
  expect lines.size == motors.size + 1
  for at, motor in motors {
    (casing, block, works) = (motor.casing, motor.casing.block, motor.works)
    expect lines[at + 1]
      == "{motor.name},{block.length},{block.width},{block.height},"
        + "{casing.axle_from_rear},{casing.axle_from_bottom},{motor.weight},"
        + "{casing.key_face.name},{casing.spin.name},"
        + "{works.key_torque},{works.turns},{works.ratio},{works.free_rpm},{works.final_percent}"
  }
}

test "every run of an example toy is within 1% of the slow model" {
  toy = Example.all[each(0..Example.all.size)].toy()
  moving = motors.filter_map(motor => (motor, try try_motor(motor, toy, 1000).spread()))
  expect moving.size >= 8
  for (motor, spread) in moving {
    (meters, seconds) = slow_model(motor, toy)
    expect F64(spread.least.meters).is_near(meters, meters / 100.0 + 0.005)
    expect F64(spread.least.seconds).is_near(seconds, seconds / 100.0 + 0.05)
  }
}

// Each of these was once more than 1% out. The answers are the slow model's.
test shown_run {
  :magpie_22, 55.2, 27.0, :tile    => (16.79, 69.6)
  :sparrow_11, 13.7, 21.0, :carpet => (6.51, 78.8)
  :flea_21, 6.0, 8.6, :mat         => (2.83, 33.4)
  :flea_21, 1.7, 50.7, :rug        => (9.69, 27.4)
}

// Lists the motors that move a toy, but not as the slow model does.
fn strays(toy: Toy, loss: Loss) -> List<Text> {
  motors
    .filter(
      motor => launch_of(motor, toy, loss).moves and not agrees_with_slow_model(motor, toy, loss)
    )
    .map(motor => motor.name)
}

test "every motor agrees with the slow model, from the least toy to the greatest" {
  set_time_limit(120s)
  weight = Grams.units(each(10, 150, 600, 2500, 20_000))
  wheel = Mm.units(each(50, 180, 450, 2000))
  expect strays(roomy(weight, wheel, each(Floor.all)), each(0, 30)) == []
}

test "every motor agrees with the slow model in any toy" (toy: Toy, weakness: u8) {
  set_time_limit(120s)
  expect strays(toy, 0) == [] and strays(toy, 1 + weakness % 30) == []
}

// This is where the time is hardest to get right, and a toy that's picked at random is seldom near
// it.
test "every motor agrees with the slow model in a toy that barely uses up its spring" {
  set_time_limit(120s)
  (floor, loss) = (each(Floor.all), each(0, 17))

  // The smaller wheel is about the least that doesn't spin in place on this floor.
  wheel = Mm.units(max(floor.sink / 12, 60) * each(1, 3))
  weights = List.filled_by(19_991, at => Grams.units(10 + at))
  var tried = 0
  for motor in motors {
    edge = weights.partition_point(
      weight => estimate(motor, roomy(weight, wheel, floor), loss).end().unwound == 1.0
    )
    for weight in weights[max(edge - 2, 0)..min(edge + 2, weights.size)] {
      toy = roomy(weight, wheel, floor)
      if not launch_of(motor, toy, loss).moves { continue }
      expect agrees_with_slow_model(motor, toy, loss)
      tried += 1
    }
  }

  expect tried >= 100
}
