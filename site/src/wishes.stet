// The designer's filters, and the shelf that they put each motor on.
import ./demands { Demands }
import ./launch { axle_torque, starting_torque }
import ./motor { Motor }
import ./mounting { is_sound }
import ./pricing { Quantity }
import ./toy { Toy }
import ./trial { Finish, Trial, try_motor }

pub type Measure = distance | time | effort | price

pub fn Measure.least(self, trial: Trial) -> Int { @amount(trial, trial.least) }

pub fn Measure.greatest(self, trial: Trial) -> Int { @amount(trial, trial.greatest) }

// In centimeters, tenths of a second, mN·m or fen.
fn Measure.amount(self, trial: Trial, finish: Finish) -> Int {
  match self {
    :distance => finish.meters.units
    :time => finish.seconds.units
    :effort => trial.motor.works.key_torque
    :price => trial.per_toy.units
  }
}

// A band includes both its ends.
pub data Band { low: Int = 0, high: Int? = none }

pub fn Band.has(self, amount: Int) -> Bool { @low <= amount and amount <= (@high else amount) }

pub data Wishes {
  distance: Band = Band {},
  time: Band = Band {},
  effort: Band = Band {},
  price: Band = Band {},
}

pub fn Wishes.band(self, measure: Measure) -> edit Band {
  match measure {
    :distance => @distance
    :time => @time
    :effort => @effort
    :price => @price
  }
}

pub table Shelf | label: Str {
  offered       | "Matches"
  filtered      | "Filtered out"
  still         | "Won't move"
  refused       | "Won't mount"
}

pub fn Wishes.shelf_of(self, trial: Trial) -> Shelf {
  claim (result == :offered)
    == (trial.outcome is :mounted(:clean | :wheelspin)
      and ends_within(trial.least, self)
      and ends_within(trial.greatest, self)
      and is_within(trial.motor.works.key_torque, @effort)
      and is_within(trial.per_toy.units, @price))
  claim (result == :still) == (trial.outcome is :mounted(:stalled | :stuck))
  claim (result == :refused) == (trial.outcome is :refused(_))

  if trial.outcome is :refused(_) { return :refused }
  if not trial.outcome.moves() { return :still }
  passes = Measure.all.all(
    measure => @band(measure).has(measure.least(trial))
      and @band(measure).has(measure.greatest(trial))
  )
  if passes { :offered } else { :filtered }
}

spec fn ends_within(finish: Finish, wishes: Wishes) -> Bool {
  is_within(finish.meters.units, wishes.distance) and is_within(finish.seconds.units, wishes.time)
}

spec fn is_within(amount: Int, band: Band) -> Bool {
  not (amount < band.low or (band.high is some(high) and amount > high))
}

pub proof fn a_match_is_safe_to_order(
  motor: Motor,
  toy: Toy,
  toys: Quantity,
  demands: Demands,
  wishes: Wishes,
) {
  spec trial = try_motor(motor, toy, toys, demands)

  require wishes.shelf_of(trial) == :offered

  claim is_sound(motor.casing, trial.orientation, toy)
  claim axle_torque(motor) >= starting_torque(motor, toy)
  claim trial.quote.ordered >= toys and trial.quote.ordered >= motor.prices.breaks[0].from

  // A minimum order can't take the bill past the budget.
  claim if wishes.price.high is some(fen) { trial.quote.total.units <= fen * toys }
}
