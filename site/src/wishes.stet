// The designer's filters, and the shelf that they put each motor on.
import ./choices { Choices }
import ./demands { Allowance, Demands, Try, is_tried, launch_in }
import ./launch { a_weaker_spring_never_gets_a_toy_moving, axle_torque, starting_torque }
import ./motor { Motor }
import ./mounting { is_sound }
import ./performance { finish_of }
import ./pricing { Quantity }
import ./rounding { Finish }
import ./toy { Floor, Toy }
import ./trial { Mount, Trial, try_motor }

pub table Measure | label: Str {
  distance        | "Distance"
  time            | "Running time"
  effort          | "Winding effort"
  price           | "Price per toy"
}

// In centimeters, tenths of a second, mN·m or fen.
pub fn Measure.amount(self, trial: Trial, finish: Finish) -> Int {
  match self {
    :distance => finish.meters.units
    :time => finish.seconds.units
    :effort => trial.motor.works.key_torque
    :price => trial.per_toy.units
  }
}

// A band includes both its ends.
pub data Band { low: Int = 0, high: Int? = none }

pub fn Band.has(self, amount: Int) -> Bool { @low <= amount and amount <= (@high else amount) }

pub data Wishes {
  distance: Band = Band {},
  time: Band = Band {},
  effort: Band = Band {},
  price: Band = Band {},
}

pub fn Wishes.band(self, measure: Measure) -> edit Band {
  match measure {
    :distance => @distance
    :time => @time
    :effort => @effort
    :price => @price
  }
}

pub table Shelf | label: Str {
  offered       | "Matches"
  filtered      | "Filtered out"
  still         | "Won't move"
  refused       | "Won't mount"
}

pub fn Wishes.shelf_of(self, trial: Trial) -> Shelf {
  claim (result == :offered)
    == (trial.outcome is :mounted(mount)
      and mount.performance.launch is :clean | :wheelspin
      and mount.performance.spread is some(runs)
      and ends_within(runs.least, self)
      and ends_within(runs.greatest, self)
      and is_within(trial.motor.works.key_torque, @effort)
      and is_within(trial.per_toy.units, @price))
  claim (result == :still)
    == (trial.outcome is :mounted(mount) and mount.performance.launch is :stalled | :stuck)
  claim (result == :refused) == (trial.outcome is :refused(_))

  if trial.outcome is :refused(_) { return :refused }
  spread = trial.spread() else return :still
  passes = Measure.all.all(
    measure => @band(measure).has(measure.amount(trial, spread.least))
      and @band(measure).has(measure.amount(trial, spread.greatest))
  )
  if passes { :offered } else { :filtered }
}

spec fn ends_within(finish: Finish, wishes: Wishes) -> Bool {
  is_within(finish.meters.units, wishes.distance) and is_within(finish.seconds.units, wishes.time)
}

spec fn is_within(amount: Int, band: Band) -> Bool {
  not (amount < band.low or (band.high is some(high) and amount > high))
}

pub proof fn a_match_is_safe_to_order(
  motor: Motor,
  toy: Toy,
  toys: Quantity,
  demands: Demands,
  choices: Choices,
  wishes: Wishes,
) {
  spec trial = try_motor(motor, toy, toys, demands, choices)

  require wishes.shelf_of(trial) == :offered

  claim trial.outcome is :mounted(mount) and is_sound(motor.casing, mount.orientation, toy)
  claim axle_torque(motor) >= starting_torque(motor, toy)
  claim trial.quote.ordered >= toys and trial.quote.ordered >= motor.prices.breaks[0].from

  // A minimum order can't take the bill past the budget.
  claim if wishes.price.high is some(fen) { trial.quote.total.units <= fen * toys }

  prove is_tried(Try { floor: toy.floor, loss: 0 }, toy, demands)
}

pub proof fn a_match_works_in_every_try(
  motor: Motor,
  toy: Toy,
  toys: Quantity,
  demands: Demands,
  choices: Choices,
  wishes: Wishes,
) {
  claim if try_motor(motor, toy, toys, demands, choices) returns trial {
    (wishes.shelf_of(trial) == :offered)
      == (trial.outcome is :mounted(_)
        and is_within(motor.works.key_torque, wishes.effort)
        and is_within(trial.per_toy.units, wishes.price)
        and every tried: Try {
          if is_tried(tried, toy, demands) {
            launch_in(tried, motor, toy).moves and ends_within(finish_of(motor, toy, tried), wishes)
          }
        })
  }
}

pub proof fn ticking_a_floor_never_adds_a_match(
  motor: Motor,
  toy: Toy,
  toys: Quantity,
  demands: Demands,
  choices: Choices,
  wishes: Wishes,
  floor: Floor,
) {
  spec ticked = demands.with_tick(floor, true)
  claim if try_motor(motor, toy, toys, demands, choices) returns before
      and try_motor(motor, toy, toys, ticked, choices) returns after {
    if wishes.shelf_of(after) == :offered { wishes.shelf_of(before) == :offered }
  }

  prove every tried: Try {
    if is_tried(tried, toy, demands) { is_tried(tried, toy, ticked) }
  }

  // A match passes every try, and the tries before the tick are among those after it.
  a_match_works_in_every_try(motor, toy, toys, ticked, choices, wishes)
  a_match_works_in_every_try(motor, toy, toys, demands, choices, wishes)
}

pub proof fn a_larger_allowance_never_gets_a_motor_moving(
  motor: Motor,
  toy: Toy,
  toys: Quantity,
  demands: Demands,
  choices: Choices,
  wishes: Wishes,
  allowance: Allowance,
) {
  spec raised = Demands { ..demands, allowance }

  require allowance >= demands.allowance

  claim if try_motor(motor, toy, toys, demands, choices) returns before
      and try_motor(motor, toy, toys, raised, choices) returns after {
    if wishes.shelf_of(before) == :still { wishes.shelf_of(after) == :still }
  }

  spec worst = demands.worst_try(motor, toy)
  spec weakest = Try { ..worst, loss: allowance }

  // The floor where it failed is still tried, and with a spring that's no stronger.
  a_weaker_spring_never_gets_a_toy_moving(motor, toy.on(worst.floor), worst.loss, allowance)
  prove is_tried(weakest, toy, raised)
  prove if launch_in(weakest, motor, toy).moves { launch_in(worst, motor, toy).moves }
}

pub proof fn a_choice_changes_only_the_orientation(
  motor: Motor,
  toy: Toy,
  toys: Quantity,
  demands: Demands,
  choices: Choices,
  wishes: Wishes,
) {
  claim if try_motor(motor, toy, toys, demands, Choices {}) returns plain
      and try_motor(motor, toy, toys, demands, choices) returns trial {
    trial == Trial { ..plain, choice: trial.choice, outcome: trial.outcome }
      and wishes.shelf_of(trial) == wishes.shelf_of(plain)
      and if trial.outcome is :mounted(mount) and plain.outcome is :mounted(usual) {
        mount == Mount { ..usual, orientation: mount.orientation }
      } else {
        trial.outcome == plain.outcome
      }
  }
}
