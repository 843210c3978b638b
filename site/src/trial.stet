// Tries a motor in a toy, which brings together how it mounts, how it runs and what it costs.
import ./choices { Choices }
import ./demands {
  Demands, Try, has_several_tries, is_tried, is_worst_try, launch_in, stalls_somewhere,
}
import ./geometry { Orientation, Side }
import ./launch { Launch, axle_torque, launch_of, starting_torque }
import ./motor { Motor }
import ./mounting {
  Fault, best_orientation, fault_of, is_key_behind_wheel, is_sound, wheel_covers_key,
}
import ./pricing { Quantity, Quote, Yuan }
import ./rounding { Finish }
import ./run { estimate }
import ./toy { Floor, Toy }

pub type Outcome = refused(Fault) | mounted(Launch)

pub fn Outcome.moves(self) -> Bool {
  claim result == (self is :mounted(:clean | :wheelspin))

  self is :mounted(launch) and launch.moves
}

pub fn Outcome.label(self) -> Text {
  match self {
    :refused(fault) => fault.label
    :mounted(launch) => launch.label
  }
}

const no_run = Finish { meters: 0, seconds: 0 }

pub fn finish_of(motor: Motor, toy: Toy, tried: Try) -> Finish {
  Finish(estimate(motor, toy.on(tried.floor), tried.loss))
}

// If the motor was refused, `orientation` is its nearest miss. Otherwise `outcome` is the worst of
// its tries, and `blamed` is the try that the verdict names, if any. `least` and `greatest` may
// each take their distance from one try and their time from another. `choice` is the orientation
// that the designer chose, whether or not it works in this toy.
pub data Trial {
  motor: Motor,
  orientation: Orientation,
  choice: Orientation?,
  outcome: Outcome,
  blamed: Try?,
  has_key_behind_wheel: Bool,
  least: Finish,
  greatest: Finish,
  quote: Quote,
  per_toy: Yuan,
}

pub fn Trial.key_side(self) -> Side { @orientation.side_of(@motor.casing.key_face) }

// A refused motor isn't mounted at all, even if its nearest miss is the way that she chose.
pub fn Trial.is_as_chosen(self) -> Bool { @outcome is :mounted(_) and @choice == @orientation }

pub fn Trial.verdict(self) -> Text {
  blamed = @blamed else return @outcome.label()
  "{@outcome.label()} on {blamed.floor.label}{if blamed.loss > 0 { ", weak spring" } else { "" }}"
}

pub fn try_motor(
  motor: Motor,
  toy: Toy,
  toys: Quantity,
  demands: Demands = Demands {},
  choices: Choices = Choices {},
) -> Trial {
  claim result.motor == motor and result.choice == choices.way_of(motor.name)
  claim if result.outcome is :mounted(_) {
    is_sound(motor.casing, result.orientation, toy)
  } else {
    every orientation: Orientation { not is_sound(motor.casing, orientation, toy) }
  }

  claim if result.outcome is :mounted(launch) {
    (launch == :stalled) == any tried: Try {
      is_tried(tried, toy, demands)
        and axle_torque(motor, tried.loss) < starting_torque(motor, toy.on(tried.floor))
    }
  }

  claim if result.outcome is :mounted(launch) {
    any worst: Try {
      is_worst_try(worst, motor, toy, demands) and launch == launch_in(worst, motor, toy)
    }
  }

  claim if result.outcome is :mounted(launch) {
    launch.moves == every tried: Try {
      if is_tried(tried, toy, demands) { launch_in(tried, motor, toy).moves }
    }
  }

  claim (result.blamed is not none)
    == (result.outcome is :mounted(:wheelspin | :stuck | :stalled)
      and has_several_tries(toy, demands))
  claim if result.blamed is some(blamed) { is_worst_try(blamed, motor, toy, demands) }
  claim if result.choice is some(way) and is_sound(motor.casing, way, toy) {
    result.orientation == way and result.is_as_chosen()
  } else {
    result.orientation == best_orientation(motor.casing, toy) and not result.is_as_chosen()
  }

  claim if result.outcome is :refused(fault) {
    fault_of(motor.casing, result.orientation, toy) == fault
  }

  claim result.has_key_behind_wheel
    == (result.outcome is :mounted(_) and wheel_covers_key(motor.casing, result.orientation, toy))

  claim if not result.outcome.moves() { result.least == no_run and result.greatest == no_run }
  claim if result.outcome.moves() {
    spans_the_tries(result.least, result.greatest, motor, toy, demands)
  }

  claim result.quote == motor.prices.quote(toys) and result.per_toy == result.quote.per_toy(toys)

  choice = choices.way_of(motor.name)
  orientation = match choice {
    some(way) if fault_of(motor.casing, way, toy) is none => way
    else => best_orientation(motor.casing, toy)
  }

  worst = demands.worst_try(motor, toy)
  outcome: Outcome = match fault_of(motor.casing, orientation, toy) {
    some(fault) => :refused(fault)
    none => :mounted(worst.launch(motor, toy))
  }

  has_trouble = outcome is :mounted(launch) and launch != :clean
  (least, greatest) = if outcome.moves() { extremes(motor, toy, demands) } else { (no_run, no_run) }
  quote = motor.prices.quote(toys)
  Trial {
    motor,
    orientation,
    choice,
    outcome,
    blamed: if has_trouble and demands.tries(toy).size > 1 { worst } else { none },
    has_key_behind_wheel: outcome is :mounted(_)
      and is_key_behind_wheel(motor.casing, orientation, toy),
    least,
    greatest,
    quote,
    per_toy: quote.per_toy(toys),
  }
}

fn extremes(motor: Motor, toy: Toy, demands: Demands) -> (Finish, Finish) {
  claim spans_the_tries(result.0, result.1, motor, toy, demands)

  finishes = demands.tries(toy).map(tried => finish_of(motor, toy, tried))
  shortest = finishes.min_by(end => end.meters) else no_tries()
  farthest = finishes.max_by(end => end.meters) else no_tries()
  briefest = finishes.min_by(end => end.seconds) else no_tries()
  longest = finishes.max_by(end => end.seconds) else no_tries()
  (
    Finish { meters: shortest.meters, seconds: briefest.seconds },
    Finish { meters: farthest.meters, seconds: longest.seconds },
  )
}

fn no_tries() -> never { panic("the chosen floor always counts") }

// Every try is between the two, and each of their four figures is some try's.
pub spec fn spans_the_tries(
  least: Finish,
  greatest: Finish,
  motor: Motor,
  toy: Toy,
  demands: Demands,
) -> Bool {
  every tried: Try {
    if is_tried(tried, toy, demands) {
      least.meters <= finish_of(motor, toy, tried).meters <= greatest.meters
        and least.seconds <= finish_of(motor, toy, tried).seconds <= greatest.seconds
    }
  }
    and is_reached(least, motor, toy, demands)
    and is_reached(greatest, motor, toy, demands)
}

spec fn is_reached(finish: Finish, motor: Motor, toy: Toy, demands: Demands) -> Bool {
  any tried: Try {
    is_tried(tried, toy, demands) and finish_of(motor, toy, tried).meters == finish.meters
  }
    and any tried: Try {
      is_tried(tried, toy, demands) and finish_of(motor, toy, tried).seconds == finish.seconds
    }
}

pub proof fn a_stall_means_too_little_spare_torque(
  motor: Motor,
  toy: Toy,
  toys: Quantity,
  demands: Demands,
  choices: Choices,
) {
  spec spare = demands.spare_torque(motor, toy)
  claim if try_motor(motor, toy, toys, demands, choices) returns trial
      and trial.outcome is :mounted(launch) {
    (launch == :stalled) == (spare is none or demands.allowance > (spare else 0))
  }

  spec worst = demands.worst_try(motor, toy)
  prove every floor: Floor {
    if demands.counts(floor, toy) and launch_in(worst, motor, toy) != :stalled {
      is_tried(Try { floor, loss: demands.allowance }, toy, demands)
        and launch_in(Try { floor, loss: demands.allowance }, motor, toy) != :stalled
    }
  }

  prove if launch_in(worst, motor, toy) != :stalled {
    not stalls_somewhere(motor, toy, demands, demands.allowance)
  }

  prove stalls_somewhere(motor, toy, demands, 0) == (spare is none)
  prove stalls_somewhere(motor, toy, demands, demands.allowance)
    == (spare is none or demands.allowance > (spare else 0))
}

pub proof fn the_demands_change_no_mounting_or_price(
  motor: Motor,
  toy: Toy,
  toys: Quantity,
  demands: Demands,
  choices: Choices,
) {
  claim if try_motor(motor, toy, toys, Demands {}, choices) returns plain
      and try_motor(motor, toy, toys, demands, choices) returns trial {
    trial.orientation == plain.orientation
      and trial.has_key_behind_wheel == plain.has_key_behind_wheel
      and trial.quote == plain.quote
      and trial.per_toy == plain.per_toy
      and if trial.outcome is :refused(_) or plain.outcome is :refused(_) {
        trial.outcome == plain.outcome
      }
  }
}

pub proof fn with_no_demands_there_is_just_the_toys_own_run(
  motor: Motor,
  toy: Toy,
  toys: Quantity,
  choices: Choices,
) {
  claim if try_motor(motor, toy, toys, Demands {}, choices) returns trial {
    trial.blamed is none
      and trial.least == trial.greatest
      and if trial.outcome is :mounted(launch) { launch == launch_of(motor, toy) }
      and if trial.outcome.moves() {
        trial.least == finish_of(motor, toy, Try { floor: toy.floor, loss: 0 })
      }
  }
}

pub proof fn a_choice_changes_nothing_about_another_motor(
  motor: Motor,
  toy: Toy,
  toys: Quantity,
  demands: Demands,
  choices: Choices,
  name: Text,
  way: Orientation?,
) {
  require name != motor.name

  claim if try_motor(motor, toy, toys, demands, choices) returns before
      and try_motor(motor, toy, toys, demands, choices.with_way(name, way)) returns after {
    after == before
  }
}

// Whatever was saved, "Your choice" is never said of a way that she didn't choose or can't build.
pub proof fn the_mark_never_misleads(
  motor: Motor,
  toy: Toy,
  toys: Quantity,
  demands: Demands,
  choices: Choices,
) {
  claim if try_motor(motor, toy, toys, demands, choices) returns trial and trial.is_as_chosen() {
    choices.ways.get(motor.name) == trial.orientation
      and is_sound(motor.casing, trial.orientation, toy)
      and toy.key_sides.any(side => side == trial.key_side())
  }
}
