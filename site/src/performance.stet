// How a toy runs with a motor, taking all of its tries together. It's the same in every orientation
// that works, so nothing here knows how the motor is mounted.
import ./demands {
  Demands, Try, has_several_tries, is_tried, is_worst_try, launch_in, stalls_somewhere,
}
import ./launch { Launch, axle_torque, launch_of, starting_torque }
import ./motor { Motor }
import ./rounding { Finish }
import ./run { estimate }
import ./toy { Floor, Toy }

// Each of these may take its distance from one try and its time from another.
pub data Spread { least: Finish, greatest: Finish }

// `launch` is the worst of the tries, and `blamed` is the try that the verdict names, if any.
pub type Performance {
  pub readonly launch: Launch,
  pub readonly blamed: Try?,
  pub readonly spread: Spread?,
}
  // Just a motor that moves has a distance and a time.
  claim (@spread is not none) == (@launch is :clean | :wheelspin)

pub fn Performance.verdict(self) -> Text {
  blamed = @blamed else return @launch.label
  "{@launch.label} on {blamed.floor.label}{if blamed.loss > 0 { ", weak spring" } else { "" }}"
}

pub fn performance_of(motor: Motor, toy: Toy, demands: Demands) -> Performance {
  // The verdict is the worst of the tries.
  claim any worst: Try {
    is_worst_try(worst, motor, toy, demands) and result.launch == launch_in(worst, motor, toy)
  }

  // It's a stall exactly when some try has too little torque to start the toy.
  claim (result.launch == :stalled) == any tried: Try {
    is_tried(tried, toy, demands)
      and axle_torque(motor, tried.loss) < starting_torque(motor, toy.on(tried.floor))
  }

  // A motor moves only if it does so in every try.
  claim result.launch.moves == every tried: Try {
    if is_tried(tried, toy, demands) { launch_in(tried, motor, toy).moves }
  }

  // The verdict names a try exactly when there's trouble and more than one try, and it names the
  // worst.
  claim (result.blamed is not none)
    == (result.launch is :wheelspin | :stuck | :stalled and has_several_tries(toy, demands))
  claim if result.blamed is some(blamed) { is_worst_try(blamed, motor, toy, demands) }

  // The least and greatest figures are those of the tries.
  claim if result.spread is some(spread) { spans_the_tries(spread, motor, toy, demands) }

  worst = demands.worst_try(motor, toy)
  launch = worst.launch(motor, toy)
  Performance {
    launch,
    blamed: if launch != :clean and demands.tries(toy).size > 1 { worst } else { none },
    spread: if launch.moves { spread_of(motor, toy, demands) } else { none },
  }
}

pub fn finish_of(motor: Motor, toy: Toy, tried: Try) -> Finish {
  Finish(estimate(motor, toy.on(tried.floor), tried.loss))
}

fn spread_of(motor: Motor, toy: Toy, demands: Demands) -> Spread {
  claim spans_the_tries(result, motor, toy, demands)

  finishes = demands.tries(toy).map(tried => finish_of(motor, toy, tried))
  shortest = finishes.min_by(end => end.meters) else no_tries()
  farthest = finishes.max_by(end => end.meters) else no_tries()
  briefest = finishes.min_by(end => end.seconds) else no_tries()
  longest = finishes.max_by(end => end.seconds) else no_tries()
  Spread {
    least: Finish { meters: shortest.meters, seconds: briefest.seconds },
    greatest: Finish { meters: farthest.meters, seconds: longest.seconds },
  }
}

fn no_tries() -> never { panic("the chosen floor always counts") }

// Every try is between the two, and each of their four figures is some try's.
spec fn spans_the_tries(spread: Spread, motor: Motor, toy: Toy, demands: Demands) -> Bool {
  (least, greatest) = (spread.least, spread.greatest)
  every tried: Try {
    if is_tried(tried, toy, demands) {
      least.meters <= finish_of(motor, toy, tried).meters <= greatest.meters
        and least.seconds <= finish_of(motor, toy, tried).seconds <= greatest.seconds
    }
  }
    and is_reached(least, motor, toy, demands)
    and is_reached(greatest, motor, toy, demands)
}

spec fn is_reached(finish: Finish, motor: Motor, toy: Toy, demands: Demands) -> Bool {
  any tried: Try {
    is_tried(tried, toy, demands) and finish_of(motor, toy, tried).meters == finish.meters
  }
    and any tried: Try {
      is_tried(tried, toy, demands) and finish_of(motor, toy, tried).seconds == finish.seconds
    }
}

pub proof fn a_stall_means_too_little_spare_torque(motor: Motor, toy: Toy, demands: Demands) {
  spec spare = demands.spare_torque(motor, toy)
  claim if performance_of(motor, toy, demands) returns performance {
    (performance.launch == :stalled) == (spare is none or demands.allowance > (spare else 0))
  }

  spec worst = demands.worst_try(motor, toy)
  prove every floor: Floor {
    if demands.counts(floor, toy) and launch_in(worst, motor, toy) != :stalled {
      is_tried(Try { floor, loss: demands.allowance }, toy, demands)
        and launch_in(Try { floor, loss: demands.allowance }, motor, toy) != :stalled
    }
  }

  prove if launch_in(worst, motor, toy) != :stalled {
    not stalls_somewhere(motor, toy, demands, demands.allowance)
  }

  prove stalls_somewhere(motor, toy, demands, 0) == (spare is none)
  prove stalls_somewhere(motor, toy, demands, demands.allowance)
    == (spare is none or demands.allowance > (spare else 0))
}

pub proof fn with_no_demands_there_is_just_the_toys_own_run(motor: Motor, toy: Toy) {
  claim if performance_of(motor, toy, Demands {}) returns performance {
    performance.blamed is none
      and performance.launch == launch_of(motor, toy)
      and if performance.spread is some(spread) {
        spread.least == finish_of(motor, toy, Try { floor: toy.floor, loss: 0 })
          and spread.greatest == spread.least
      }
  }
}
