// A trial is all that the page works out about one motor: how it mounts, how it runs over all of
// its tries, and what it costs.
import ./choices { Choices }
import ./demands { Demands }
import ./geometry { Orientation, Side }
import ./launch { Launch }
import ./motor { Casing, Motor }
import ./mounting {
  Fault, best_orientation, fault_of, is_key_behind_wheel, is_sound, wheel_covers_key,
}
import ./performance { Performance, Spread, performance_of }
import ./pricing { Quantity, Quote, Yuan }
import ./toy { Toy }

// `choice` is the orientation that the designer chose, whether or not it works in this toy. The
// motor never changes, and it's last because the page compares fields in order before it redraws.
pub data Trial { quote: Quote, per_toy: Yuan, outcome: Outcome, choice: Orientation?, motor: Motor }

pub type Outcome = refused(Refusal) | mounted(Mount)

pub data Refusal { fault: Fault, nearest_miss: Orientation }

pub data Mount { orientation: Orientation, has_key_behind_wheel: Bool, performance: Performance }

pub fn Mount.key_side(self, casing: Casing) -> Side { @orientation.side_of(casing.key_face) }

// This is none for a motor that's refused.
pub fn Trial.launch(self) -> Launch? {
  if @outcome is :mounted(mount) { mount.performance.launch } else { none }
}

// This is none for a motor that's refused or won't move.
pub fn Trial.spread(self) -> Spread? {
  if @outcome is :mounted(mount) { mount.performance.spread } else { none }
}

// The orientation that the motor's sheet opens on.
pub fn Trial.opening_way(self) -> Orientation {
  match @outcome {
    :refused(refusal) => refusal.nearest_miss
    :mounted(mount) => mount.orientation
  }
}

pub fn Trial.is_as_chosen(self) -> Bool {
  @outcome is :mounted(mount) and @choice == mount.orientation
}

pub fn Trial.verdict(self) -> Text {
  match @outcome {
    :refused(refusal) => refusal.fault.label
    :mounted(mount) => mount.performance.verdict()
  }
}

pub fn try_motor(
  motor: Motor,
  toy: Toy,
  toys: Quantity,
  demands: Demands = Demands {},
  choices: Choices = Choices {},
) -> Trial {
  // A trial has its own motor, and that motor's own choice.
  claim result.motor == motor and result.choice == choices.way_of(motor.name)

  // A motor is offered only in an orientation that works, and is refused only if none does.
  claim if result.outcome is :mounted(mount) {
    is_sound(motor.casing, mount.orientation, toy)
  } else {
    every orientation: Orientation { not is_sound(motor.casing, orientation, toy) }
  }

  // Her choice is used, and marked, exactly when it works. Otherwise it's as if she hadn't chosen.
  claim if result.choice is some(way) and is_sound(motor.casing, way, toy) {
    result.opening_way() == way and result.is_as_chosen()
  } else {
    result.opening_way() == best_orientation(motor.casing, toy) and not result.is_as_chosen()
  }

  // A refusal gives the fault of its nearest miss.
  claim if result.outcome is :refused(refusal) {
    fault_of(motor.casing, refusal.nearest_miss, toy) == refusal.fault
  }

  // A key is marked exactly when the wheel covers it, the way that the motor is mounted.
  claim if result.outcome is :mounted(mount) {
    mount.has_key_behind_wheel == wheel_covers_key(motor.casing, mount.orientation, toy)
  }

  // A motor that mounts has the verdict and the figures that performance.stet has claims for.
  claim if result.outcome is :mounted(mount) {
    mount.performance == performance_of(motor, toy, demands)
  }

  // Every motor is quoted for her number of toys, even one that's refused.
  claim result.quote == motor.prices.quote(toys) and result.per_toy == result.quote.per_toy(toys)

  choice = choices.way_of(motor.name)
  outcome = outcome_in(way_to_try(motor.casing, toy, choice), motor, toy, demands)
  quote = motor.prices.quote(toys)
  Trial { quote, per_toy: quote.per_toy(toys), outcome, choice, motor }
}

fn way_to_try(casing: Casing, toy: Toy, choice: Orientation?) -> Orientation {
  match choice {
    some(way) if fault_of(casing, way, toy) is none => way
    else => best_orientation(casing, toy)
  }
}

fn outcome_in(way: Orientation, motor: Motor, toy: Toy, demands: Demands) -> Outcome {
  match fault_of(motor.casing, way, toy) {
    some(fault) => :refused(Refusal { fault, nearest_miss: way })
    none => :mounted(Mount {
      orientation: way,
      has_key_behind_wheel: is_key_behind_wheel(motor.casing, way, toy),
      performance: performance_of(motor, toy, demands),
    })
  }
}

pub proof fn the_demands_change_no_mounting_or_price(
  motor: Motor,
  toy: Toy,
  toys: Quantity,
  demands: Demands,
  choices: Choices,
) {
  claim if try_motor(motor, toy, toys, Demands {}, choices) returns plain
      and try_motor(motor, toy, toys, demands, choices) returns trial {
    trial == Trial { ..plain, outcome: trial.outcome }
      and if trial.outcome is :mounted(mount) and plain.outcome is :mounted(usual) {
        mount == Mount { ..usual, performance: mount.performance }
      } else {
        trial.outcome == plain.outcome
      }
  }
}

pub proof fn a_choice_changes_nothing_about_another_motor(
  motor: Motor,
  toy: Toy,
  toys: Quantity,
  demands: Demands,
  choices: Choices,
  name: Text,
  way: Orientation?,
) {
  require name != motor.name

  claim if try_motor(motor, toy, toys, demands, choices) returns before
      and try_motor(motor, toy, toys, demands, choices.with_way(name, way)) returns after {
    after == before
  }
}

// Whatever was saved, "Your choice" is never said of a way that she didn't choose or can't build.
pub proof fn the_mark_never_misleads(
  motor: Motor,
  toy: Toy,
  toys: Quantity,
  demands: Demands,
  choices: Choices,
) {
  claim if try_motor(motor, toy, toys, demands, choices) returns trial and trial.is_as_chosen() {
    trial.outcome is :mounted(mount)
      and choices.ways.get(motor.name) == mount.orientation
      and is_sound(motor.casing, mount.orientation, toy)
      and toy.key_sides.any(side => side == mount.key_side(motor.casing))
  }
}
