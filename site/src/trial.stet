// Tries a motor in a toy, which brings together how it mounts, how it runs and what it costs.
import ./geometry { Orientation, Side }
import ./launch { Launch, axle_torque, launch_of, starting_torque }
import ./motor { Motor }
import ./mounting {
  Fault, best_orientation, fault_of, is_key_behind_wheel, is_sound, wheel_covers_key,
}
import ./pricing { Quantity, Quote, Yuan }
import ./run { Sample, estimate }
import ./toy { Toy }

pub type Meters = Decimal(2)
pub type Seconds = Decimal(1)

pub type Outcome = refused(Fault) | mounted(Launch)

pub fn Outcome.moves(self) -> Bool {
  claim result == (self is :mounted(:clean | :wheelspin))

  self is :mounted(launch) and launch.moves
}

pub fn Outcome.label(self) -> Text {
  match self {
    :refused(fault) => fault.label
    :mounted(launch) => launch.label
  }
}

// If the motor was refused, `orientation` is its nearest miss. The run is rounded here, so that the
// filters judge the same figures that the designer sees.
pub data Trial {
  motor: Motor,
  orientation: Orientation,
  outcome: Outcome,
  has_key_behind_wheel: Bool,
  meters: Meters,
  seconds: Seconds,
  quote: Quote,
  per_toy: Yuan,
}

pub fn Trial.key_side(self) -> Side { @orientation.side_of(@motor.casing.key_face) }

pub fn try_motor(motor: Motor, toy: Toy, toys: Quantity) -> Trial {
  claim result.motor == motor
  claim if result.outcome is :mounted(_) {
    is_sound(motor.casing, result.orientation, toy)
  } else {
    every orientation: Orientation { not is_sound(motor.casing, orientation, toy) }
  }

  claim if result.outcome is :mounted(launch) {
    (launch == :stalled) == (axle_torque(motor) < starting_torque(motor, toy))
  }

  claim if result.outcome is :mounted(launch) { launch == launch_of(motor, toy) }
  claim if result.outcome is :refused(fault) {
    result.orientation == best_orientation(motor.casing, toy)
      and fault_of(motor.casing, result.orientation, toy) == fault
  }

  claim result.has_key_behind_wheel
    == (result.outcome is :mounted(_) and wheel_covers_key(motor.casing, result.orientation, toy))

  claim if not result.outcome.moves() { result.meters == 0 and result.seconds == 0 }
  claim result.quote == motor.prices.quote(toys) and result.per_toy == result.quote.per_toy(toys)

  orientation = best_orientation(motor.casing, toy)
  outcome: Outcome = match fault_of(motor.casing, orientation, toy) {
    some(fault) => :refused(fault)
    none => :mounted(launch_of(motor, toy))
  }

  end: Sample? = if outcome.moves() { estimate(motor, toy).end() } else { none }
  quote = motor.prices.quote(toys)
  Trial {
    motor,
    orientation,
    outcome,
    has_key_behind_wheel: outcome is :mounted(_)
      and is_key_behind_wheel(motor.casing, orientation, toy),
    meters: end.map(stop => to_meters(stop.meters)) else 0,
    seconds: end.map(stop => to_seconds(stop.seconds)) else 0,
    quote,
    per_toy: quote.per_toy(toys),
  }
}

pub fn to_meters(meters: F64) -> Meters {
  Meters.from_float(meters, :half_up) else panic("every run ends")
}

pub fn to_seconds(seconds: F64) -> Seconds {
  Seconds.from_float(seconds, :half_up) else panic("every run ends")
}
