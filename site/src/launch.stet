// What happens at the moment when a fully wound toy is let go. This is all in whole numbers, so the
// torques that the page shows are the very ones that decide it.
import ./motor { Motor }
import ./toy { Toy }

pub const efficiency_percent = 60  // The gears lose the rest of the spring's torque.
pub const breakaway_percent = 130  // Starting takes more torque than rolling on does.
pub const driven_percent = 60      // This much of the weight rests on the driven wheels.
const bearing_percent = 2          // The axles drag with this much of the weight.

// In mN·m, so that its units are µN·m.
pub type Torque = Decimal(3)

// The same before it's rounded for the page. Its units are µN·µm.
pub type FineTorque = Decimal(9)

// The percent of its torque that a spring lacks, all the way through its wind. A full spring's
// is 0.
pub type Loss = Int where 0 <= it <= 100

// From the best to the worst.
pub table Launch | label: Str       | moves: Bool {
  clean          | "Clean start"    | true
  wheelspin      | "Wheelspin"      | true
  stuck          | "Spins in place" | false
  stalled        | "Stalled"        | false
}

pub fn launch_of(motor: Motor, toy: Toy, loss: Loss = 0) -> Launch {
  spec is_strong_enough = axle_torque(motor, loss) >= starting_torque(motor, toy)
  claim (result == :stalled) == not is_strong_enough
  claim result.moves
    == (is_strong_enough and grip_torque(motor, toy) >= starting_torque(motor, toy))
  claim if result.moves {
    (result == :wheelspin) == (axle_torque(motor, loss) > grip_torque(motor, toy))
  }

  needed = starting_torque(motor, toy)
  if axle_torque(motor, loss) < needed { return :stalled }
  if grip_torque(motor, toy) < needed { return :stuck }
  if axle_torque(motor, loss) > grip_torque(motor, toy) { :wheelspin } else { :clean }
}

// What the motor gives at full wind. Supplies round down and needs round up, so that rounding never
// starts a toy.
pub fn axle_torque(motor: Motor, loss: Loss = 0) -> Torque {
  claim is_rounded_down(result.units, motor.works.key_torque * 6 * (100 - loss), motor.works.ratio)

  Torque.units(fine_axle_torque(motor, loss).units / 1_000_000)
}

// What it takes to keep the toy rolling.
pub fn rolling_torque(motor: Motor, toy: Toy) -> Torque {
  // 2% of the radius in micrometers is the diameter in tenths of a millimeter.
  claim is_rounded_up(
    result.units,
    weight_of(motor, toy) * (toy.floor.sink + toy.wheel.units),
    1_000_000,
  )

  Torque.units(fine_rolling_torque(motor, toy).units.ceil_div(1_000_000))
}

pub fn starting_torque(motor: Motor, toy: Toy) -> Torque {
  claim is_rounded_up(result.units, rolling_torque(motor, toy).units * 13, 10)

  Torque.units((rolling_torque(motor, toy).units * breakaway_percent).ceil_div(100))
}

// The most that the tires can pass to the floor without slipping.
pub fn grip_torque(motor: Motor, toy: Toy) -> Torque {
  // 60% of the weight, times the grip ÷ 100, times a radius of the diameter's tenths ÷ 20,000 m.
  claim is_rounded_down(
    result.units,
    weight_of(motor, toy) * toy.floor.grip * toy.wheel.units * 3,
    10_000_000,
  )

  Torque.units(fine_grip_torque(motor, toy).units / 1_000_000)
}

pub fn fine_axle_torque(motor: Motor, loss: Loss) -> FineTorque {
  at_key = motor.works.key_torque * (100 - loss) * 10_000_000
  FineTorque.units(at_key * efficiency_percent / (100 * motor.works.ratio))
}

pub fn fine_rolling_torque(motor: Motor, toy: Toy) -> FineTorque {
  lever = toy.floor.sink + radius_in_micrometers(toy) * bearing_percent / 100
  FineTorque.units(load_in_micronewtons(motor, toy) * lever)
}

pub fn fine_grip_torque(motor: Motor, toy: Toy) -> FineTorque {
  whole_weight = load_in_micronewtons(motor, toy) * radius_in_micrometers(toy)
  FineTorque.units(whole_weight * driven_percent * toy.floor.grip / (100 * 100))
}

// A tenth of a gram weighs 981 µN.
fn load_in_micronewtons(motor: Motor, toy: Toy) -> Int {
  (toy.weight.units + motor.weight.units) * 981
}

fn radius_in_micrometers(toy: Toy) -> Int { toy.wheel.units * 50 }

// The claims have their own figures, so that they don't follow a slip in the constants above.
spec fn weight_of(motor: Motor, toy: Toy) -> Int { 981 * (motor.weight.units + toy.weight.units) }

spec fn is_rounded_down(whole: Int, numerator: Int, denominator: Int) -> Bool {
  whole * denominator <= numerator < (whole + 1) * denominator
}

spec fn is_rounded_up(whole: Int, numerator: Int, denominator: Int) -> Bool {
  (whole - 1) * denominator < numerator <= whole * denominator
}

// The sheet tells the designer to try a harder floor, and the form lists them from hard to soft.
pub proof fn a_softer_floor_never_cures_a_stall(motor: Motor, toy: Toy, softer: Toy, loss: Loss) {
  require Int(softer.floor) >= Int(toy.floor)
    and softer.wheel == toy.wheel
    and softer.weight == toy.weight
  claim if launch_of(motor, toy, loss) == :stalled { launch_of(motor, softer, loss) == :stalled }
}

pub proof fn more_weight_never_cures_a_stall(motor: Motor, toy: Toy, heavier: Toy, loss: Loss) {
  require heavier.weight >= toy.weight and heavier.wheel == toy.wheel and heavier.floor == toy.floor
  claim if launch_of(motor, toy, loss) == :stalled { launch_of(motor, heavier, loss) == :stalled }

  prove rolling_torque(motor, heavier) >= rolling_torque(motor, toy)
}

pub proof fn a_weaker_spring_never_gets_a_toy_moving(
  motor: Motor,
  toy: Toy,
  loss: Loss,
  more: Loss,
) {
  require more >= loss
  claim if launch_of(motor, toy, loss) == :stalled { launch_of(motor, toy, more) == :stalled }
  claim if launch_of(motor, toy, more).moves { launch_of(motor, toy, loss).moves }
}

// A spring that couldn't lift the toy out of its dent in the floor, even through perfect gears and
// bearings, is always called stalled. Both sides are in µN·µm.
pub proof fn a_hopeless_spring_is_stalled(motor: Motor, toy: Toy) {
  spec dent = (toy.weight.units + motor.weight.units) * 981 * toy.floor.sink
  claim if motor.works.key_torque * 1_000_000_000 <= dent * motor.works.ratio {
    launch_of(motor, toy) == :stalled
  }

  prove rolling_torque(motor, toy).units * 1_000_000 >= dent
}
