// The toy that a motor has to go into, and the floor that it runs on.
import ./geometry { Block, Mm, Side }

pub type Grams = Decimal(1)
pub type Weight = Grams where 1.0 <= it <= 2000.0
pub type Diameter = Mm where 5.0 <= it <= 200.0

// These are plausible figures for rubber tires, and weren't measured. `grip` is the coefficient of
// friction, in percent. `sink` is how far ahead of the axle the floor pushes back on a rolling
// wheel, in micrometers, which is why a small wheel suffers most on a soft floor.
pub table Floor | label: Str    | grip: Int | sink: Int {
  tile          | "Glazed tile" | 35        | 350
  wood          | "Wood"        | 55        | 600
  mat           | "Foam mat"    | 90        | 1300
  carpet        | "Carpet"      | 75        | 2200
  rug           | "Shaggy rug"  | 65        | 3600
}

// A key underneath would hit the floor, so that side is never allowed.
pub type KeySide = Side where it != :bottom

pub fn possible_key_sides() -> List<KeySide> {
  claim every side: KeySide { result.count(other => other == side) == 1 }

  [:left, :right, :top, :front, :rear]
}

// The shell only decides how the toy is drawn.
pub type Shell = beetle | duckling | robot | truck

// `weight` leaves out the motor.
pub data Toy {
  cavity: Block,
  key_sides: List<KeySide>,
  weight: Weight,
  wheel: Diameter,
  floor: Floor,
  shell: Shell = :duckling,
}

pub fn Toy.on(self, floor: Floor) -> Toy { Toy { ..self, floor } }

// Allows or forbids one side. The sides stay in one order, so that equal toys compare equal.
pub fn Toy.with_key(self, side: KeySide, is_allowed: Bool) -> Toy {
  claim result.key_sides.has(side) == is_allowed
  claim every other: KeySide {
    if other != side { result.key_sides.has(other) == @key_sides.has(other) }
  }

  claim identical(result, Toy { ..self, key_sides: result.key_sides })

  allowed = possible_key_sides()
    .filter(other => if other == side { is_allowed } else { @key_sides.has(other) })
  Toy { ..self, key_sides: allowed }
}
