// The ways in which a motor can go into a toy.
import ./geometry { Block, Mm, Orientation, Vector, cross, direction, orientations, rotated }
import ./motor { Casing }
import ./toy { Diameter, Toy }

// What rules an orientation out. They're checked in this order, so a later one is a nearer miss.
pub table Fault   | label: Str {
  axle_not_across | "Axle misses the wheels"
  backward        | "Drives backward"
  too_big         | "Too big"
  key_blocked     | "Key on the wrong side"
  scrapes         | "Scrapes the floor"
}

pub fn fault_of(casing: Casing, orientation: Orientation, toy: Toy) -> Fault? {
  claim (result is none) == is_sound(casing, orientation, toy)
  claim result == first_broken_rule(casing, orientation, toy)

  if orientation.left.axis != :across { return :axle_not_across }
  if (orientation.left == :left) != (casing.spin == :clockwise) { return :backward }

  room = orientation.turn(casing.block)
  cavity = toy.cavity
  if room.length > cavity.length or room.width > cavity.width or room.height > cavity.height {
    return :too_big
  }

  key_side = orientation.side_of(casing.key_face)
  if not toy.key_sides.any(side => side == key_side) { return :key_blocked }
  if casing.reach(orientation.face_at(:bottom)) * 2 >= toy.wheel { return :scrapes }
  none
}

// The first orientation that works, or else the one that comes nearest to working.
pub fn best_orientation(casing: Casing, toy: Toy) -> Orientation {
  claim every other: Orientation {
    if is_sound(casing, other, toy) { is_sound(casing, result, toy) }
  }

  claim if fault_of(casing, result, toy) is some(nearest) {
    every other: Orientation {
      fault_of(casing, other, toy) is some(fault) and Int(fault) <= Int(nearest)
    }
  }

  claim every other: Orientation {
    nearness(casing, other, toy) <= nearness(casing, result, toy)
  }

  tried = orientations()
  if tried.first_where(way => fault_of(casing, way, toy) is none) is some(sound) { return sound }
  tried.max_by(way => nearness(casing, way, toy)) else panic("there are 24 orientations")
}

// Of two misses with the same fault, the nearer takes the smaller change to the toy.
fn nearness(casing: Casing, way: Orientation, toy: Toy) -> (Int, Int) {
  fault = fault_of(casing, way, toy) else return (Fault.all.size, 0)
  (room, cavity) = (way.turn(casing.block), toy.cavity)
  needed: Mm = match fault {
    :too_big => max(room.length, cavity.length)
      + max(room.width, cavity.width)
      + max(room.height, cavity.height)
    :scrapes => casing.reach(way.face_at(:bottom))
    else => 0.0
  }

  (Int(fault), -needed.units)
}

// Whether a key on the left or the right has its center strictly inside the circle of the wheel.
pub fn is_key_behind_wheel(casing: Casing, orientation: Orientation, toy: Toy) -> Bool {
  claim if orientation.left.axis == :across { result == wheel_covers_key(casing, orientation, toy) }

  // The key's distances from the axle are doubled, so that they're whole tenths, like the diameter.
  along = (casing.reach(:front) - casing.reach(:rear)).units
  up = (casing.reach(:top) - casing.reach(:bottom)).units

  // Turning the motor about its axle doesn't change how far away the key is.
  spec middle = twice_to_middle(casing, orientation)
  prove if orientation.left.axis == :across {
    middle.x * middle.x + middle.z * middle.z == along * along + up * up
  }

  orientation.side_of(casing.key_face).axis == :across
    and along * along + up * up < toy.wheel.units * toy.wheel.units
}

// The rule for offering a motor, stated as geometry and apart from the checks above.
pub spec fn is_sound(casing: Casing, orientation: Orientation, toy: Toy) -> Bool {
  fits_cavity(casing, orientation, toy)
    and has_key_allowed(casing, orientation, toy)
    and drives_forward(casing, orientation)
    and clears_floor(casing, orientation, toy)
}

spec fn first_broken_rule(casing: Casing, orientation: Orientation, toy: Toy) -> Fault? {
  if rotated(orientation, direction(:left)).y == 0 { return :axle_not_across }
  if not drives_forward(casing, orientation) { return :backward }
  if not fits_cavity(casing, orientation, toy) { return :too_big }
  if not has_key_allowed(casing, orientation, toy) { return :key_blocked }
  if not clears_floor(casing, orientation, toy) { return :scrapes }
  none
}

// With one corner of the casing in a corner of the cavity, the far corner is inside it too.
spec fn fits_cavity(casing: Casing, orientation: Orientation, toy: Toy) -> Bool {
  block = casing.block
  diagonal = Vector { x: block.length.units, y: block.width.units, z: block.height.units }
  corner = rotated(orientation, diagonal)
  corner.x.abs() <= toy.cavity.length.units
    and corner.y.abs() <= toy.cavity.width.units
    and corner.z.abs() <= toy.cavity.height.units
}

spec fn has_key_allowed(casing: Casing, orientation: Orientation, toy: Toy) -> Bool {
  any side in toy.key_sides {
    direction(side) == rotated(orientation, direction(casing.key_face))
  }
}

// A toy goes forward when the bottom of its wheel sweeps toward the rear. By the right-hand rule, a
// clockwise spin is a vector that points away from whoever is looking at it.
spec fn drives_forward(casing: Casing, orientation: Orientation) -> Bool {
  spin = direction(if casing.spin == :clockwise { :left } else { :right })
  cross(rotated(orientation, spin), direction(:bottom)) == direction(:rear)
}

// Measured from the axle, two opposite corners of the casing are both above the floor.
spec fn clears_floor(casing: Casing, orientation: Orientation, toy: Toy) -> Bool {
  near = Vector { x: -casing.axle_from_rear.units, y: 0, z: -casing.axle_from_bottom.units }
  far = Vector {
    x: near.x + casing.block.length.units,
    y: 0,
    z: near.z + casing.block.height.units,
  }

  2 * min(rotated(orientation, near).z, rotated(orientation, far).z) > -toy.wheel.units
}

// The key points across the toy. Seen from the side, it's in the middle of the casing, and that's
// less than a radius from the axle.
pub spec fn wheel_covers_key(casing: Casing, orientation: Orientation, toy: Toy) -> Bool {
  middle = twice_to_middle(casing, orientation)
  rotated(orientation, direction(casing.key_face)).y != 0
    and middle.x * middle.x + middle.z * middle.z < toy.wheel.units * toy.wheel.units
}

// Twice the way from the middle of the axle to the middle of the casing, in tenths.
spec fn twice_to_middle(casing: Casing, orientation: Orientation) -> Vector {
  x = casing.block.length.units - 2 * casing.axle_from_rear.units
  z = casing.block.height.units - 2 * casing.axle_from_bottom.units
  rotated(orientation, Vector { x, y: 0, z })
}

// A designer who is told "Too big" would gain nothing by allowing another side or larger wheels.
pub proof fn too_big_means_too_big(casing: Casing, toy: Toy, other: Orientation) {
  require fault_of(casing, best_orientation(casing, toy), toy) == :too_big
  claim not (drives_forward(casing, other) and fits_cavity(casing, other, toy))
}

// If a motor is refused for scraping, no wheels will do that aren't as large as its sheet asks for.
pub proof fn no_smaller_wheels_would_do(
  casing: Casing,
  toy: Toy,
  wheel: Diameter,
  other: Orientation,
) {
  spec shown = best_orientation(casing, toy)
  spec changed = Toy { ..toy, wheel }

  require fault_of(casing, shown, toy) == :scrapes

  claim if is_sound(casing, other, changed) { is_sound(casing, shown, changed) }

  prove nearness(casing, other, toy) <= nearness(casing, shown, toy)
  if fault_of(casing, other, changed) is none {
    prove fault_of(casing, other, toy) == :scrapes
    prove fault_of(casing, shown, changed) is none
  }
}

// If it's too big, no way that drives forward would fit with fewer millimeters added to the cavity.
pub proof fn no_smaller_cavity_would_do(
  casing: Casing,
  toy: Toy,
  cavity: Block,
  other: Orientation,
) {
  spec shown = best_orientation(casing, toy)
  spec asked = shown.turn(casing.block)

  require fault_of(casing, shown, toy) == :too_big
    and cavity.length >= toy.cavity.length
    and cavity.width >= toy.cavity.width
    and cavity.height >= toy.cavity.height

  claim if drives_forward(casing, other) and fits_cavity(casing, other, Toy { ..toy, cavity }) {
    cavity.length.units + cavity.width.units + cavity.height.units
      >= max(asked.length.units, toy.cavity.length.units)
        + max(asked.width.units, toy.cavity.width.units)
        + max(asked.height.units, toy.cavity.height.units)
  }

  prove nearness(casing, other, toy) <= nearness(casing, shown, toy)
  prove if drives_forward(casing, other) { fault_of(casing, other, toy) == :too_big }
}
