// Toys to start from.
import ./geometry { Block }
import ./toy { Toy }

pub table Example | label: Str {
  beetle          | "Beetle"
  duckling        | "Duckling"
  robot           | "Robot"
  truck           | "Truck"
}

pub fn Example.toy(self) -> Toy {
  match self {
    :beetle => Toy {
      shell: :beetle,
      cavity: Block { length: 28.0, width: 14.0, height: 15.0 },
      key_sides: [:left, :right, :top],
      weight: 12.0,
      wheel: 14.0,
      floor: :tile,
    }
    :duckling => Toy {
      shell: :duckling,
      cavity: Block { length: 36.0, width: 18.0, height: 25.0 },
      key_sides: [:right, :top, :rear],
      weight: 48.0,
      wheel: 28.0,
      floor: :wood,
    }
    :robot => Toy {
      shell: :robot,
      cavity: Block { length: 21.0, width: 19.0, height: 38.0 },
      key_sides: [:left, :rear],
      weight: 70.0,
      wheel: 22.0,
      floor: :wood,
    }
    :truck => Toy {
      shell: :truck,
      cavity: Block { length: 48.0, width: 26.0, height: 32.0 },
      key_sides: [:left, :right],
      weight: 95.0,
      wheel: 44.0,
      floor: :mat,
    }
  }
}
