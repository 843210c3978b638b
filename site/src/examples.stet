// Toys to start from, each with finalists that suit it.
import ./choices { Choices }
import ./design { Design }
import ./geometry { Block }
import ./lineup { Lineup }
import ./toy { Toy }

pub table Example | label: Str {
  beetle          | "Beetle"
  duckling        | "Duckling"
  robot           | "Robot"
  truck           | "Truck"
}

pub fn Example.design(self) -> Design {
  Design { toy: @toy(), lineup: @lineup(), choices: Choices {} }
}

pub fn Example.toy(self) -> Toy {
  match self {
    :beetle => Toy {
      shell: :beetle,
      cavity: Block { length: 28.0, width: 14.0, height: 15.0 },
      key_sides: [:left, :right, :top],
      weight: 28.0,
      wheel: 22.0,
      floor: :tile,
    }
    :duckling => Toy {
      shell: :duckling,
      cavity: Block { length: 36.0, width: 18.0, height: 25.0 },
      key_sides: [:right, :top, :rear],
      weight: 48.0,
      wheel: 28.0,
      floor: :wood,
    }
    :robot => Toy {
      shell: :robot,
      cavity: Block { length: 21.0, width: 19.0, height: 38.0 },
      key_sides: [:left, :rear],
      weight: 70.0,
      wheel: 22.0,
      floor: :wood,
    }
    :truck => Toy {
      shell: :truck,
      cavity: Block { length: 48.0, width: 26.0, height: 32.0 },
      key_sides: [:left, :right],
      weight: 95.0,
      wheel: 44.0,
      floor: :mat,
    }
  }
}

// One lane is left free for the designer's own first pick.
pub fn Example.lineup(self) -> Lineup {
  match self {
    :beetle => Lineup { lanes: ["Flea 13", "Sparrow 22", "Minnow 9", none] }
    :duckling => Lineup { lanes: ["Gecko 11", "Carp 15", "Firefly 6", none] }
    :robot => Lineup { lanes: ["Gecko 11", "Carp 11", "Magpie 14", none] }
    :truck => Lineup { lanes: ["Hare 13", "Ox 7", "Carp 6", none] }
  }
}
