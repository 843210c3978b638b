// The orientations that the designer has chosen, by the motor's name. Nothing here knows the toy,
// so a choice outlasts any change to it, even one that rules the choice out for a while.
import ./geometry { Orientation }

pub data Choices { ways: Map<Text, Orientation> = Map() }

pub fn Choices.way_of(self, name: Str) -> Orientation? { @ways.get(name) }

// Replaces a motor's choice, or gives it up if `way` is none.
pub fn Choices.with_way(self, name: Str, way: Orientation?) -> Choices {
  claim result.way_of(name) == way
  claim every other: Text {
    if other != name { result.way_of(other) == @way_of(other) }
  }

  var ways = copy @ways
  match way {
    some(chosen) => ways[name] = chosen
    none => ways.swap_remove(name)
  }

  Choices { ways }
}

test "a motor has one choice at most, and giving it up leaves no trace" {
  (up, down) = (Orientation { left: :left, top: :rear }, Orientation { left: :left, top: :front })
  choices = Choices {}.with_way("a", down).with_way("b", down).with_way("a", up)
  expect choices.way_of("a") == up and choices.way_of("b") == down and choices.way_of("c") is none
  expect choices.with_way("a", none).with_way("b", none) == Choices {}
}
