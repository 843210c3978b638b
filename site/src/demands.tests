import ./samples { cart, with_torque }

test "each floor that counts is tried once with each spring, however the ticks were saved" {
  demands = Demands { ticks: [:rug, :wood, :tile, :rug], allowance: 5 }
  expect demands.tries(cart).map(tried => "{tried.floor.name} {tried.loss}").join(", ")
    == "tile 0, wood 0, rug 0, tile 5, wood 5, rug 5"
  expect Demands { ticks: [:wood] }.tries(cart) == [Try { floor: :wood, loss: 0 }]
}

fn worst(key_torque: Int, ticks: List<Floor>, allowance: Allowance) -> Text {
  motor = with_torque(key_torque)
  named = Demands { ticks, allowance }.worst_try(motor, cart)
  "{named.launch(motor, cart).name} {named.floor.name} {named.loss}"
}

// From tile to rug, the cart needs 0.957, 1.276, 2.169, 3.317 and 5.102 mN·m to start, and its
// tires hold 4.120, 6.474, 10.594, 8.829 and 7.651. The motor gives 0.06 of its key's torque.
test worst {
  50, [:mat], 10                => "clean wood 0"
  50, [:rug, :carpet], 0        => "stalled carpet 0"
  60, [:carpet], 10             => "stalled carpet 10"
  60, [:carpet, :rug], 10       => "stalled rug 0"
  23, [:tile], 30               => "stalled wood 30"
  22, [:tile], 30               => "stalled tile 30"
  110, [:tile], 30              => "wheelspin tile 0"
  80, [:tile, :rug], 0          => "stalled rug 0"
  140, [:mat, :carpet, :rug], 0 => "wheelspin wood 0"
}

fn spare(key_torque: Int, ticks: List<Floor>) -> Int? {
  Demands { ticks, allowance: 30 }.spare_torque(with_torque(key_torque), cart)
}

test spare {
  50, []            => 57
  50, [:tile, :mat] => 27
  50, [:carpet]     => none
  22, []            => 3
  10_000, []        => 99
}
