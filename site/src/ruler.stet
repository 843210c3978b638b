// A scale with round numbers on it.

pub data Ruler { step: F64, steps: Int }

// The finest ruler that reaches `amount` in at most `most_steps` steps.
pub fn Ruler.new(amount: F64, most_steps: Int) -> Ruler {
  var magnitude = 0.01
  loop {
    for factor in [1.0, 2.0, 5.0] {
      step = factor * magnitude
      steps = (amount / step).ceil().to_int_clamped(low: 1)
      if steps <= most_steps { return Ruler { step, steps } }
    }

    magnitude *= 10.0
  }
}

pub fn Ruler.marks(self) -> List<F64> {
  List.filled_by(@steps + 1, at => (F64(at) * @step).round_to(2))
}

// How far along the ruler an amount is, from 0 to 1.
pub fn Ruler.share(self, amount: F64) -> F64 { amount / (@step * F64(@steps)) }

expect Ruler(10.68, 8).marks() == [0.0, 2.0, 4.0, 6.0, 8.0, 10.0, 12.0]
expect Ruler(0.29, 4).marks() == [0.0, 0.1, 0.2, 0.3]
expect Ruler(10.68, 8).share(3.0) == 0.25
