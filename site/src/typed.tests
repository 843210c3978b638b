test "each field reads just the tenths within its limits, however many zeros follow" (zeros: u8) {
  for tenths in [0, 9, 10, 49, 50, 125, 2000, 2001, 3000, 3001, 20_000, 20_001] {
    text = "{tenths / 10}.{tenths % 10}{"0".repeat(zeros)}"
    wanted = [within(tenths, 10, 3000), within(tenths, 10, 20_000), within(tenths, 50, 2000)]
    expect units_in(text) == wanted
    expect units_in("{text}1") == [none, none, none]
  }
}

test "a comma or a stray character never turns into some other figure" {
  text = each("0,500", "12,500", "1,500,0", "1.5,0", "1,5.0", "1,50.0", "12²", "1 2", ",", "")
  expect units_in(text) == [none, none, none]
}

test "a comma is taken just where it marks the thousands" {
  digits = each("15", "125", "150", "1500", "2000")
  decimals = each("", ".0", ".00")
  for at in 0..=digits.size {
    text = "{digits[..at]},{digits[at..]}{decimals}"
    weight = if digits.size == 4 and at == 1 { "{digits}0".to_int() } else { none }
    expect units_in(text) == [none, weight, none]
  }
}

// The Chinese full stop, its half-width form, and the full-width and the Arabic point.
const points: List<Text> = ["。", "｡", "．", "٫"]

test "every keyboard's point is read just as a plain one is, wherever it's put" (
  whole: u8,
  tenth: u8,
  finer: Bool,
) {
  (digit, rest) = (tenth % 10, if finer { "1" } else { "0" })
  for plain in [
    "{whole}.{digit}", "{whole}.{digit}{rest}", "{whole}.", ".{digit}", "1.{digit}.{rest}",
    "1,{Int(whole).zero_pad(3)}.{digit}", "1.{digit},{rest}",
  ] {
    for point in points {
      expect units_in(plain.replace(".", point)) == units_in(plain)
    }
  }
}

// What a size, the weight and the wheel would each make of `text`, in tenths.
fn units_in(text: Str) -> List<Int?> {
  typed = Typed.read(text) else return [none, none, none]
  [TypedLength.of(typed)?.tenths, TypedWeight.of(typed)?.tenths, TypedDiameter.of(typed)?.tenths]
}

fn within(tenths: Int, least: Int, most: Int) -> Int? {
  if least <= tenths <= most { tenths } else { none }
}
