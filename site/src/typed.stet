// The toy's figures as they're typed. A field that's tied to a plain Decimal(1) refuses 12.50, so
// these types read their own text. Decimal's `read` allows any number of zeros, and never rounds.
import unicode
import ./geometry { Length, Mm }
import ./toy { Diameter, Grams, Weight }

pub data TypedLength { figure: Length }
pub data TypedWeight { figure: Weight }
pub data TypedDiameter { figure: Diameter }

pub TypedLength is Shown, FromText {
  fn text(self) -> Text { "{@figure}" }
  fn read(text: Str) -> TypedLength? {
    TypedLength { figure: try Length.of(try Mm.read(try respell(text))) }
  }
}

pub TypedWeight is Shown, FromText {
  fn text(self) -> Text { "{@figure}" }
  fn read(text: Str) -> TypedWeight? {
    TypedWeight { figure: try Weight.of(try Grams.read(try respell(text))) }
  }
}

pub TypedDiameter is Shown, FromText {
  fn text(self) -> Text { "{@figure}" }
  fn read(text: Str) -> TypedDiameter? {
    TypedDiameter { figure: try Diameter.of(try Mm.read(try respell(text))) }
  }
}

const digits = ascii_set("0123456789")

// Writes a number as a program would, which a field does by itself only for the built-in numbers.
// The point may be the Chinese full stop in either width, the full-width point or the Arabic one.
// A comma can only mark the thousands, as in the page's own "2,000", since "1,50" may be a slip.
fn respell(typed: Str) -> Text? {
  var text = ""
  for char in typed.chars {
    match unicode.digit_value(char) {
      some(digit) => text.add("{digit}")
      none if char is '。' | '｡' | '．' | '٫' => text.push('.')
      none => text.push_char(char)
    }
  }

  (before, some(after)) = text.cut(',') else return text
  marks_thousands = before.to_int() is some(1..=999) and after.skip(0, digits) == 3
  if marks_thousands { "{before}{after}" } else { none }
}
