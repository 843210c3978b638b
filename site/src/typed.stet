// A size or a weight as it's typed. A field that's tied to a plain Decimal(1) refuses 12.50, so
// this type reads its own text. Decimal's `read` allows any number of zeros, and never rounds.
import unicode
import ./geometry { Length, Mm }
import ./toy { Diameter, Grams, Weight }

type Figure = Decimal(1)

pub data Typed { tenths: Int }

// A field takes its limits from the type that it's tied to, so each set of limits has a name.
pub type TypedLength = Typed where Length.of(it.mm()) is not none
pub type TypedWeight = Typed where Weight.of(it.grams()) is not none
pub type TypedDiameter = Typed where Diameter.of(it.mm()) is not none

pub fn Typed.mm(self) -> Mm { Mm.units(@tenths) }

pub fn Typed.grams(self) -> Grams { Grams.units(@tenths) }

pub Typed is Shown, FromText {
  fn text(self) -> Text { "{Figure.units(@tenths)}" }
  fn read(text: Str) -> Typed? { Typed { tenths: (try Figure.read(try respell(text))).units } }
}

const digits = ascii_set("0123456789")

// Writes a number as a program would, which a field does by itself only for the built-in numbers.
// The point may be the Chinese full stop in either width, the full-width point or the Arabic one.
// A comma can only mark the thousands, as in the page's own "2,000", since "1,50" may be a slip.
fn respell(typed: Str) -> Text? {
  var text = ""
  for char in typed.chars {
    match unicode.digit_value(char) {
      some(digit) => text.add("{digit}")
      none if char is '。' | '｡' | '．' | '٫' => text.push('.')
      none => text.push_char(char)
    }
  }

  (before, some(after)) = text.cut(',') else return text
  marks_thousands = before.to_int() is some(1..=999) and after.skip(0, digits) == 3
  if marks_thousands { "{before}{after}" } else { none }
}
