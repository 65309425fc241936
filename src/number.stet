// How a number may be written. Some people write four thousand as 4.000, which isn't four.
import scalars

const blanks = ascii_set(" \t")

// Zeros count too, though the library's readers ignore them.
pub fn has_extra_places(number: Str) -> Bool {
  (_, some(fraction)) = number.cut('.') else return false
  fraction.size > 2 and fraction.bytes[..3].all(byte => byte.is_digit())
}

// Accepts the same spellings as a population in a list, since csv reads those by `scalars` too.
pub fn read_whole(text: Str) -> Int? {
  if has_extra_places(text) { none } else { scalars.int(text.trim_chars(blanks)) }
}

// An option's number.
pub data Written { value: Hundredths }
pub type Hundredths = Decimal(2)

pub Written is Shown {
  fn text(self) -> Text { @value.text() }
}

pub Written is FromText {
  misfit = "has to be a number with at most 2 decimal places"

  fn read(text: Str) -> Written? {
    if has_extra_places(text) { none } else { Written { value: try Hundredths.read(text) } }
  }
}
