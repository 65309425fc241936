// How a number may be written. Some people write four thousand as 4.000, which isn't four.

const blanks = ascii_set(" \t")
const max_whole_float = 999_999_999_999_999  // This limit is the CSV reader's.

type Whole = Decimal(0)

// Zeros count too, though the library's readers ignore them.
pub fn has_extra_places(number: Str) -> Bool {
  (_, some(fraction)) = number.cut('.') else return false
  fraction.size > 2 and fraction.bytes[..3].all(byte => byte.is_digit())
}

// Accepts just the spellings that a list does for a population, which number.tests checks.
pub fn read_whole(text: Str) -> Int? {
  number = text.trim_chars(blanks)
  number.to_int() else read_whole_float(number)
}

// Reads 500.0 or 5e+02, as other programs save them, but not 500. or 5e2.
fn read_whole_float(number: Str) -> Int? {
  has_odd_exponent = number.lower_ascii().has('e') and not number.contains("e+")
  if has_odd_exponent or has_extra_places(number) or number.ends_with(".") { return none }

  value = try Whole.read(number)?.units
  if -max_whole_float <= value <= max_whole_float { value } else { none }
}

// An option's number.
pub data Written { value: Hundredths }
pub type Hundredths = Decimal(2)

pub Written is Shown {
  fn text(self) -> Text { @value.text() }
}

pub Written is FromText {
  misfit = "has to be a number with at most 2 decimal places"

  fn read(text: Str) -> Written? {
    if has_extra_places(text) { none } else { Written { value: try Hundredths.read(text) } }
  }
}
