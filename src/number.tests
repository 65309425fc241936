import ./reading

fn compare_with_population(text: Str) {
  villages = reading.read_villages("name,population\nA,\"{text}\"") catch _ {
    expect read_whole(text) is not some(0..)
    return
  }

  expect read_whole(text) == villages[0].population
}

test "a whole number is accepted in just the spellings that a population is" {
  pieces = ["", " ", "\t", "\n", "\u{a0}", "+", "-", "0", "5", ".", ".00", "e", "E", ","]
  start = "{each(pieces)}{each(pieces)}"
  for third in pieces {
    for fourth in pieces { compare_with_population("{start}{third}{fourth}") }
  }
}

test "so is a large one, with an exponent or without" {
  digits = each("1", "1.25", "999999999999999", "9223372036854775807", "9223372036854775808")
  compare_with_population(digits)
  compare_with_population("{digits}.00")
  for exponent in 0..=20 { compare_with_population("{digits}e+{exponent}") }
}
