test "a name is kept in one spelling" {
  expect Name.read("\u{feff} E\u{301}tang\u{a0} Sec\u{200e}\n") == Name("\u{c9}tang Sec")
}

test "capitals, accents, punctuation and joiners are kept" {
  text = each("Étang", "Etang", "étang", "Bel-Air", "BelAir", "ده\u{200c}نو")
  expect Name.read(text) is some(name) and Str(name) == text
}

test "only a blank name is refused" (text: Text) {
  expect (Name.read(text) is none) == text.chars.all(c => c.is_space() or is_invisible(c))
}
