import ./reading

test "a whole number is accepted in just the spellings that a population is" {
  pieces = ["", " ", "\t", "\n", "\u{a0}", "+", "-", "0", "5", ".", ".00", "e", ","]
  start = "{each(pieces)}{each(pieces)}"
  for third in pieces {
    for fourth in pieces {
      text = "{start}{third}{fourth}"
      villages = reading.read_villages("name,population\nA,\"{text}\"") catch _ {
        expect read_whole(text) is not some(0..)
        continue
      }

      expect read_whole(text) == villages[0].population
    }
  }
}
