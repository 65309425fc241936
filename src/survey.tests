import ./reading { complaint, read_roads, read_sites, read_villages }

fn about_survey(villages: Str, sites: Str, roads: Str) -> Text {
  complaint(() => {
    Survey.new(
      read_villages("name,population\n{villages}"),
      read_sites("name,cost,committed\n{sites}"),
      read_roads("from,to,minutes\n{roads}"),
      budget: 10,
      limit: 30,
    ).sites.size
  })
}

test "the commitments have to fit the budget" {
  expect about_survey("A,1", "S,4,yes\nT,6,yes\nU,99,no", "") == "accepted"
  expect about_survey("A,1", "S,4,yes\nT,6.01,yes", "")
    == "the committed sites cost 10.01, but the budget is 10.00"
}

// Names 0 and 1 are villages, 2 and 3 are sites, and the rest are the ends of two roads.
fn about_names(names: [Text]) -> Text {
  roads = "{names[4]},{names[5]},1\n{names[6]},{names[7]},1"
  about_survey("{names[0]},1\n{names[1]},1", "{names[2]},1,no\n{names[3]},1,no", roads)
}

test "two names can't differ only in capitals, wherever they are" {
  pairs = [
    ("Anse", "anse"),
    ("bel air", "Bel AIR"),
    ("Étang", "étang"),
    ("ΒΟΛΟΣ", "Βολος"),
    ("Straße", "STRASSE"),
  ]
  second = each(1..8)
  for first in 0..second {
    for (one, other) in pairs {
      var names = List.filled_by(8, at => "place {at}")
      names[first] = one
      names[second] = other
      expect about_names(names) == "\"{one}\" and \"{other}\" differ only in capitals"
    }
  }
}

test "accents still tell names apart, and how they're typed doesn't" {
  expect about_survey("Étang,1\netang,1", "Étang,1,no", "Étang,ètang,1") == "accepted"
  expect about_survey("Étang,1", "e\u{301}tang\u{a0},1,no", "")
    == `"Étang" and "étang" differ only in capitals`
}

test "numbers that would overflow are refused" {
  huge = "90000000000000000"
  expect about_survey("A,{huge}00\nB,{huge}00", "S,1,no", "")
    == "the populations are too large to add up"
  expect about_survey("A,1", "S,{huge},no\nT,{huge},no", "") == "the costs are too large to add up"
  expect about_survey("A,1", "S,1,no", "A,S,{huge}\nA,S,{huge}")
    == "the road times are too large to add up"
  expect about_survey("A,2", "S,1,no", "A,S,{huge}")
    == "the populations and road times are too large to multiply"
}
