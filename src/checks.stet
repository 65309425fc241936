// The mistakes that no single row shows, in one list or across the three.
import unicode
import ./name { Name }
import ./survey { Cost, Road, Site, Village }

// A mistake in the input.
pub data Invalid { message: Text }

// For the names in one list.
pub fn check_names(names: [Name]) {
  if names.is_empty() {
    fail Invalid { message: "there are no rows below the header" }
  }

  var seen = Set<Name>()
  for name in names {
    if seen.has(name) { fail Invalid { message: "\"{name}\" is listed twice" } }
    seen.add(name)
  }
}

pub fn check_capitals(villages: [Village], sites: [Site], roads: [Road]) {
  road_ends = roads.flat_map(road => [road.from, road.to])
  names = villages.map(village => village.name) + sites.map(site => site.name) + road_ends

  var spellings = Map<Text, Name>()
  for name in names {
    first = spellings.get_or_insert(unicode.name_key(Str(name)), name)
    if first != name {
      fail Invalid { message: "\"{first}\" and \"{name}\" differ only in capitals" }
    }
  }
}

// These totals bound every sum that a plan needs, so nothing can overflow later.
pub fn check_totals(villages: [Village], sites: [Site], roads: [Road]) {
  people = total(villages.map(village => village.population), "populations")
  _ = total(sites.map(site => site.cost.units), "costs")
  road_time = total(roads.map(road => road.minutes.units), "road times")
  if people.checked_mul(road_time) is none {
    fail Invalid { message: "the populations and road times are too large to multiply" }
  }
}

fn total(amounts: [Int], what: Str) -> Int {
  var sum = 0
  for amount in amounts {
    sum = sum.checked_add(amount)
      else fail Invalid { message: "the {what} are too large to add up" }
  }

  sum
}

pub fn check_commitments(sites: [Site], budget: Cost) {
  committed = sites.filter(site => site.is_committed).sum(site => site.cost)
  if committed > budget {
    fail Invalid { message: "the committed sites cost {committed}, but the budget is {budget}" }
  }
}
