// The charity's three lists, of villages, possible sites and roads, and how they're read from CSV.
import csv
import unicode
import ./name { Name, tidy }
import ./number { has_extra_places }

pub type Money = Decimal(2)
pub type Minutes = Decimal(2)

pub type Cost = Money where it >= 0, "can't be negative"
pub type TravelTime = Minutes where it >= 0, "can't be negative"
pub type Population = Int where it >= 0, "can't be negative"

pub data Village { name: Name, population: Population }

pub data Site {
  name: Name,
  cost: Cost,
  is_committed: Bool,
  capacity: Population? = none,  // the most kits that it can hold, or none if there's no limit
}

// A road runs both ways. Each end is a village, a site, or else a junction.
pub data Road { from: Name, to: Name, minutes: TravelTime }

type Answer = yes | no
data SiteRow { name: Name, cost: Cost, committed: Answer }
data CapacityRow { name: Name, cost: Cost, committed: Answer, capacity: Population? }

Village is csv.Csv
SiteRow is csv.Csv
CapacityRow is csv.Csv
Road is csv.Csv

// A mistake in the input.
pub data Invalid { message: Text }

// The whole input, once its parts have been checked against each other.
pub type Survey {
  pub readonly villages: List<Village>,
  pub readonly sites: List<Site>,
  pub readonly roads: List<Road>,
  pub readonly budget: Cost,
  pub readonly limit: TravelTime,
  pub readonly plans_stock: Bool,
}

pub fn Survey.new(
  take villages: List<Village>,
  take sites: List<Site>,
  take roads: List<Road>,
  budget: Cost,
  limit: TravelTime,
  plans_stock: Bool = false,
) -> Survey {
  claim if succeeds {
    result.villages == old villages
      and result.sites == old sites
      and result.roads == old roads
      and result.budget == budget
      and result.limit == limit
      and result.plans_stock == plans_stock
  }

  road_ends = roads.flat_map(road => [road.from, road.to])
  check_capitals(villages.map(village => village.name) + sites.map(site => site.name) + road_ends)

  // These bound every sum that a plan needs, so nothing can overflow later.
  people = total(villages.map(village => village.population), "populations")
  _ = total(sites.map(site => site.cost.units), "costs")
  road_time = total(roads.map(road => road.minutes.units), "road times")
  if people.checked_mul(road_time) is none {
    fail Invalid { message: "the populations and road times are too large to multiply" }
  }

  committed = sites.filter(site => site.is_committed).sum(site => site.cost)
  if committed > budget {
    fail Invalid { message: "the committed sites cost {committed}, but the budget is {budget}" }
  }

  Survey { villages, sites, roads, budget, limit, plans_stock }
}

fn check_capitals(names: [Name]) {
  var spellings = Map<Text, Name>()
  for name in names {
    first = spellings.get_or_insert(unicode.name_key(Str(name)), name)
    if first != name {
      fail Invalid { message: "\"{first}\" and \"{name}\" differ only in capitals" }
    }
  }
}

fn total(amounts: [Int], what: Str) -> Int {
  var sum = 0
  for amount in amounts {
    sum = sum.checked_add(amount)
      else fail Invalid { message: "the {what} are too large to add up" }
  }

  sum
}

// A quickest route takes no road twice.
pub fn Survey.longest_possible_trip(self) -> Minutes { @roads.sum(road => road.minutes) }

// The villages and sites that no road names. Each is either cut off or misspelled.
pub fn Survey.places_without_roads(self) -> List<Name> {
  on_roads = Set.of(@roads.map(road => road.from) + @roads.map(road => road.to))
  @places().keys().filter(name => not on_roads.has(name))
}

// The junctions that don't join two other places. No trip can use one, so it may be misspelled.
pub fn Survey.dead_ends(self) -> List<Name> {
  var neighbors = Map<Name, Set<Name>>()
  for road in @roads {
    for (end, other) in [(road.from, road.to), (road.to, road.from)] {
      edit joined = neighbors.get_or_insert(end, Set())
      if other != end { joined.add(other) }
    }
  }

  places = @places()
  neighbors.filter_map((name, joined) => {
    if joined.size < 2 and not places.has(name) { name } else { none }
  })
}

fn Survey.places(self) -> Set<Name> {
  Set.of(@villages.map(village => village.name) + @sites.map(site => site.name))
}

pub fn read_villages(text: Str) -> List<Village> {
  villages = read_rows<Village>(text, number_columns: ["population"])
  check_names(villages.map(village => village.name))
  villages
}

pub fn read_sites(text: Str) -> List<Site> {
  rows = read_rows<SiteRow>(text, number_columns: ["cost"])
  check_names(rows.map(row => row.name))
  rows.map(row => Site { name: row.name, cost: row.cost, is_committed: row.committed is :yes })
}

pub fn read_sites_with_capacity(text: Str) -> List<Site> {
  rows = read_rows<CapacityRow>(text, number_columns: ["cost", "capacity"])
  check_names(rows.map(row => row.name))
  rows.map(row => Site {
    name: row.name,
    cost: row.cost,
    is_committed: row.committed is :yes,
    capacity: row.capacity,
  })
}

pub fn read_roads(text: Str) -> List<Road> { read_rows<Road>(text, number_columns: ["minutes"]) }

// Reads the text as a cell in a list of villages, so that just the same spellings are accepted.
pub fn read_population(text: Str) -> Population? {
  var list = csv.Writer.for_programs(',')
  list.write_header<Village>()
  list.write_row(["any", Text(text)])
  villages = read_villages(list.take_text()) catch _ { return none }
  villages[0].population
}

fn read_rows<T: csv.Csv + Owned>(text: Str, number_columns: [Str]) -> List<T> {
  var rows = List<T>()
  {
    var reader = csv.named_reader(text, ',')
    reader.rename_columns(column => tidy(column).lower_ascii())
    for column in csv.column_names<T>() {
      if not reader.names.has(column) { fail Invalid { message: "there's no {column} column" } }
    }

    while reader.next() {
      rows.push(reader.decode<T>(csv.RecordOptions { trim_cells: true }))
      for column in number_columns {
        if reader.get(column) is some(cell) and has_extra_places(cell) {
          rule = "must be a number with at most 2 decimal places"
          fail Invalid { message: "{column}: {rule}, on line {reader.line}" }
        }
      }
    }
  } catch e {
    fail match e {
      Invalid(invalid) => invalid
      csv.ParseError(error) => Invalid { message: "{error}" }
      csv.RecordError(error) => Invalid { message: "{error}" }
    }
  }

  rows
}

// The first and last lines of a row.
pub data Span { first: Int, last: Int }

// The rows that span lines, even the header. Each may hold a long note, or else rows that were
// swallowed between two ditto marks.
pub fn joined_rows(text: Str) -> List<Span> {
  var reader = csv.reader(text, ','), spans = List<Span>()
  {
    while reader.next() {
      breaks = reader.row.sum(cell => cell.count("\n"))
      if breaks > 0 {
        spans.push(Span { first: reader.line, last: reader.line + breaks })
      }
    }
  } catch e {
    fail Invalid { message: "{e}" }
  }

  spans
}

fn check_names(names: [Name]) {
  if names.is_empty() {
    fail Invalid { message: "there are no rows below the header" }
  }

  var seen = Set<Name>()
  for name in names {
    if seen.has(name) { fail Invalid { message: "\"{name}\" is listed twice" } }
    seen.add(name)
  }
}
