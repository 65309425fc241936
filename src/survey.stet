// The charity's three lists, of villages, possible sites and roads, with its budget and its limit.
import csv
import ./checks { check_capitals, check_commitments, check_totals }
import ./name { Name }

pub type Money = Decimal(2)
pub type Minutes = Decimal(2)

pub type Cost = Money where it >= 0, "can't be negative"
pub type TravelTime = Minutes where it >= 0, "can't be negative"
pub type Population = Int where it >= 0, "can't be negative"

pub data Village { name: Name, population: Population }

pub data Site {
  name: Name,
  cost: Cost,
  is_committed: Bool,
  capacity: Population? = none,  // the most kits that it can hold, or none if there's no limit
}

// A road runs both ways. Each end is a village, a site, or else a junction.
pub data Road { from: Name, to: Name, minutes: TravelTime }

pub Village is csv.Csv
pub Road is csv.Csv

// The whole input, once its parts have been checked against each other.
pub type Survey {
  pub readonly villages: List<Village>,
  pub readonly sites: List<Site>,
  pub readonly roads: List<Road>,
  pub readonly budget: Cost,
  pub readonly limit: TravelTime,
  pub readonly plans_stock: Bool,
}

pub fn Survey.new(
  take villages: List<Village>,
  take sites: List<Site>,
  take roads: List<Road>,
  budget: Cost,
  limit: TravelTime,
  plans_stock: Bool = false,
) -> Survey {
  claim if succeeds {
    result.villages == old villages
      and result.sites == old sites
      and result.roads == old roads
      and result.budget == budget
      and result.limit == limit
      and result.plans_stock == plans_stock
  }

  check_capitals(villages, sites, roads)
  check_totals(villages, sites, roads)
  check_commitments(sites, budget)
  Survey { villages, sites, roads, budget, limit, plans_stock }
}

// A quickest route takes no road twice.
pub fn Survey.longest_possible_trip(self) -> Minutes { @roads.sum(road => road.minutes) }

// The villages and sites that no road names. Each is either cut off or misspelled.
pub fn Survey.places_without_roads(self) -> List<Name> {
  on_roads = Set.of(@roads.map(road => road.from) + @roads.map(road => road.to))
  @places().keys().filter(name => not on_roads.has(name))
}

// The junctions that don't join two other places. No trip can use one, so it may be misspelled.
pub fn Survey.dead_ends(self) -> List<Name> {
  var neighbors = Map<Name, Set<Name>>()
  for road in @roads {
    for (end, other) in [(road.from, road.to), (road.to, road.from)] {
      edit joined = neighbors.get_or_insert(end, Set())
      if other != end { joined.add(other) }
    }
  }

  places = @places()
  neighbors.filter_map((name, joined) => {
    if joined.size < 2 and not places.has(name) { name } else { none }
  })
}

fn Survey.places(self) -> Set<Name> {
  Set.of(@villages.map(village => village.name) + @sites.map(site => site.name))
}
