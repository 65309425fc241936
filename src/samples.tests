// Regions and old plans for tests.
import random
import ./model { every_set_of_sites, model_allows }
import ./name { Name }
import ./region { Region }
import ./survey { Cost, Minutes, Population, Money, Site, TravelTime, Village }

// A small region, with few different numbers so that ties and trips right at the limit are common.
// It may have free sites, empty villages and missing roads. Its commitments fit its budget.
pub fn random_region(seed: u32) -> Frozen<Region> {
  var rng = random.new(seed)
  villages = List.filled_by(1 + rng.below(8), at => Village {
    name: Name("v{at}"),
    population: rng.below(5),
  })

  sites = List.filled_by(1 + rng.below(8), at => {
    Site { name: Name("s{at}"), cost: Money(rng.below(4)), is_committed: rng.below(6) == 0 }
  })

  var times = List<List<TravelTime?>>()
  for _ in sites {
    var row = List<TravelTime?>()
    for _ in villages {
      row.push(if rng.below(5) == 0 { none } else { Minutes(10 * rng.below(8)) })
    }

    times.push(row)
  }

  committed = sites.filter(site => site.is_committed).sum(site => site.cost)
  budget = committed + Money(rng.below(7))
  Frozen.of(Region.new(villages, sites, times, budget, limit: 30))
}

// Two dear sites that reach most villages, and six cheap ones that reach fewer. The budget is
// tight, so it often pays to replace one depot with two.
pub fn region_with_dear_sites(seed: u32) -> Frozen<Region> {
  var rng = random.new(seed)
  populations = List.filled_by(3 + rng.below(5), _ => Population(rng.below(9)))

  var costs = List<Cost>(), times = List<List<TravelTime?>>()
  for site in 0..8 {
    is_dear = site % 4 == 0
    costs.push(Money(if is_dear { 5 + rng.below(2) } else { 2 + rng.below(2) }))

    var row = List<TravelTime?>()
    for _ in populations {
      row.push(Minutes(10 * rng.below(if is_dear { 5 } else { 9 })))
    }

    times.push(row)
  }

  region(populations, times, budget: Money(5 + rng.below(6)), costs: costs)
}

// Three islands with no roads between them, where most trips are beyond the limit.
pub fn region_with_islands(seed: u32) -> Frozen<Region> {
  var rng = random.new(seed)
  populations = List.filled_by(3 + rng.below(4), _ => Population(rng.below(4)))

  var costs = List<Cost>(), times = List<List<TravelTime?>>()
  for site in 0..8 {
    costs.push(Money(1 + rng.below(3)))

    var row = List<TravelTime?>()
    for village, _ in populations {
      row.push(if village % 3 == site % 3 { Minutes(10 * (2 + rng.below(5))) } else { none })
    }

    times.push(row)
  }

  region(populations, times, budget: Money(3 + rng.below(5)), costs: costs)
}

// A region with a limit of 30 minutes, where each site costs 1 unless there are costs.
pub fn region(
  populations: List<Population>,
  times: List<List<TravelTime?>>,
  budget: Cost,
  costs: List<Cost> = [],
  committed: List<Int> = [],
) -> Frozen<Region> {
  villages = List.filled_by(populations.size, at => Village {
    name: Name("v{at}"),
    population: populations[at],
  })

  sites = List.filled_by(times.size, at => {
    Site { name: Name("s{at}"), cost: costs.get(at) else 1, is_committed: committed.has(at) }
  })

  Frozen.of(Region.new(villages, sites, times, budget, limit: 30))
}

// The same region, with its stock to be planned.
pub fn with_capacities(plain: Region, capacities: List<Population?>) -> Frozen<Region> {
  sites =
    List.filled_by(plain.sites.size, at => Site { ..plain.sites[at], capacity: capacities[at] })
  Frozen.of(
    Region.new(plain.villages, sites, plain.times, plain.budget, plain.limit, plans_stock: true)
  )
}

// Some sites hold nothing, some have no limit, and the rest can supply a village or two.
pub fn with_random_capacities(plain: Region, seed: u32) -> Frozen<Region> {
  var rng = random.new(~seed)
  var capacities = List<Population?>()
  for _ in plain.sites {
    capacities.push(if rng.below(5) == 0 { none } else { rng.below(9) })
  }

  with_capacities(plain, capacities)
}

// Adds an island with most of the people and one free site, whose loss is the worst of any plan.
// There's money for most of the sites.
pub fn with_large_island(mainland: Region) -> Frozen<Region> {
  var times = mainland.times.map(row => row + [none])
  var pier = List<TravelTime?>()
  pier.grow_to(mainland.villages.size, none)
  pier.push(5)
  times.push(pier)

  populations = mainland.villages.map(village => village.population) + [40]
  costs = mainland.sites.map(site => site.cost) + [0]
  plain = region(populations, times, budget: 12, costs: costs, committed: [mainland.sites.size])
  with_capacities(plain, mainland.sites.map(site => site.capacity) + [none])
}

// Any set of sites that fits the budget and includes the commitments.
pub fn random_old_depots(drawn: Region, seed: u32) -> List<Size> {
  var rng = random.new(seed)
  allowed = every_set_of_sites(drawn).filter(depots => model_allows(drawn, depots, []))
  rng.choice(allowed) else panic("the commitments fit the budget")
}
