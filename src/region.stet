// Everything that a plan is made from and judged by. Sites and villages go by their positions.
import ./delivery { Delivery }
import ./island { Islands }
import ./survey { Cost, Money, Site, TravelTime, Village }

pub type Region {
  pub readonly villages: List<Village>,
  pub readonly sites: List<Site>,
  pub readonly times: List<List<TravelTime?>>,  // [site][village], or none if no road joins them
  pub readonly budget: Cost,
  pub readonly limit: TravelTime,
  pub readonly plans_stock: Bool,
  pub readonly deliveries: List<Delivery>,  // every trip in order, if it plans the stock
  pub readonly islands: Islands,            // going by those trips
  people: Int,
} where times.size == sites.size and every row in times { row.size == villages.size }
  claim delivery.are_quickest_first(@deliveries)
  claim @islands.are_for(@villages, @sites.size, @deliveries)
  claim @people == @villages.sum(village => village.population)

pub fn Region.new(
  villages: [Village],
  sites: [Site],
  take times: List<List<TravelTime?>>,
  budget: Cost,
  limit: TravelTime,
  plans_stock: Bool = false,
) -> Region {
  claim result.villages == villages and result.sites == sites and result.times == old times
  claim result.budget == budget and result.limit == limit and result.plans_stock == plans_stock
  claim if plans_stock { result.has_every_delivery() }

  deliveries = if plans_stock { delivery.in_order(times) } else { [] }
  islands = Islands.new(villages, sites.size, deliveries)
  people = villages.sum(village => village.population)
  Region { villages, sites, times, budget, limit, plans_stock, deliveries, islands, people }
}

pub spec fn Region.time(self, site: Int, village: Int) -> TravelTime? {
  if 0 <= site < @sites.size and 0 <= village < @villages.size {
    @times[site][village]
  } else {
    none
  }
}

pub spec fn Region.has_every_delivery(self) -> Bool { delivery.are_in_order(@deliveries, @times) }

// Whether one of the depots is within the limit of the village.
pub spec fn Region.covers(self, depots: [Size], village: Int) -> Bool {
  any depot in depots { @time(depot, village) is some(minutes) and minutes <= @limit }
}

// Whether the village has a road to one of the depots, however long the trip.
pub spec fn Region.connects(self, depots: [Size], village: Int) -> Bool {
  any depot in depots { @time(depot, village) is not none }
}

// Whether the village is covered, and still is after any one depot is lost.
pub spec fn Region.is_safe(self, depots: [Size], village: Int) -> Bool {
  @covers(depots, village) and every lost in depots {
    any depot in depots {
      depot != lost and @time(depot, village) is some(minutes) and minutes <= @limit
    }
  }
}

// How many people in the first `count` villages aren't safe.
pub spec fn Region.people_exposed(self, depots: [Size], count: Int) -> Int {
  if not 0 < count <= @villages.size { return 0 }
  last = count - 1
  @people_exposed(depots, last)
    + if @is_safe(depots, last) { 0 } else { @villages[last].population }
}

pub spec fn Region.price(self, site: Int) -> Int {
  if 0 <= site < @sites.size { @sites[site].cost.units } else { 0 }
}

// Whether each depot is one of the sites, and none is listed twice.
pub spec fn Region.are_different_sites(self, depots: [Size]) -> Bool {
  depots.all_distinct(depot => depot) and every depot in depots { depot < @sites.size }
}

pub spec fn Region.fits_budget(self, depots: [Size]) -> Bool {
  depots.sum(site => @price(site)) <= @budget.units
}

pub spec fn Region.keeps_commitments(self, depots: [Size]) -> Bool {
  every at, site in @sites {
    if site.is_committed { depots.has(at) }
  }
}

pub spec fn Region.keeps_coverage(self, depots: [Size], old_depots: [Size]) -> Bool {
  every village in 0..@villages.size {
    if @covers(old_depots, village) { @covers(depots, village) }
  }
}

pub spec fn Region.cuts_nobody_off(self, depots: [Size], old_depots: [Size]) -> Bool {
  every village in 0..@villages.size {
    if @connects(old_depots, village) { @connects(depots, village) }
  }
}

// The five rules for a new plan's sites.
pub spec fn Region.keeps_rules(self, depots: [Size], old_depots: [Size]) -> Bool {
  @is_feasible(depots, old_depots)
    and @people_exposed(depots, @villages.size) <= @people_exposed(old_depots, @villages.size)
}

// The four of them that don't depend on a plan's score.
pub spec fn Region.is_feasible(self, depots: [Size], old_depots: [Size]) -> Bool {
  @fits_budget(depots)
    and @keeps_commitments(depots)
    and @keeps_coverage(depots, old_depots)
    and @cuts_nobody_off(depots, old_depots)
}

pub fn Region.population(self) -> Int { @people }

// The kits that a site can hold. A kit for everyone is as good as no limit.
pub fn Region.room(self, site: Size) -> Int { @sites[site].capacity else @people }

pub fn Region.cost(self, depots: [Size]) -> Money {
  claim result.units == depots.sum(site => @price(site))

  depots.sum(site => @sites[site].cost)
}

// Whether these are different sites, which fit the budget and include the committed ones.
pub fn Region.allows(self, depots: [Size]) -> Bool {
  claim result
    == (@are_different_sites(depots) and @fits_budget(depots) and @keeps_commitments(depots))

  depots.all(site => site < @sites.size and depots.count(other => other == site) == 1)
    and @cost(depots) <= @budget
    and every site in 0..@sites.size { depots.has(site) or not @sites[site].is_committed }
}
