import ./model { every_set_of_sites, model_allows, model_rank, model_situations, model_supply }
import ./samples
import ./survey { TravelTime }

fn chosen(region: Frozen<Region>, old_depots: List<Size>) -> List<Size> {
  new_plan(Plan.new(region, old_depots)).depots.sorted()
}

test "the old plan wins a tie, though it has more depots and later ones" {
  region = samples.region([5], [[10], [10], [10], [10]], budget: 0, costs: [0, 0, 0, 0])
  expect chosen(region, [3, 2, 1]) == [1, 2, 3]
}

test "but not if it costs a cent more" {
  region = samples.region([5], [[10], [10], [10]], budget: 3, costs: [1, 1, 1.01])
  expect chosen(region, [1, 2]) == [0, 1]
}

test "other ties go to the fewest depots, before the first-listed site" {
  region = samples.region([5], [[90], [10], [10]], budget: 2, costs: [0, 1, 1])
  expect chosen(region, [1]) == [1, 2]
}

test "and then to the first site at which they differ, whatever the later ones are" {
  times: List<List<TravelTime?>> = [[0, 0, 9, 9], [0, 9, 0, 9], [9, 0, 9, 0], [9, 9, 0, 0]]
  expect chosen(samples.region([5, 5, 5, 5], times, budget: 2), [1]) == [0, 3]
}

test "the old plan's backups are kept, though two warehouses would leave nobody with nothing" {
  plain = samples.region([100], [[1], [2], [31], [32]], budget: 2)
  region = samples.with_capacities(plain, [20, 10, none, none])
  expect chosen(region, [0, 1]) == [0, 1]
  expect chosen(region, [0]) == [0, 2]  // With no backup to keep, the coverage still binds.
}

fn model_choice(region: Region, old_depots: List<Size>) -> List<Size> {
  allowed = every_set_of_sites(region).filter(depots => model_allows(region, depots, old_depots))
  allowed.min_by(depots => {
    are_closed = List.filled_by(region.sites.size, site => not depots.has(site))
    (model_rank(region, depots), depots != old_depots, depots.size, are_closed)
  }) else panic("the old plan is allowed")
}

test "from any start, a district gets the best of all the plans that keep the rules" (seed: u32) {
  regions = [
    samples.random_region(seed),
    samples.region_with_dear_sites(seed),
    samples.region_with_islands(seed),
  ]
  for at, region in regions + regions.map(plain => samples.with_random_capacities(plain, seed)) {
    old_depots = samples.random_old_depots(region, seed +% u32(at))
    expect chosen(region, old_depots) == model_choice(region, old_depots)
  }
}

// How many get nothing, and how many get no kit within the limit, with no site lost and with each.
fn going_without(region: Region, depots: [Size]) -> List<(Int, Int)> {
  model_situations(List.filled_by(region.sites.size, site => Size(site))).map(lost => {
    supply = model_supply(region, depots, lost)
    (supply.nothing, supply.nothing + supply.beyond)
  })
}

// These two are about the harm, and know nothing of the order of priorities.
test "money is never left for a site that would supply more people in any situation" (seed: u32) {
  for plain in [samples.random_region(seed), samples.region_with_islands(seed)] {
    region = samples.with_large_island(samples.with_random_capacities(plain, seed))
    start = try every_set_of_sites(region).first_where(depots => model_allows(region, depots, []))
    old_plan = Plan.new(region, start)
    for plan in [new_plan(old_plan), search.improve(old_plan)] {
      for site, _ in region.sites {
        larger = plan.depots + [site]
        if not plan.depots.has(site) and model_allows(region, larger, start) {
          expect going_without(region, larger) == going_without(region, plan.depots)
        }
      }
    }
  }
}

test "a lone depot is never swapped for one that leaves more people with nothing" (seed: u32) {
  drawn = samples.region_with_dear_sites(seed)
  plain = samples.region(drawn.villages.map(village => village.population), drawn.times, budget: 1)
  region = samples.with_random_capacities(plain, seed)
  for site, _ in region.sites {
    old_plan = Plan.new(region, [site])
    for plan in [new_plan(old_plan), search.improve(old_plan)] {
      expect model_supply(region, plan.depots, none).nothing
        <= model_supply(region, [site], none).nothing
    }
  }
}
