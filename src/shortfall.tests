import random
import ./model { every_set_of_sites }
import ./samples

test "each count has its own worst situation" {
  region = samples.with_capacities(samples.region([10], [[5], [90]], budget: 2), [4, 9])
  expect Shortfall.of(Plan.new(region, [0, 1])) == Shortfall {
    nothing: Severity { worst: 6, usual: 0, extra: 1 + 6 },
    not_within: Severity { worst: 10, usual: 6, extra: 4 + 0 },
  }
}

test "with no depots everyone has nothing, which only counts if the stock is planned" {
  plain = samples.region([10], [[5]], budget: 0)
  everyone = Severity { worst: 10, usual: 10, extra: 0 }
  expect Shortfall.of(Plan.new(plain, [])) == Shortfall {}
  expect Shortfall.of(Plan.new(samples.with_capacities(plain, [none]), []))
    == Shortfall { nothing: everyone, not_within: everyone }
}

test "giving up early only rules out the plans that don't beat the bar" (
  seed: u32,
  wins_tie: Bool,
) {
  var rng = random.new(seed)
  region = samples.with_random_capacities(samples.random_region(seed), seed)
  plans = every_set_of_sites(region).map(depots => Plan.new(region, depots))
  bar = Shortfall.of(try rng.choice(plans))

  floor = Floor.new(region)
  var blame = Blame.new(region.sites.size)
  for plan in plans {
    shortfall = Shortfall.of(plan)
    is_better = if wins_tie { shortfall <= bar } else { shortfall < bar }
    expect Shortfall.if_it_beats(plan, bar, wins_tie, floor, edit blame)
      == if is_better { shortfall } else { none }
  }
}

test "no plan does better than it could at best" (seed: u32) {
  var rng = random.new(seed)
  for plain in [samples.random_region(seed), samples.region_with_islands(seed)] {
    region = samples.with_random_capacities(plain, seed)
    depots = try rng.choice(every_set_of_sites(region))
    expect Shortfall.at_best(region, depots, Floor.new(region))
      <= Shortfall.of(Plan.new(region, depots))
  }
}
