import random
import ./model { every_set_of_sites }
import ./samples

test "giving up early only rules out the plans that don't beat the bar" (
  seed: u32,
  allows_tie: Bool,
) {
  var rng = random.new(seed)
  region = samples.with_random_capacities(samples.random_region(seed), seed)
  plans = every_set_of_sites(region).map(depots => Plan.new(region, depots))
  best = Shortfall.of(try rng.choice(plans))

  var screen = Screen.new(region)
  for plan in plans {
    shortfall = Shortfall.of(plan)
    is_better = if allows_tie { shortfall <= best } else { shortfall < best }
    expect screen.shortfall_if_clear(plan, Bar { shortfall: best, allows_tie })
      == if is_better { shortfall } else { none }
  }
}

test "no plan does better than its lower bound" (seed: u32) {
  var rng = random.new(seed)
  for plain in [samples.random_region(seed), samples.region_with_islands(seed)] {
    region = samples.with_random_capacities(plain, seed)
    depots = try rng.choice(every_set_of_sites(region))
    expect Screen.new(region).lower_bound(region, depots) <= Shortfall.of(Plan.new(region, depots))
  }
}
