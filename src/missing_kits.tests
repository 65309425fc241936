import random
import ./model { every_set_of_sites, model_situations, model_supply }
import ./samples

test "kits to spare on one island don't make up for too few on another" {
  plain =
    samples.region([10, 20, 7], [[5, none, none], [none, 5, none], [none, 9, none]], budget: 3)
  region = samples.with_capacities(plain, [none, 15, 1])
  expect people_without(region, [0, 1, 2]) == Headcount { usual: 11, losses: [21, 26, 12] }
}

test "if each site reaches all of its island, that counts everyone with nothing" (seed: u32) {
  region = samples.with_random_capacities(samples.region_with_islands(seed), seed)
  var rng = random.new(seed)
  depots = try rng.choice(every_set_of_sites(region))
  for lost in model_situations(depots) {
    expect people_without(region, depots).get(lost) == model_supply(region, depots, lost).nothing
  }
}
