import random
import ./model { every_set_of_sites, model_situations, model_supply }
import ./samples

test "a village draws on several depots, the nearest first, even beyond the limit" {
  plain = samples.region([100], [[30.01], [30], [5], [none]], budget: 4)
  region = samples.with_capacities(plain, [50, 40, 20, none])
  expect Supply.of(region, [0, 1, 2, 3], lost: none)
    == Supply { within: 60, beyond: 40, nothing: 0, handed_out: [40, 40, 20, 0] }
  expect Supply.of(region, [0, 1, 2, 3], lost: 1)
    == Supply { within: 20, beyond: 50, nothing: 30, handed_out: [50, 0, 20, 0] }
}

test "a tie goes to the first-listed village, though the second has nowhere else to go" {
  region =
    samples.with_capacities(samples.region([5, 5], [[10, 10], [20, none]], budget: 2), [5, 5])
  expect Supply.of(region, [0, 1], lost: none)
    == Supply { within: 5, beyond: 0, nothing: 5, handed_out: [5, 0] }
}

test "and then to the first-listed site" {
  region = samples.with_capacities(samples.region([5], [[10], [10]], budget: 2), [4, none])
  expect Supply.of(region, [1, 0], lost: none).handed_out == [4, 1]
}

test "in every situation, kits go where the model sends them" (seed: u32) {
  var rng = random.new(seed)
  region = samples.with_random_capacities(samples.random_region(seed), seed)
  depots = try rng.choice(every_set_of_sites(region))
  for lost in model_situations(depots) {
    expect Supply.of(region, depots, lost) == model_supply(region, depots, lost)
  }
}
