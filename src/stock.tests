import random
import ./model { every_set_of_sites, model_situations, model_supply }
import ./pallet { single_kit }
import ./samples
import ./survey { Population }

test "a stock is put down to the first-listed loss that calls for it, if any does" {
  plain = samples.region([10], [[1], [2], [3], [4]], budget: 4)
  region = samples.with_capacities(plain, [4, 4, none, 9])
  outlook = Outlook.of(Plan.new(region, [3, 2, 1, 0]))
  expect outlook.stock(0) == Stock { kits: 4, when_lost: none }
  expect outlook.stock(2) == Stock { kits: 6, when_lost: 0 }
  expect outlook.stock(3) == Stock { kits: 2, when_lost: 2 }
  expect outlook.total_stock(region, single_kit) == 16
  expect outlook.total_stock(region, Pallet { kits: 5 }) == 4 + 4 + 10 + 5
}

test "the stock fits, and supplies the same people as full depots would" (seed: u32) {
  var rng = random.new(seed)
  region = samples.with_random_capacities(samples.random_region(seed), seed)
  depots = try rng.choice(every_set_of_sites(region))
  outlook = Outlook.of(Plan.new(region, depots))

  var stocks = List<Population?>()
  for at, site in region.sites {
    stocks.push(outlook.stock(at).kits)
    if site.capacity is some(most) { expect outlook.stock(at).kits <= most }
  }

  stocked = samples.with_capacities(region, stocks)
  for lost in model_situations(depots) {
    expect model_supply(stocked, depots, lost) == model_supply(region, depots, lost)
  }
}
