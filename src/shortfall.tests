import ./samples

test "each count has its own worst situation" {
  region = samples.with_capacities(samples.region([10], [[5], [90]], budget: 2), [4, 9])
  expect Shortfall.of(Plan.new(region, [0, 1])) == Shortfall { nothing: 6, not_within: 10 }
}

test "with no depots everyone has nothing, which only counts if the stock is planned" {
  plain = samples.region([10], [[5]], budget: 0)
  expect Shortfall.of(Plan.new(plain, [])) == Shortfall {}
  expect Shortfall.of(Plan.new(samples.with_capacities(plain, [none]), []))
    == Shortfall { nothing: 10, not_within: 10 }
}
