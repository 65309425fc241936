import ./samples

test "each count has its own worst situation" {
  region = samples.with_capacities(samples.region([10], [[5], [90]], budget: 2), [4, 9])
  expect Shortfall.of(Plan.new(region, [0, 1])) == Shortfall {
    nothing: Severity { worst: 6, usual: 0, extra: 1 + 6 },
    not_within: Severity { worst: 10, usual: 6, extra: 4 + 0 },
  }
}

test "with no depots everyone has nothing, which only counts if the stock is planned" {
  plain = samples.region([10], [[5]], budget: 0)
  everyone = Severity { worst: 10, usual: 10, extra: 0 }
  expect Shortfall.of(Plan.new(plain, [])) == Shortfall {}
  expect Shortfall.of(Plan.new(samples.with_capacities(plain, [none]), []))
    == Shortfall { nothing: everyone, not_within: everyone }
}
