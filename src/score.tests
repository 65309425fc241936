import ./samples

test "a plan's score counts each village by its population" {
  region = samples.region(
    populations: [1, 10, 100, 1000, 10_000],
    times: [[30, 30, 31, 7, none], [5, 30.01, 40, none, none]],
    budget: 2,
  )
  expect Score.of_plan(Plan.new(region, [0, 1])) == Score {
    exposed: 11_110,
    out_of_reach: 10_100,
    no_primary: 10_000,
    primary_time: 10_405,
    no_backup: 11_000,
    backup_time: 4330.10,
  }
}

test "a backup within reach outranks a first depot, which outranks a shorter trip" {
  expect Score { out_of_reach: 9, primary_time: 900 } < Score { exposed: 1 }
  expect Score { no_primary: 9, primary_time: 900 } < Score { out_of_reach: 1 }
}
