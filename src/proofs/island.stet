// Why people get nothing if their island has too few kits.
part of island

spec fn populations(villages: [Village]) -> [Int] {
  villages.map(village => Int(village.population))
}

// Adds up the amounts of the first `count` places, for each of the islands.
spec fn totals(amounts: [Int], island_of: [Size], islands: Int, count: Int) -> [Int] {
  claim result.size == max(islands, 0)

  if not 0 < count <= min(amounts.size, island_of.size) {
    return range_list(0, islands).map(_ => 0)
  }

  before = totals(amounts, island_of, islands, count - 1)
  island = island_of[count - 1]
  if island >= islands { return before }
  before.with_item_at(island, before[island] + amounts[count - 1])
}
