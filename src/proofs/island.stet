// Adding up amounts by island, for claims.
part of island

spec fn populations(villages: [Village]) -> [Int] {
  villages.map(village => Int(village.population))
}

// Adds up the amounts of the first `count` places, for each of the islands.
pub spec fn totals(amounts: [Int], island_of: [Size], islands: Int, count: Int) -> [Int] {
  claim result.size == max(islands, 0)

  if not 0 < count <= min(amounts.size, island_of.size) {
    return range_list(0, islands).map(_ => 0)
  }

  before = totals(amounts, island_of, islands, count - 1)
  island = island_of[count - 1]
  if island >= islands { return before }
  before.with_item_at(island, before[island] + amounts[count - 1])
}

pub proof fn totals_add_up(amounts: [Int], island_of: [Size], islands: Int, count: Int) {
  spec found = totals(amounts, island_of, islands, count)

  require 0 <= count <= amounts.size, amounts.size == island_of.size
  require every amount in amounts { amount >= 0 }
  require every island in island_of { island < islands }

  claim found.sum() == amounts[..count].sum()
  claim every total in found { total >= 0 }
  claim if amounts.all(amount => amount == 0) {
    every total in found { total == 0 }
  }

  if count > 0 { totals_add_up(amounts, island_of, islands, count - 1) }
}

pub proof fn one_total_changes(
  amounts: [Int],
  island_of: [Size],
  islands: Int,
  count: Int,
  place: Int,
  amount: Int,
) {
  spec before = totals(amounts, island_of, islands, count)

  require 0 <= count <= amounts.size, amounts.size == island_of.size, 0 <= place < amounts.size

  claim every island, total in totals(
    amounts.with_item_at(place, amount),
    island_of,
    islands,
    count,
  ) {
    total
      == before[island]
        + if place < count and island_of[place] == island { amount - amounts[place] } else { 0 }
  }

  if count > 0 {
    one_total_changes(amounts, island_of, islands, count - 1, place, amount)
  }
}
