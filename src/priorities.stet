// The charity's order of priorities, for claims. It's worked out from the table of times and a list
// of depots, so it also ranks plans that the search never builds.
import ./assignment { Trip }
import ./ledger { LackRank }
import ./plan { Plan, nearest_two }
import ./region { Region }

// What a plan is judged by. Each is added up over all the people, and lower is better.
pub type Measure = exposed | out_of_reach | no_primary | primary_time | no_backup | backup_time

// The whole order. Lower is better, and a field outweighs all that follow it.
pub spec data Rank {
  supply: SupplyRank,
  exposed: Int,
  out_of_reach: Int,
  no_primary: Int,
  primary_time: Int,
  no_backup: Int,
  backup_time: Int,
  cost: Int,
}

// Three priorities for the people with nothing, and three for those not supplied within the limit.
pub spec data SupplyRank { nothing: LackRank = LackRank {}, not_within: LackRank = LackRank {} }

pub Rank is Ordered
pub SupplyRank is Ordered

pub spec fn supply_rank(region: Region, depots: [Size]) -> SupplyRank {
  opaque

  claim result.nothing.has_no_negatives() and result.not_within.has_no_negatives()
  claim if region.plans_stock { result.nothing == ledger.lack_rank(region, depots, :nothing) }

  if not region.plans_stock { return SupplyRank {} }
  SupplyRank {
    nothing: ledger.lack_rank(region, depots, :nothing),
    not_within: ledger.lack_rank(region, depots, :not_within),
  }
}

pub spec fn rank_of(plan: Plan) -> Rank { rank(plan.region, plan.depots) }

pub spec fn rank(region: Region, depots: [Size]) -> Rank {
  claim result.cost >= 0

  Rank {
    supply: supply_rank(region, depots),
    exposed: total(region, depots, :exposed),
    out_of_reach: total(region, depots, :out_of_reach),
    no_primary: total(region, depots, :no_primary),
    primary_time: total(region, depots, :primary_time),
    no_backup: total(region, depots, :no_backup),
    backup_time: total(region, depots, :backup_time),
    cost: depots.sum(site => region.price(site)),
  }
}

// Whether the depots have a better rank than the others. A tie goes to the fewest depots, and then
// to those that include the first-listed site at which they differ.
pub spec fn is_preferred(region: Region, depots: [Size], others: [Size]) -> Bool {
  ours = (rank(region, depots), depots.size)
  theirs = (rank(region, others), others.size)
  ours < theirs or (ours == theirs and opens_first_difference(depots, others))
}

pub spec fn opens_first_difference(depots: [Size], others: [Size]) -> Bool {
  any site in depots {
    not others.has(site) and every earlier in 0..site { depots.has(earlier) == others.has(earlier) }
  }
}

pub spec fn total(region: Region, depots: [Size], measure: Measure) -> Int {
  claim result >= 0

  range_list(0, region.villages.size).sum(village => share(region, depots, village, measure))
}

// What one village adds to a measure. Times are in hundredths of a minute.
pub spec fn share(region: Region, depots: [Size], village: Int, measure: Measure) -> Int {
  claim result >= 0

  if not 0 <= village < region.villages.size { return 0 }

  people = region.villages[village].population
  nearest = nearest_two(region, depots, village)
  match measure {
    :exposed => if region.is_safe(depots, village) { 0 } else { people }
    :out_of_reach => if region.covers(depots, village) { 0 } else { people }
    :no_primary => if nearest.primary is none { people } else { 0 }
    :primary_time => time_taken(nearest.primary, people)
    :no_backup => if nearest.backup is none { people } else { 0 }
    :backup_time => time_taken(nearest.backup, people)
  }
}

spec fn time_taken(trip: Trip?, people: Int) -> Int {
  if trip is some(made) { made.minutes.units * people } else { 0 }
}

// The rule about who's exposed counts the same people as the measure does.
pub proof fn exposed_is_total(region: Region, depots: [Size]) {
  claim region.people_exposed(depots, region.villages.size) == total(region, depots, :exposed)
}
