// How badly a plan supplies people.
part proofs/shortfall

import ./headcount { Headcount }
import ./ledger { Lack, LackRank, lacking }
import ./plan { Plan }
import ./priorities { SupplyRank, supply_rank }
import ./region { Region }
import ./unsupplied { Unsupplied }

// The six priorities for supply, which come before a plan's Score and its cost. Lower is better,
// and they compare field by field.
pub data Shortfall {
  nothing: Severity = Severity {},     // the people who get no kit
  not_within: Severity = Severity {},  // and those who get none within the limit
}

// The three priorities that sum up a Headcount.
pub data Severity {
  worst: Int = 0,   // in the worst situation
  usual: Int = 0,   // with no depot lost
  extra: i128 = 0,  // how many more than usual when a depot is lost, added up over the depots
}

pub Shortfall is Ordered
pub Severity is Ordered

// There's no shortfall unless the stock is being planned.
pub spec fn shortfall_of(plan: Plan) -> SupplyRank { supply_rank(plan.region, plan.depots) }

pub spec fn Shortfall.rank(self) -> SupplyRank {
  SupplyRank { nothing: @nothing.rank(), not_within: @not_within.rank() }
}

spec fn Severity.rank(self) -> LackRank { LackRank { worst: @worst, usual: @usual, extra: @extra } }

pub fn Shortfall.of(plan: Plan) -> Shortfall {
  claim result.rank() == shortfall_of(plan)

  Shortfall.from_counts(Unsupplied.of(plan.region, plan.depots), plan.region, plan.depots)
}

// True counts give the true shortfall, and a floor gives one that's no higher.
pub fn Shortfall.from_counts(counts: Unsupplied, region: Region, depots: [Size]) -> Shortfall {
  proved require counts.is_floor(region, depots)
  claim result.rank() <= supply_rank(region, depots)
  claim if counts.is_complete(region, depots) { result.rank() == supply_rank(region, depots) }

  nothing = Severity.of(counts.nothing, depots)
  not_within = Severity.of(counts.not_within, depots)
  proof severity_is_no_higher(region, depots, :nothing, counts.nothing, nothing)
  proof severity_is_no_higher(region, depots, :not_within, counts.not_within, not_within)
  Shortfall { nothing, not_within }
}

// A loss never helps, so one that hasn't been worked out leaves at least the usual number without.
fn Severity.of(headcount: Headcount, depots: [Size]) -> Severity {
  claim result.sums_up(headcount, depots)

  var severity = Severity { worst: headcount.usual, usual: headcount.usual }
  for depot in depots {
    people = max(headcount.losses[depot], headcount.usual)
    severity.worst = max(severity.worst, people)
    severity.extra += people - headcount.usual
  }

  severity
}
