// How badly a plan supplies people.
part proofs/shortfall

import ./blame { Blame }
import ./floor { Floor }
import ./headcount { Headcount }
import ./ledger { Lack, LackRank, lacking }
import ./plan { Plan }
import ./priorities { SupplyRank, supply_rank }
import ./region { Region }
import ./unsupplied { Unsupplied }

// The six priorities for supply, which come before a plan's Score and its cost. Lower is better,
// and they compare field by field.
pub data Shortfall {
  nothing: Severity = Severity {},     // the people who get no kit
  not_within: Severity = Severity {},  // and those who get none within the limit
}

// The three priorities that sum up a Headcount.
pub data Severity {
  worst: Int = 0,   // in the worst situation
  usual: Int = 0,   // with no depot lost
  extra: i128 = 0,  // how many more than usual when a depot is lost, added up over the depots
}

pub Shortfall is Ordered
pub Severity is Ordered

// There's no shortfall unless the stock is being planned.
pub spec fn shortfall_of(plan: Plan) -> SupplyRank { supply_rank(plan.region, plan.depots) }

pub spec fn Shortfall.rank(self) -> SupplyRank {
  SupplyRank { nothing: @nothing.rank(), not_within: @not_within.rank() }
}

spec fn Severity.rank(self) -> LackRank { LackRank { worst: @worst, usual: @usual, extra: @extra } }

pub fn Shortfall.of(plan: Plan) -> Shortfall {
  claim result.rank() == shortfall_of(plan)

  Shortfall.from_counts(Unsupplied.of(plan.region, plan.depots), plan.region, plan.depots)
}

// The least shortfall that the depots could have, going by what's quick to tell.
pub fn Shortfall.at_best(region: Region, depots: [Size], floor: Floor) -> Shortfall {
  proved require region.are_different_sites(depots) and floor.is_for(region)
  claim result.rank() <= supply_rank(region, depots)

  Shortfall.from_counts(floor.under(region, depots), region, depots)
}

// Returns the plan's shortfall, or none as soon as enough situations show that it doesn't beat the
// bar.
pub fn Shortfall.if_it_beats(
  plan: Plan,
  bar: Shortfall,
  wins_tie: Bool,
  floor: Floor,
  edit blame: Blame,
) -> Shortfall? {
  proved require floor.is_for(plan.region)
  claim if result is some(found) { found.rank() == shortfall_of(plan) }
  claim (result is not none)
    == (shortfall_of(plan) < bar.rank() or (wins_tie and shortfall_of(plan) == bar.rank()))

  region = plan.region
  var least = Shortfall {}
  if not least.beats(bar, wins_tie) { return none }

  var counts = floor.under(region, plan.depots)
  if not Shortfall.from_counts(counts, region, plan.depots).beats(bar, wins_tie) { return none }

  situations = blame.likeliest_first(unsupplied.situations(region, plan.depots))
  for at, lost in situations {
    invariant every tried in situations[..at] { counts.is_exact(region, plan.depots, tried) }
    invariant least.beats(bar, wins_tie)
    invariant if at == situations.size { least.rank() == shortfall_of(plan) }

    counts.work_out(region, plan.depots, lost)
    least = Shortfall.from_counts(counts, region, plan.depots)
    if not least.beats(bar, wins_tie) {
      blame.add(lost)
      return none
    }
  }

  least
}

fn Shortfall.beats(self, bar: Shortfall, wins_tie: Bool) -> Bool {
  self < bar or (wins_tie and self == bar)
}

// True counts give the true shortfall, and a floor gives one that's no higher.
fn Shortfall.from_counts(counts: Unsupplied, region: Region, depots: [Size]) -> Shortfall {
  proved require counts.is_floor(region, depots)
  claim result.rank() <= supply_rank(region, depots)
  claim if counts.is_complete(region, depots) { result.rank() == supply_rank(region, depots) }

  nothing = Severity.of(counts.nothing, depots)
  not_within = Severity.of(counts.not_within, depots)
  proof severity_is_no_higher(region, depots, :nothing, counts.nothing, nothing)
  proof severity_is_no_higher(region, depots, :not_within, counts.not_within, not_within)
  Shortfall { nothing, not_within }
}

// A loss never helps, so one that hasn't been worked out leaves at least the usual number without.
fn Severity.of(headcount: Headcount, depots: [Size]) -> Severity {
  claim result.sums_up(headcount, depots)

  var severity = Severity { worst: headcount.usual, usual: headcount.usual }
  for depot in depots {
    people = max(headcount.losses[depot], headcount.usual)
    severity.worst = max(severity.worst, people)
    severity.extra += people - headcount.usual
  }

  severity
}
