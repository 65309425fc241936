// How badly a plan supplies people.
part proofs/shortfall

import ./blame { Blame }
import ./floor { Floor }
import ./headcount { Headcount }
import ./ledger { Lack, LackRank, lacking }
import ./plan { Plan }
import ./priorities { SupplyRank, supply_rank }
import ./region { Region }

// The six priorities for supply, which come before a plan's Score and its cost. Lower is better,
// and they compare field by field.
pub data Shortfall {
  nothing: Severity = Severity {},     // the people who get no kit
  not_within: Severity = Severity {},  // and those who get none within the limit
}

// The three priorities that sum up a Headcount.
pub data Severity {
  worst: Int = 0,   // in the worst situation
  usual: Int = 0,   // with no depot lost
  extra: i128 = 0,  // how many more than usual when a depot is lost, added up over the depots
}

pub Shortfall is Ordered
pub Severity is Ordered

// There's no shortfall unless the stock is being planned.
pub spec fn shortfall_of(plan: Plan) -> SupplyRank { supply_rank(plan.region, plan.depots) }

pub spec fn Shortfall.rank(self) -> SupplyRank {
  SupplyRank { nothing: @nothing.rank(), not_within: @not_within.rank() }
}

spec fn Severity.rank(self) -> LackRank { LackRank { worst: @worst, usual: @usual, extra: @extra } }

pub fn Shortfall.of(plan: Plan) -> Shortfall {
  claim result.rank() == shortfall_of(plan)

  if not plan.region.plans_stock { return Shortfall {} }
  Shortfall.at_least(Floor.exact(plan.region, plan.depots), plan.region, plan.depots)
}

// The least shortfall that the depots could have, going by what's quick to tell.
pub fn Shortfall.at_best(region: Region, depots: [Size], unavoidable: Floor) -> Shortfall {
  proved require region.are_different_sites(depots) and unavoidable.is_for_any_plan(region)
  claim result.rank() <= supply_rank(region, depots)

  if not region.plans_stock { return Shortfall {} }
  Shortfall.at_least(Floor.quick(region, depots, unavoidable), region, depots)
}

// Returns the plan's shortfall, or none as soon as enough situations show that it doesn't beat the
// bar.
pub fn Shortfall.if_it_beats(
  plan: Plan,
  bar: Shortfall,
  wins_tie: Bool,
  unavoidable: Floor,
  edit blame: Blame,
) -> Shortfall? {
  proved require unavoidable.is_for_any_plan(plan.region)
  claim if result is some(found) { found.rank() == shortfall_of(plan) }
  claim (result is not none)
    == (shortfall_of(plan) < bar.rank() or (wins_tie and shortfall_of(plan) == bar.rank()))

  region = plan.region
  var least = Shortfall {}
  if not least.beats(bar, wins_tie) { return none }
  if not region.plans_stock { return least }

  var floor = Floor.quick(region, plan.depots, unavoidable)
  if not Shortfall.at_least(floor, region, plan.depots).beats(bar, wins_tie) { return none }

  situations = blame.likeliest_first(plan.depots)
  for at, lost in situations {
    invariant every tried in situations[..at] { floor.is_exact(region, plan.depots, tried) }
    invariant least.beats(bar, wins_tie)
    invariant if at == situations.size { least.rank() == shortfall_of(plan) }

    floor.work_out(region, plan.depots, lost)
    least = Shortfall.at_least(floor, region, plan.depots)
    if not least.beats(bar, wins_tie) {
      blame.add(lost)
      return none
    }
  }

  least
}

fn Shortfall.beats(self, bar: Shortfall, wins_tie: Bool) -> Bool {
  self < bar or (wins_tie and self == bar)
}

// The least shortfall that the floor allows, which is the true one once all of it is worked out.
fn Shortfall.at_least(floor: Floor, region: Region, depots: [Size]) -> Shortfall {
  proved require region.plans_stock and floor.is_for(region, depots)
  claim result.rank() <= supply_rank(region, depots)
  claim if floor.is_exact(region, depots, none)
      and every depot in depots { floor.is_exact(region, depots, depot) } {
    result.rank() == supply_rank(region, depots)
  }

  nothing = Severity.of(floor.nothing, depots)
  not_within = Severity.of(floor.not_within, depots)
  proof severity_is_no_higher(region, depots, :nothing, floor.nothing, nothing)
  proof severity_is_no_higher(region, depots, :not_within, floor.not_within, not_within)
  Shortfall { nothing, not_within }
}

// A loss never helps, so one that hasn't been worked out leaves at least the usual number without.
fn Severity.of(headcount: Headcount, depots: [Size]) -> Severity {
  claim result.sums_up(headcount, depots)

  var severity = Severity { worst: headcount.usual, usual: headcount.usual }
  for depot in depots {
    people = max(headcount.losses[depot], headcount.usual)
    severity.worst = max(severity.worst, people)
    severity.extra += people - headcount.usual
  }

  severity
}
