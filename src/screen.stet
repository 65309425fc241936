// Rules plans out by supply, with as little work as it can.
//
// A plan's true shortfall is worked out in three steps:
// 1. supply.stet hands out the kits in one situation. This is the slow part.
// 2. unsupplied.stet does that in each situation. It keeps one Headcount of the people with
//    nothing, and another of those who aren't supplied within the limit.
// 3. shortfall.stet sums each Headcount up as a Severity, which is three of the priorities.
//
// Most plans lose to the best so far, and can be ruled out sooner. So a Screen starts from counts
// that are no higher than the true ones, which floor.stet gets from missing_kits.stet and from who
// goes without even with every site open. It puts in the true counts one situation at a time, in
// the order that blame.stet suggests, and stops as soon as their shortfall is too high.
import ./blame { Blame }
import ./floor { Floor }
import ./plan { Plan }
import ./priorities { SupplyRank, supply_rank }
import ./region { Region }
import ./shortfall { Shortfall, shortfall_of }
import ./unsupplied

// What a plan's supply has to beat.
pub data Bar {
  shortfall: Shortfall,
  allows_tie: Bool,  // whether the plan would win on the priorities that come after supply
}

pub spec fn Bar.admits(self, rank: SupplyRank) -> Bool {
  rank < @shortfall.rank() or (@allows_tie and rank == @shortfall.rank())
}

pub fn Bar.is_cleared_by(self, found: Shortfall) -> Bool {
  found < @shortfall or (@allows_tie and found == @shortfall)
}

// No plan does better than to leave nobody short. So if the best so far does that, as it always
// does without --stock, a plan that would lose the tie is ruled out with no counting at all.
pub fn Bar.can_be_cleared(self) -> Bool { @is_cleared_by(Shortfall {}) }

pub type Screen { floor: Floor, blame: Blame }

pub spec fn Screen.is_for(self, region: Region) -> Bool { @floor.is_for(region) }

pub fn Screen.new(region: Region) -> Screen {
  claim result.is_for(region)

  Screen { floor: Floor.new(region), blame: Blame.new(region.sites.size) }
}

// The least shortfall that the depots could have, going by what's quick to tell.
pub fn Screen.lower_bound(self, region: Region, depots: [Size]) -> Shortfall {
  proved require @is_for(region) and region.are_different_sites(depots)
  claim result.rank() <= supply_rank(region, depots)

  Shortfall.from_counts(@floor.under(region, depots), region, depots)
}

// Returns the plan's shortfall, or none as soon as it's known not to clear the bar.
pub fn Screen.shortfall_if_clear(edit self, plan: Plan, bar: Bar) -> Shortfall? {
  proved require @is_for(plan.region)
  claim if result is some(found) { found.rank() == shortfall_of(plan) }
  claim (result is not none) == bar.admits(shortfall_of(plan))

  if not bar.can_be_cleared() { return none }

  region = plan.region
  var counts = @floor.under(region, plan.depots)
  var least = Shortfall.from_counts(counts, region, plan.depots)
  if not bar.is_cleared_by(least) { return none }

  situations = @blame.likeliest_first(unsupplied.situations(region, plan.depots))
  for at, lost in situations {
    invariant every tried in situations[..at] { counts.is_exact(region, plan.depots, tried) }
    invariant bar.is_cleared_by(least)
    invariant if at == situations.size { least.rank() == shortfall_of(plan) }

    counts.work_out(region, plan.depots, lost)
    least = Shortfall.from_counts(counts, region, plan.depots)
    if not bar.is_cleared_by(least) {
      @blame.add(lost)
      return none
    }
  }

  least
}
