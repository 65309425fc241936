// How many people a plan leaves without, in each situation that it's judged in.
import ./headcount { Headcount }
import ./ledger { lacking }
import ./region { Region }
import ./supply { Supply }

pub data Unsupplied { nothing: Headcount, not_within: Headcount }

// Returns the depot that's lost in each situation. Without --stock, supply is judged in none, so
// every count stays at zero and all plans tie on their shortfall.
pub fn situations(region: Region, depots: [Size]) -> List<Size?> {
  claim if region.plans_stock {
    result.has(none) and every depot in depots { result.has(depot) }
  } else {
    result.is_empty()
  }

  if not region.plans_stock { return [] }

  var judged = List<Size?>()
  judged.reserve(depots.size + 1)
  judged.push(none)
  for depot in depots { judged.push(depot) }
  judged
}

// Whether no count is above the true one, so a plan that looks bad by these is at least that bad.
pub spec fn Unsupplied.is_floor(self, region: Region, depots: [Size]) -> Bool {
  @nothing.is_floor(region, depots, :nothing)
    and @not_within.is_floor(region, depots, :not_within)
    and (region.plans_stock or (@nothing.is_zero() and @not_within.is_zero()))
}

pub spec fn Unsupplied.is_exact(self, region: Region, depots: [Size], lost: Size?) -> Bool {
  @nothing.count(lost) == lacking(region, depots, lost, :nothing)
    and @not_within.count(lost) == lacking(region, depots, lost, :not_within)
}

// Whether every situation that's judged has its true counts.
pub spec fn Unsupplied.is_complete(self, region: Region, depots: [Size]) -> Bool {
  if region.plans_stock {
    @is_exact(region, depots, none) and every depot in depots { @is_exact(region, depots, depot) }
  }
}

// The true counts.
pub fn Unsupplied.of(region: Region, depots: [Size]) -> Unsupplied {
  proved require region.are_different_sites(depots)
  claim result.is_floor(region, depots) and result.is_complete(region, depots)

  nobody = Headcount { usual: 0, losses: List.filled(region.sites.size, 0) }
  var counts = Unsupplied { nothing: nobody, not_within: nobody }
  for lost in situations(region, depots) { counts.work_out(region, depots, lost) }

  counts
}

// Hands out the kits in one situation, and keeps its true counts.
pub fn Unsupplied.work_out(edit self, region: Region, depots: [Size], lost: Size?) {
  proved require @is_floor(region, depots) and region.are_different_sites(depots)
  proved require region.plans_stock
  claim @is_floor(region, depots) and @is_exact(region, depots, lost)
  claim every other: Size? {
    if (old self).is_exact(region, depots, other) { @is_exact(region, depots, other) }
  }

  supply = Supply.of(region, depots, lost)
  @nothing.set(lost, supply.nothing)
  @not_within.set(lost, supply.beyond + supply.nothing)
}
