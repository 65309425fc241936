// How badly a plan supplies people at worst.
import ./ledger { worst_among }
import ./plan { Plan }
import ./priorities { rank_of }
import ./supply { Supply }

// Both fields count people, and each has its own worst situation. Lower is better, and the first
// outweighs the second.
pub data Shortfall {
  nothing: Int = 0,     // get no kit
  not_within: Int = 0,  // get no kit within the limit
}

pub Shortfall is Ordered

// There's no shortfall unless the stock is being planned.
pub spec fn shortfall_of(plan: Plan) -> (Int, Int) { (rank_of(plan).0, rank_of(plan).1) }

pub spec fn Shortfall.counts(self) -> (Int, Int) { (@nothing, @not_within) }

// Whether it's the plan's worst, with no depot lost or with one of the `losses`.
spec fn Shortfall.is_worst_among(self, plan: Plan, losses: [Size]) -> Bool {
  @nothing == worst_among(plan.region, plan.depots, losses, :nothing)
    and @not_within == worst_among(plan.region, plan.depots, losses, :not_within)
}

pub fn Shortfall.of(plan: Plan) -> Shortfall {
  claim result.counts() == shortfall_of(plan)

  if not plan.region.plans_stock { return Shortfall {} }

  var worst = Shortfall {}.including(Supply.of(plan.region, plan.depots, lost: none))
  for at, depot in plan.depots {
    invariant worst.is_worst_among(plan, plan.depots[..at])

    worst = worst.including(Supply.of(plan.region, plan.depots, lost: depot))
  }

  worst
}

// Returns the plan's shortfall, or none as soon as one situation shows that it doesn't beat the
// bar. Most plans fail by the same few losses, so those are tried first. `blame` counts how many
// plans the loss of each site has ruled out, and only affects the speed.
pub fn Shortfall.if_it_beats(
  plan: Plan,
  bar: Shortfall,
  wins_tie: Bool,
  edit blame: [Int],
) -> Shortfall? {
  claim if result is some(found) { found.counts() == shortfall_of(plan) }
  claim (result is not none)
    == (shortfall_of(plan) < bar.counts() or (wins_tie and shortfall_of(plan) == bar.counts()))

  var worst = Shortfall {}
  if not worst.beats(bar, wins_tie) { return none }
  if not plan.region.plans_stock { return worst }

  losses = plan.depots.sorted_by(depot => -blame[depot])
  for at, depot in losses {
    invariant worst.nothing <= shortfall_of(plan).0 and worst.not_within <= shortfall_of(plan).1
    invariant every tried in losses[..at] {
      worst.nothing >= ledger.lacking(plan.region, plan.depots, tried, :nothing)
        and worst.not_within >= ledger.lacking(plan.region, plan.depots, tried, :not_within)
    }

    worst = worst.including(Supply.of(plan.region, plan.depots, lost: depot))
    if not worst.beats(bar, wins_tie) {
      blame[depot] += 1
      return none
    }
  }

  worst = worst.including(Supply.of(plan.region, plan.depots, lost: none))
  if worst.beats(bar, wins_tie) { worst } else { none }
}

fn Shortfall.beats(self, bar: Shortfall, wins_tie: Bool) -> Bool {
  self < bar or (wins_tie and self == bar)
}

fn Shortfall.including(self, situation: Supply) -> Shortfall {
  Shortfall {
    nothing: max(@nothing, situation.nothing),
    not_within: max(@not_within, situation.beyond + situation.nothing),
  }
}
