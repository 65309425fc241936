// How badly a plan supplies people at worst.
import ./plan { Plan }
import ./supply { Supply }

// Both fields count people, and each has its own worst situation. Lower is better, and the first
// outweighs the second.
pub data Shortfall {
  nothing: Int = 0,     // get no kit
  not_within: Int = 0,  // get no kit within the limit
}

pub Shortfall is Ordered

// There's none unless the stock is being planned.
pub fn Shortfall.of(plan: Plan) -> Shortfall {
  if not plan.region.plans_stock { return Shortfall {} }

  var worst = Shortfall {}.including(Supply.of(plan.region, plan.depots, lost: none))
  for depot in plan.depots {
    worst = worst.including(Supply.of(plan.region, plan.depots, lost: depot))
  }

  worst
}

// Returns the plan's shortfall, or none as soon as one situation shows that it doesn't beat the
// bar. Most plans fail by the same few losses, so those are tried first. `blame` counts how many
// plans the loss of each site has ruled out, and only affects the speed.
pub fn Shortfall.if_it_beats(
  plan: Plan,
  bar: Shortfall,
  wins_tie: Bool,
  edit blame: [Int],
) -> Shortfall? {
  var worst = Shortfall {}
  if not worst.beats(bar, wins_tie) { return none }
  if not plan.region.plans_stock { return worst }

  for depot in plan.depots.sorted_by(depot => -blame[depot]) {
    worst = worst.including(Supply.of(plan.region, plan.depots, lost: depot))
    if not worst.beats(bar, wins_tie) {
      blame[depot] += 1
      return none
    }
  }

  worst = worst.including(Supply.of(plan.region, plan.depots, lost: none))
  if worst.beats(bar, wins_tie) { worst } else { none }
}

fn Shortfall.beats(self, bar: Shortfall, wins_tie: Bool) -> Bool {
  self < bar or (wins_tie and self == bar)
}

fn Shortfall.including(self, situation: Supply) -> Shortfall {
  Shortfall {
    nothing: max(@nothing, situation.nothing),
    not_within: max(@not_within, situation.beyond + situation.nothing),
  }
}
