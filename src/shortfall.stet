// How badly a plan supplies people at worst.
import ./plan { Plan }
import ./supply { Supply }

// Both fields count people, and each has its own worst situation. Lower is better, and the first
// outweighs the second.
pub data Shortfall {
  nothing: Int = 0,     // get no kit
  not_within: Int = 0,  // get no kit within the limit
}

pub Shortfall is Ordered

// There's none unless the stock is being planned.
pub fn Shortfall.of(plan: Plan) -> Shortfall {
  if not plan.region.plans_stock { return Shortfall {} }

  var worst = Shortfall {}.including(Supply.of(plan.region, plan.depots, lost: none))
  for depot in plan.depots {
    worst = worst.including(Supply.of(plan.region, plan.depots, lost: depot))
  }

  worst
}

fn Shortfall.including(self, situation: Supply) -> Shortfall {
  Shortfall {
    nothing: max(@nothing, situation.nothing),
    not_within: max(@not_within, situation.beyond + situation.nothing),
  }
}
