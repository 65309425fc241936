// How many kits to put in each depot.
import ./plan { Plan }
import ./supply { Supply }

// Every situation that a plan faces.
pub type Outlook {
  pub readonly usual: Supply,       // with no depot lost
  pub readonly losses: List<Loss>,  // one for each depot, in the order of the sites
}

pub data Loss { depot: Size, supply: Supply }

pub data Stock {
  kits: Int,         // the most that the depot hands out in any situation
  when_lost: Size?,  // the first depot whose loss calls for that many, unless it's the usual number
}

pub fn Outlook.of(plan: Plan) -> Outlook {
  var losses = List<Loss>()
  for depot in plan.depots.sorted() {
    losses.push(Loss { depot, supply: Supply.of(plan.region, plan.depots, lost: depot) })
  }

  Outlook { usual: Supply.of(plan.region, plan.depots, lost: none), losses }
}

pub fn Outlook.stock(self, depot: Size) -> Stock {
  var stock = Stock { kits: @usual.handed_out[depot], when_lost: none }
  for loss in @losses {
    kits = loss.supply.handed_out[depot]
    if kits > stock.kits { stock = Stock { kits, when_lost: loss.depot } }
  }

  stock
}

// Several depots may each hold a kit for the same person, so this may not fit in an Int.
pub fn Outlook.total_stock(self) -> i128 { @losses.sum(loss => i128(@stock(loss.depot).kits)) }
