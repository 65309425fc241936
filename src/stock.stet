// How many kits to put in each depot.
import ./ledger { full_depots, replay }
import ./pallet { Order, Pallet }
import ./plan { Plan }
import ./region { Region }
import ./supply { Supply }

// Every situation that a plan faces.
pub type Outlook {
  pub readonly depots: List<Size>,      // in the order of the sites
  pub readonly usual: Supply,           // with no depot lost
  pub readonly losses: List<Loss>,      // one for each depot
  pub readonly fewest_within: Int,      // the people supplied within the limit, at worst
  pub readonly most_with_nothing: Int,  // the people with nothing, at worst
}

pub data Loss { depot: Size, supply: Supply }

pub data Stock {
  kits: Int,         // the most that the depot hands out in any situation
  when_lost: Size?,  // the first depot whose loss calls for that many, unless it's the usual number
}

pub spec fn Outlook.is_for(self, plan: Plan) -> Bool {
  @usual.is_for(plan.region, plan.depots, none)
    and @depots == plan.depots.sorted()
    and @losses.map(loss => loss.depot) == @depots
    and every loss in @losses { loss.supply.is_for(plan.region, plan.depots, loss.depot) }
}

pub fn Outlook.of(plan: Plan) -> Outlook {
  claim result.is_for(plan)
  claim result.most_with_nothing == ledger.worst(plan.region, plan.depots, :nothing)
  claim result.fewest_within
    == ledger.people(plan.region) - ledger.worst(plan.region, plan.depots, :not_within)

  depots = plan.depots.sorted()
  usual = Supply.of(plan.region, plan.depots, lost: none)
  var losses = List<Loss>(), fewest_within = usual.within, most_with_nothing = usual.nothing
  for at, depot in depots {
    spec done = depots[..at]

    invariant most_with_nothing == ledger.worst_among(plan.region, plan.depots, done, :nothing)
    invariant ledger.people(plan.region) - fewest_within
      == ledger.worst_among(plan.region, plan.depots, done, :not_within)

    supply = Supply.of(plan.region, plan.depots, lost: depot)
    fewest_within = min(fewest_within, supply.within)
    most_with_nothing = max(most_with_nothing, supply.nothing)
    losses.push(Loss { depot, supply })
  }

  Outlook { depots, usual, losses, fewest_within, most_with_nothing }
}

// Whether that's the most kits that the site hands out in any situation.
pub spec fn Outlook.is_most(self, site: Int, kits: Int) -> Bool {
  @usual.given_by(site) <= kits
    and (every loss in @losses { loss.supply.given_by(site) <= kits })
    and (@usual.given_by(site) == kits
      or any loss in @losses { loss.supply.given_by(site) == kits })
}

pub fn Outlook.stock(self, depot: Size) -> Stock {
  claim @is_most(depot, result.kits)

  var stock = Stock { kits: @usual.handed_out[depot], when_lost: none }
  for loss in @losses {
    kits = loss.supply.handed_out[depot]
    if kits > stock.kits { stock = Stock { kits, when_lost: loss.depot } }
  }

  stock
}

// Whether the site has room for that many kits, and hands out no more in any situation.
pub spec fn Outlook.is_ample(self, region: Region, site: Int, kits: Int) -> Bool {
  @usual.given_by(site) <= kits
    and (every loss in @losses { loss.supply.given_by(site) <= kits })
    and if region.sites.get(site)?.capacity is some(most) { kits <= most }
}

pub fn Outlook.order(self, region: Region, depot: Size, pallet: Pallet) -> Order {
  claim result == pallet.order(@stock(depot).kits, region.sites[depot].capacity)
  claim @is_ample(region, depot, result.stock)

  pallet.order(@stock(depot).kits, region.sites[depot].capacity)
}

// Several depots may each hold a kit for the same person, so this may not fit in an Int.
pub fn Outlook.total_stock(self, region: Region, pallet: Pallet) -> i128 {
  @depots.sum(depot => @order(region, depot, pallet).stock)
}

// No depot's stock exceeds its capacity.
pub proof fn stock_fits(plan: Plan, outlook: Outlook, depot: Size, kits: Int) {
  require outlook.is_for(plan), plan.depots.has(depot), outlook.is_most(depot, kits)
  claim kits <= ledger.room(plan.region, depot)
  claim if plan.region.sites[depot].capacity is some(most) { kits <= most }
  claim outlook.is_ample(plan.region, depot, kits)

  prove every lost: Size? {
    full_depots(plan.region, plan.depots, lost)[depot]
        - ledger.outcome(plan.region, plan.depots, lost).left[depot]
      <= ledger.room(plan.region, depot)
  } by {
    ledger.nothing_is_lost(
      plan.region,
      full_depots(plan.region, plan.depots, lost),
      plan.region.deliveries.size,
    )
  }
}

// Whichever depot is lost, if each of the others holds only its stock, rounded or not, then as many
// people in each village are supplied as if they were full, and as many of them within the limit.
pub proof fn stock_is_enough(plan: Plan, outlook: Outlook, lost: Size?, kits: [Int]) {
  spec region = plan.region
  spec counted = ledger.outcome(region, plan.depots, lost)
  spec stocked = replay(region, kits, region.deliveries.size)

  require outlook.is_for(plan), kits.size == region.sites.size
  require if lost is some(depot) { plan.depots.has(depot) }
  require every site, held in kits {
    if plan.depots.has(site) and site != lost {
      outlook.is_ample(region, site, held)
    } else {
      held == 0
    }
  }

  claim stocked.needs == counted.needs and stocked.within == counted.within

  full = full_depots(region, plan.depots, lost)
  ledger.nothing_is_lost(region, full, region.deliveries.size)
  supply = outlook.losses.first_where(loss => loss.depot == lost)?.supply else outlook.usual
  prove supply.is_for(region, plan.depots, lost)  // The stock allowed for this very situation.
  ledger.fewer_will_do(region, full, kits, region.deliveries.size)
}
