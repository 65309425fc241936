// The charity's rule for who is supplied, for claims.
import ./delivery { Delivery }
import ./region { Region }

// How things stand after some of the deliveries.
pub spec data Ledger {
  needs: List<Int>,  // the people in each village who have no kit
  left: List<Int>,   // the kits at each site
  within: Int,       // the people who got one within the limit
  beyond: Int,       // and beyond it
}

// The kits that each site can hand out in a situation. A kit for everyone is as good as no limit.
pub spec fn full_depots(region: Region, depots: [Size], lost: Size?) -> [Int] {
  claim result.size == region.sites.size and every held in result { held >= 0 }

  range_list(0, region.sites.size).map(site => {
    if depots.has(site) and lost != site { room(region, site) } else { 0 }
  })
}

pub spec fn room(region: Region, site: Int) -> Int {
  region.sites.get(site)?.capacity else people(region)
}

pub spec fn people(region: Region) -> Int { region.villages.sum(village => village.population) }

// How a situation ends.
pub spec fn outcome(region: Region, depots: [Size], lost: Size?) -> Ledger {
  replay(region, full_depots(region, depots, lost), region.deliveries.size)
}

// Makes the first `count` deliveries, when each site starts with that many kits.
pub spec fn replay(region: Region, kits: [Int], count: Int) -> Ledger {
  claim result.needs.size == region.villages.size and result.left.size == kits.size

  if not 0 < count <= region.deliveries.size {
    needs = region.villages.map(village => Int(village.population))
    return Ledger { needs, left: kits, within: 0, beyond: 0 }
  }

  deliver(region, replay(region, kits, count - 1), region.deliveries[count - 1])
}

spec fn deliver(region: Region, before: Ledger, trip: Delivery) -> Ledger {
  needed = before.needs.get(trip.village) else return before
  held = before.left.get(trip.site) else return before
  given = min(needed, held)
  Ledger {
    needs: before.needs.with_item_at(trip.village, needed - given),
    left: before.left.with_item_at(trip.site, held - given),
    within: before.within + if trip.minutes <= region.limit { given } else { 0 },
    beyond: before.beyond + if trip.minutes > region.limit { given } else { 0 },
  }
}

// What a person may go without: any kit, or one within the limit.
pub type Lack = nothing | not_within

pub spec fn lacking(region: Region, depots: [Size], lost: Size?, lack: Lack) -> Int {
  opaque

  claim result >= 0 by {
    nothing_is_lost(region, full_depots(region, depots, lost), region.deliveries.size)
  }

  match lack {
    :nothing => outcome(region, depots, lost).needs.sum()
    :not_within => people(region) - outcome(region, depots, lost).within
  }
}

// The three priorities for one lack, in order.
pub spec data LackRank { worst: Int = 0, usual: Int = 0, extra: Int = 0 }
pub LackRank is Ordered

pub spec fn LackRank.has_no_negatives(self) -> Bool { @worst >= 0 and @usual >= 0 and @extra >= 0 }

pub spec fn lack_rank(region: Region, depots: [Size], lack: Lack) -> LackRank {
  LackRank {
    worst: worst(region, depots, lack),
    usual: lacking(region, depots, none, lack),
    extra: extra(region, depots, lack),
  }
}

// How many more go without when a depot is lost than with none lost, added up over the depots.
pub spec fn extra(region: Region, depots: [Size], lack: Lack) -> Int {
  opaque

  claim result >= 0 by {
    prove every lost in depots {
      lacking(region, depots, lost, lack) >= lacking(region, depots, none, lack)
    } by {
      a_loss_never_helps(region, depots, lost, lack)
    }
  }

  depots.sum(lost => lacking(region, depots, lost, lack) - lacking(region, depots, none, lack))
}

// The most people who go without in any situation.
pub spec fn worst(region: Region, depots: [Size], lack: Lack) -> Int {
  worst_among(region, depots, depots, lack)
}

// The same, with no depot lost or with one of the `losses`.
pub spec fn worst_among(region: Region, depots: [Size], losses: [Size], lack: Lack) -> Int {
  claim result >= lacking(region, depots, none, lack)
  claim every lost in losses { result >= lacking(region, depots, lost, lack) }
  claim result == lacking(region, depots, none, lack)
    or any lost in losses { result == lacking(region, depots, lost, lack) }

  last = losses.last() else return lacking(region, depots, none, lack)
  others = worst_among(region, depots, losses[..losses.size - 1], lack)
  max(others, lacking(region, depots, last, lack))
}

// Each person and each kit is counted once, however many deliveries have been made.
pub proof fn nothing_is_lost(region: Region, kits: [Int], count: Int) {
  spec now = replay(region, kits, count)

  require every held in kits { held >= 0 }

  claim every needed in now.needs { needed >= 0 }
  claim every site, held in now.left { 0 <= held <= kits[site] }
  claim now.within >= 0 and now.beyond >= 0
  claim now.within + now.beyond + now.needs.sum() == people(region)
  claim every site, held in now.left { kits[site] - held <= now.within + now.beyond }

  if 0 < count <= region.deliveries.size { nothing_is_lost(region, kits, count - 1) }
}

// Why it's safe to stop once everyone who will get a kit has one.
pub proof fn is_finished(region: Region, kits: [Int], count: Int, later: Int) {
  spec now = replay(region, kits, count)
  spec end = replay(region, kits, later)

  require every held in kits { held >= 0 }
  require 0 <= count <= later <= region.deliveries.size

  claim end == now or end.needs.sum() < now.needs.sum()

  if later > count {
    nothing_is_lost(region, kits, later - 1)
    is_finished(region, kits, count, later - 1)
  }
}

pub proof fn lack_rank_ignores_order(region: Region, one: [Size], other: [Size], lack: Lack) {
  require is_permutation(one, other)
  claim lack_rank(region, one, lack) == lack_rank(region, other, lack)

  prove every site in one { other.has(site) }
  prove every site in other { one.has(site) }
  prove every lost: Size? {
    lacking(region, one, lost, lack) == lacking(region, other, lost, lack)
  }
}

pub proof fn a_loss_never_helps(region: Region, depots: [Size], lost: Size, lack: Lack) {
  claim lacking(region, depots, lost, lack) >= lacking(region, depots, none, lack)

  fewer = full_depots(region, depots, lost)
  more_kits_never_hurt(region, fewer, full_depots(region, depots, none), region.deliveries.size)
}

pub proof fn more_depots_never_hurt(
  region: Region,
  fewer: [Size],
  more: [Size],
  lost: Size?,
  lack: Lack,
) {
  require every site in fewer { more.has(site) }
  claim lacking(region, more, lost, lack) <= lacking(region, fewer, lost, lack)

  kits = full_depots(region, fewer, lost)
  more_kits_never_hurt(region, kits, full_depots(region, more, lost), region.deliveries.size)
}

proof fn more_kits_never_hurt(region: Region, fewer: [Int], more: [Int], count: Int) {
  spec poor = replay(region, fewer, count)
  spec rich = replay(region, more, count)

  require fewer.size == more.size and every site, held in fewer { 0 <= held <= more[site] }

  claim every village, needed in rich.needs { needed <= poor.needs[village] }
  claim every site, held in rich.left { held >= poor.left[site] }
  claim rich.needs.sum() <= poor.needs.sum()
  claim rich.within >= poor.within

  if 0 < count <= region.deliveries.size {
    more_kits_never_hurt(region, fewer, more, count - 1)
    nothing_is_lost(region, fewer, count)
    nothing_is_lost(region, more, count)
    quick_trips_come_first(region, fewer, count)
  }
}

proof fn quick_trips_come_first(region: Region, kits: [Int], count: Int) {
  require 0 < count <= region.deliveries.size
  claim if region.deliveries[count - 1].minutes <= region.limit {
    replay(region, kits, count).beyond == 0
  }

  if count > 1 { quick_trips_come_first(region, kits, count - 1) }
}

// Why a site needs no more kits than it would hand out if it were full, and why any others that it
// has room for change nothing. A site that has room for a kit for everyone may hold any number.
pub proof fn fewer_will_do(region: Region, full: [Int], kits: [Int], count: Int) {
  spec plenty = replay(region, full, count)
  spec now = replay(region, kits, count)

  require kits.size == full.size and every held in full { held >= 0 }
  require every site, held in kits {
    full[site] - plenty.left[site] <= held and (held <= full[site] or full[site] >= people(region))
  }

  claim now.needs == plenty.needs and now.within == plenty.within and now.beyond == plenty.beyond
  claim every site, held in kits { held - now.left[site] == full[site] - plenty.left[site] }

  if 0 < count <= region.deliveries.size {
    nothing_is_lost(region, full, count - 1)
    fewer_will_do(region, full, kits, count - 1)
  }
}

// Once a trip has been made, its village needs no more kits or its site has none.
pub proof fn trip_is_settled(region: Region, kits: [Int], made: Int, count: Int) {
  spec now = replay(region, kits, count)

  require every held in kits { held >= 0 }
  require 0 <= made < count <= region.deliveries.size
  require region.deliveries[made].village < region.villages.size
    and region.deliveries[made].site < kits.size

  claim now.needs[region.deliveries[made].village] == 0
    or now.left[region.deliveries[made].site] == 0

  nothing_is_lost(region, kits, count - 1)
  if made < count - 1 { trip_is_settled(region, kits, made, count - 1) }
}

// Nobody gets nothing while a remaining depot that they can reach has capacity to spare.
pub proof fn no_kit_is_held_back(
  region: Region,
  depots: [Size],
  lost: Size?,
  depot: Size,
  village: Size,
) {
  spec end = outcome(region, depots, lost)

  require region.has_every_delivery()
  require depots.has(depot), depot != lost, region.time(depot, village) is not none

  claim end.needs[village] == 0
    or (region.sites[depot].capacity is not none and end.left[depot] == 0)

  full = full_depots(region, depots, lost)
  nothing_is_lost(region, full, region.deliveries.size)
  if region.deliveries.find_where(trip => trip.site == depot and trip.village == village)
      is some(made) {
    trip_is_settled(region, full, made, region.deliveries.size)
  }
}
