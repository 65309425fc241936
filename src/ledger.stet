// The charity's rule for who is supplied, for claims.
import ./delivery { Delivery }
import ./region { Region }

// How things stand after some of the deliveries.
pub spec data Ledger {
  needs: List<Int>,  // the people in each village who have no kit
  left: List<Int>,   // the kits at each site
  within: Int,       // the people who got one within the limit
  beyond: Int,       // and beyond it
}

// The kits that each site can hand out in a situation. A kit for everyone is as good as no limit.
pub spec fn full_depots(region: Region, depots: [Size], lost: Size?) -> [Int] {
  range_list(0, region.sites.size).map(site => {
    if depots.has(site) and lost != site { room(region, site) } else { 0 }
  })
}

pub spec fn room(region: Region, site: Int) -> Int {
  region.sites.get(site)?.capacity else people(region)
}

pub spec fn people(region: Region) -> Int { region.villages.sum(village => village.population) }

// How a situation ends.
pub spec fn outcome(region: Region, depots: [Size], lost: Size?) -> Ledger {
  replay(region, full_depots(region, depots, lost), region.deliveries.size)
}

// Makes the first `count` deliveries, when each site starts with that many kits.
pub spec fn replay(region: Region, kits: [Int], count: Int) -> Ledger {
  claim result.needs.size == region.villages.size and result.left.size == kits.size

  if not 0 < count <= region.deliveries.size {
    needs = region.villages.map(village => Int(village.population))
    return Ledger { needs, left: kits, within: 0, beyond: 0 }
  }

  deliver(region, replay(region, kits, count - 1), region.deliveries[count - 1])
}

spec fn deliver(region: Region, before: Ledger, trip: Delivery) -> Ledger {
  needed = before.needs.get(trip.village) else return before
  held = before.left.get(trip.site) else return before
  given = min(needed, held)
  Ledger {
    needs: before.needs.with_item_at(trip.village, needed - given),
    left: before.left.with_item_at(trip.site, held - given),
    within: before.within + if trip.minutes <= region.limit { given } else { 0 },
    beyond: before.beyond + if trip.minutes > region.limit { given } else { 0 },
  }
}

// What a person may go without: any kit, or one within the limit.
pub type Lack = nothing | not_within

pub spec fn lacking(region: Region, depots: [Size], lost: Size?, lack: Lack) -> Int {
  opaque

  match lack {
    :nothing => outcome(region, depots, lost).needs.sum()
    :not_within => people(region) - outcome(region, depots, lost).within
  }
}

// The most people who go without in any situation.
pub spec fn worst(region: Region, depots: [Size], lack: Lack) -> Int {
  worst_among(region, depots, depots, lack)
}

// The same, with no depot lost or with one of the `losses`.
pub spec fn worst_among(region: Region, depots: [Size], losses: [Size], lack: Lack) -> Int {
  claim result >= lacking(region, depots, none, lack)
  claim every lost in losses { result >= lacking(region, depots, lost, lack) }
  claim result == lacking(region, depots, none, lack)
    or any lost in losses { result == lacking(region, depots, lost, lack) }

  last = losses.last() else return lacking(region, depots, none, lack)
  others = worst_among(region, depots, losses[..losses.size - 1], lack)
  max(others, lacking(region, depots, last, lack))
}
