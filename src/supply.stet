// Who gets a kit in one situation: with no depot lost, or with one.
import ./ledger { Ledger, full_depots, outcome, replay }
import ./missing_kits
import ./region { Region }

// The first three fields count people.
pub data Supply {
  within: Int,  // get a kit within the limit
  beyond: Int,  // get one, but from further away
  nothing: Int,
  handed_out: List<Int>,  // kits, by each site
}

pub spec fn Supply.given_by(self, site: Int) -> Int { @handed_out.get(site) else 0 }

pub spec fn Supply.agrees_with(self, kits: [Int], end: Ledger) -> Bool {
  @within == end.within
    and @beyond == end.beyond
    and @nothing == end.needs.sum()
    and @handed_out.size == kits.size
    and end.left.size == kits.size
    and every site, given in @handed_out { given == kits[site] - end.left[site] }
}

// Whether every figure is the one that the charity's rule gives for this situation.
pub spec fn Supply.is_for(self, region: Region, depots: [Size], lost: Size?) -> Bool {
  @agrees_with(full_depots(region, depots, lost), outcome(region, depots, lost))
}

pub fn Supply.of(region: Region, depots: [Size], lost: Size?) -> Supply {
  proved require region.are_different_sites(depots)
  claim result.is_for(region, depots, lost)
  claim result.nothing == ledger.lacking(region, depots, lost, :nothing)
  claim result.beyond + result.nothing == ledger.lacking(region, depots, lost, :not_within)

  // Each person is counted exactly once.
  claim result.within >= 0 and result.beyond >= 0 and result.nothing >= 0
  claim result.within + result.beyond + result.nothing == ledger.people(region)

  var kits = List.filled(region.sites.size, 0)
  for at, depot in depots {
    invariant kits == full_depots(region, depots[..at], lost)

    if depot != lost { kits[depot] = region.room(depot) }
  }

  proof ledger.nothing_is_lost(region, kits, region.deliveries.size)
  hand_out(region, kits, hopeless: missing_kits.people_without(region, depots).get(lost))
}

// Makes the region's deliveries in order, when each site starts with that many kits. It's known
// that `hopeless` people will get nothing, so it can stop once all the others have a kit.
fn hand_out(region: Region, kits: [Int], hopeless: Int) -> Supply {
  proved require every held in kits { held >= 0 }
  proved require hopeless <= replay(region, kits, region.deliveries.size).needs.sum()
  claim result.agrees_with(kits, replay(region, kits, region.deliveries.size))

  var needs = region.villages.map(village => Int(village.population)), left = copy kits
  var within = 0, beyond = 0, nothing = region.population()
  for at, delivery in region.deliveries {
    invariant replay(region, kits, at) == Ledger { needs, left, within, beyond }
    invariant nothing == needs.sum()

    given = min(needs[delivery.village], left[delivery.site])
    if given == 0 { continue }

    needs[delivery.village] -= given
    left[delivery.site] -= given
    nothing -= given
    if delivery.minutes <= region.limit { within += given } else { beyond += given }
    if nothing == hopeless {
      proof ledger.is_finished(region, kits, at + 1, region.deliveries.size)
      break
    }
  }

  handed_out = List.filled_by(kits.size, site => kits[site] - left[site])
  Supply { within, beyond, nothing, handed_out }
}
