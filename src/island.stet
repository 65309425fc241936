// The parts of a region that no kit can leave. The mainland counts as one of them.
part proofs/island

import ./delivery { Delivery }
import ./floor { Tally }
import ./ledger { full_depots, lacking, replay }
import ./region { Region }
import ./survey { Village }

pub data Islands {
  of_village: List<Size>,  // the number of each village's island
  of_site: List<Size>,     // and of each site's
  people: List<Int>,       // on the island with each number
}

// Whether every place is on an island, no trip leaves one, and their people are counted rightly.
pub spec fn Islands.are_for(self, villages: [Village], sites: Int, deliveries: [Delivery]) -> Bool {
  opaque

  @of_village.size == villages.size
    and @of_site.size == sites
    and (every island in @of_village { island < @people.size })
    and (every island in @of_site { island < @people.size })
    and (every trip in deliveries {
      if @of_village.get(trip.village) is some(to) and @of_site.get(trip.site) is some(from) {
        to == from
      }
    })
    and @people == totals(populations(villages), @of_village, @people.size, villages.size)
}

// An island takes the number of its first site. Places with no trips share the number after those.
pub fn Islands.new(villages: [Village], sites: Size, deliveries: [Delivery]) -> Islands {
  claim result.are_for(villages, sites, deliveries)

  var of_village = List.filled(villages.size, sites), of_site = List.filled(sites, sites)
  for trip in deliveries {
    of_village[trip.village] = min(of_village[trip.village], trip.site)
  }

  for trip in deliveries { of_site[trip.site] = of_village[trip.village] }

  // By road, a site reaches all of its island. If a table says otherwise, it's taken as one island.
  if deliveries.any(trip => of_village[trip.village] != of_site[trip.site]) {
    of_village = List.filled(villages.size, sites)
    of_site = List.filled(sites, sites)
  }

  var people = List.filled(sites + 1, 0)
  for at, village in villages { people[of_village[at]] += village.population }

  Islands { of_village, of_site, people }
}

// Counts the people whose island has too few kits for them, without handing any out. If the times
// come from roads, those are all of the people with nothing.
pub fn short_of_kits(region: Region, depots: [Size]) -> Tally {
  proved require region.are_different_sites(depots)
  claim result.losses.size == region.sites.size
  claim result.usual <= lacking(region, depots, none, :nothing)
  claim every site, people in result.losses { people <= lacking(region, depots, site, :nothing) }

  // The kits that each island lacks, which is negative if it has some to spare.
  var missing = region.islands.people.map(people => i128(people))
  proof all_are_missing(region)
  for at, depot in depots {
    invariant are_missing(exact(missing), region, full_depots(region, depots[..at], none))

    proof site_changes(
      exact(missing),
      region,
      full_depots(region, depots[..at], none),
      full_depots(region, depots[..at + 1], none),
      depot,
    )
    missing[region.islands.of_site[depot]] -= region.room(depot)
  }

  usual = missing.sum(kits => max(kits, 0))
  proof missing_kits_are_missed(exact(missing), region, depots, none)

  var losses = List.filled(region.sites.size, 0)
  for depot in depots {
    before = missing[region.islands.of_site[depot]]
    proof lost_kits_are_missed(exact(missing), region, depots, depot)
    losses[depot] = Int(usual - max(before, 0) + max(before + region.room(depot), 0))
  }

  Tally { usual: Int(usual), losses }
}
