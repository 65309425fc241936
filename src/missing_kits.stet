// Who has to get nothing, because their island has too few kits.
part proofs/missing_kits

import ./headcount { Headcount }
import ./island { one_total_changes, totals, totals_add_up }
import ./ledger { full_depots, lacking, replay }
import ./region { Region }

// Counts them without handing out any kits. If the times come from roads, they are all of the
// people with nothing.
pub fn people_without(region: Region, depots: [Size]) -> Headcount {
  proved require region.are_different_sites(depots)
  claim result.losses.size == region.sites.size
  claim result.usual <= lacking(region, depots, none, :nothing)
  claim every site, people in result.losses { people <= lacking(region, depots, site, :nothing) }

  // The kits that each island lacks, which is negative if it has some to spare.
  var missing = region.islands.people.map(people => i128(people))
  proof all_are_missing(region)
  for at, depot in depots {
    invariant are_missing(exact(missing), region, full_depots(region, depots[..at], none))

    proof site_changes(
      exact(missing),
      region,
      full_depots(region, depots[..at], none),
      full_depots(region, depots[..at + 1], none),
      depot,
    )
    missing[region.islands.of_site[depot]] -= region.room(depot)
  }

  usual = missing.sum(kits => max(kits, 0))
  proof missing_kits_are_missed(exact(missing), region, depots, none)

  var losses = List.filled(region.sites.size, 0)
  for depot in depots {
    before = missing[region.islands.of_site[depot]]
    proof lost_kits_are_missed(exact(missing), region, depots, depot)
    losses[depot] = Int(usual - max(before, 0) + max(before + region.room(depot), 0))
  }

  Headcount { usual: Int(usual), losses }
}
