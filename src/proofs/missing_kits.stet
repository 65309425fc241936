// Why people get nothing if their island has too few kits.
part of missing_kits

spec fn kits_on(region: Region, kits: [Int]) -> [Int] {
  totals(kits, region.islands.of_site, region.islands.people.size, region.sites.size)
}

spec fn needs_on(region: Region, needs: [Int]) -> [Int] {
  totals(needs, region.islands.of_village, region.islands.people.size, region.villages.size)
}

// Whether that's how many more people than kits there are on each island.
spec fn are_missing(missing: [Int], region: Region, kits: [Int]) -> Bool {
  missing.size == region.islands.people.size and every island, count in missing {
    count == region.islands.people[island] - kits_on(region, kits)[island]
  }
}

spec fn exact(counts: [i128]) -> [Int] { counts.map(count => Int(count)) }

proof fn all_are_missing(region: Region) {
  claim are_missing(region.islands.people, region, full_depots(region, [], none))
}

// What's missing on each island once one site's kits have changed.
proof fn site_changes(missing: [Int], region: Region, before: [Int], after: [Int], site: Size) {
  require before.size == region.sites.size, after.size == before.size, site < before.size
  require every other, held in after { other == site or held == before[other] }
  require are_missing(missing, region, before)

  claim region.islands.of_site.get(site) is some(island)
    and island < missing.size
    and are_missing(
      missing.with_item_at(island, missing[island] + before[site] - after[site]),
      region,
      after,
    )

  one_total_changes(before, region.islands.of_site, missing.size, before.size, site, after[site])
}

// A delivery takes as much from an island's needs as from its kits.
proof fn no_kit_leaves(region: Region, kits: [Int], count: Int) {
  spec now = replay(region, kits, count)

  require kits.size == region.sites.size, 0 <= count <= region.deliveries.size

  claim every island, people in region.islands.people {
    needs_on(region, now.needs)[island] - kits_on(region, now.left)[island]
      == people - kits_on(region, kits)[island]
  }

  if count > 0 {
    no_kit_leaves(region, kits, count - 1)
    before = replay(region, kits, count - 1)
    trip = region.deliveries[count - 1]
    islands = region.islands
    if trip.village < before.needs.size and trip.site < kits.size {
      one_total_changes(
        before.needs,
        islands.of_village,
        islands.people.size,
        region.villages.size,
        trip.village,
        now.needs[trip.village],
      )
      one_total_changes(
        before.left,
        islands.of_site,
        islands.people.size,
        region.sites.size,
        trip.site,
        now.left[trip.site],
      )
    }
  }
}

proof fn missing_kits_are_missed(missing: [Int], region: Region, depots: [Size], lost: Size?) {
  spec kits = full_depots(region, depots, lost)

  require are_missing(missing, region, kits)

  claim missing.sum(count => max(count, 0)) <= lacking(region, depots, lost, :nothing)

  end = replay(region, kits, region.deliveries.size)
  ledger.nothing_is_lost(region, kits, region.deliveries.size)
  no_kit_leaves(region, kits, region.deliveries.size)
  totals_add_up(end.needs, region.islands.of_village, missing.size, region.villages.size)
  totals_add_up(end.left, region.islands.of_site, missing.size, region.sites.size)
  prove every island, count in missing { max(count, 0) <= needs_on(region, end.needs)[island] }
  prove missing.sum(count => max(count, 0)) <= needs_on(region, end.needs).sum()
}

proof fn lost_kits_are_missed(missing: [Int], region: Region, depots: [Size], lost: Size) {
  spec kits = full_depots(region, depots, none)

  require are_missing(missing, region, kits), depots.has(lost), lost < region.sites.size

  claim region.islands.of_site.get(lost) is some(island)
    and missing.get(island) is some(before)
    and missing.sum(count => max(count, 0))
        - max(before, 0)
        + max(before + ledger.room(region, lost), 0)
      <= lacking(region, depots, lost, :nothing)

  site_changes(missing, region, kits, full_depots(region, depots, lost), lost)
  at = region.islands.of_site[lost]
  missing_kits_are_missed(missing.with_item_at(at, missing[at] + kits[lost]), region, depots, lost)
}
