// What the search's proofs need, apart from the claims that its callers rely on.
part of search

spec fn Standing.rank(self) -> Rank {
  Rank {
    supply: @shortfall.rank(),
    exposed: @score.part(:exposed),
    out_of_reach: @score.part(:out_of_reach),
    no_primary: @score.part(:no_primary),
    primary_time: @score.part(:primary_time),
    no_backup: @score.part(:no_backup),
    backup_time: @score.part(:backup_time),
    cost: @cost.units,
  }
}

spec fn Opening.is_for(self, current: Plan) -> Bool {
  not current.depots.has(@site) and @score.is_for(current.region, current.depots + [@site])
}

// Whether there's a rightly scored opening for each site that the plan has closed.
spec fn are_openings(openings: [Opening], current: Plan) -> Bool {
  (every opening in openings { opening.is_for(current) })
    and every site in 0..current.region.sites.size {
      current.depots.has(site) or any opening in openings { opening.site == site }
    }
}

// Whether those openings can be tried with `rest` in place of the current plan.
spec fn can_try(openings: [Opening], rest: Plan, current: Plan) -> Bool {
  identical(rest.region, current.region)
    and are_openings(openings, current)
    and every opening in openings { not rest.depots.has(opening.site) }
}

spec fn are_dropped(dropped: [Size], depots: [Size], old_plan: Plan) -> Bool {
  (every village in dropped { is_dropped(village, depots, old_plan) })
    and every village in 0..old_plan.region.villages.size {
      if is_dropped(village, depots, old_plan) { dropped.has(village) }
    }
}

spec fn is_dropped(village: Int, depots: [Size], old_plan: Plan) -> Bool {
  region = old_plan.region
  (region.covers(old_plan.depots, village) and not region.covers(depots, village))
    or (region.connects(old_plan.depots, village) and not region.connects(depots, village))
}

spec fn are_moved(moved: [Size], rest: Plan, current: Plan) -> Bool {
  moved == range_list(0, rest.assignments.size).filter(village => is_moved(village, rest, current))
}

spec fn is_moved(village: Int, rest: Plan, current: Plan) -> Bool {
  rest.assignments.get(village) != current.assignments.get(village)
}

// How much a village's share of a measure grows from one list of depots to another.
spec fn change(region: Region, from: [Size], to: [Size], village: Int, measure: Measure) -> Int {
  share(region, to, village, measure) - share(region, from, village, measure)
}

// Why `exchange_score` may skip every village whose assignment the closing left alone.
proof fn only_moved_villages_change(
  rest: Plan,
  current: Plan,
  site: Size,
  moved: [Size],
  measure: Measure,
) {
  spec from = current.depots + [site]
  spec to = rest.depots + [site]

  require identical(rest.region, current.region), are_moved(moved, rest, current)
  require not rest.depots.has(site), not current.depots.has(site)

  claim priorities.total(rest.region, to, measure)
    == priorities.total(rest.region, from, measure)
      + moved.sum(village => change(rest.region, from, to, village, measure))

  prove every village in 0..rest.assignments.size {
    if not is_moved(village, rest, current) { change(rest.region, from, to, village, measure) == 0 }
  } by {
    nearest = rest.assignments[village].offered(site, rest.region.time(site, village))
    share_is_scored(rest.region, from, village, nearest)
    share_is_scored(rest.region, to, village, nearest)
  }

  villages = range_list(0, rest.assignments.size)
  prove moved.sum(village => change(rest.region, from, to, village, measure))
    == villages
      .filter(village => is_moved(village, rest, current))
      .sum(village => change(rest.region, from, to, village, measure))
  prove moved.sum(village => change(rest.region, from, to, village, measure))
    == villages.sum(village => change(rest.region, from, to, village, measure))
  prove villages.sum(village => change(rest.region, from, to, village, measure))
    == priorities.total(rest.region, to, measure) - priorities.total(rest.region, from, measure)
}

// Why there's no need to try closing a committed depot.
proof fn commitment_stays(depot: Size, current: Plan, old_plan: Plan) {
  spec rest = current.depots.filter(other => other != depot)

  require identical(current.region, old_plan.region)
  require current.depots.has(depot) and current.region.sites[depot].is_committed

  claim no_exchange_beats(rank_of(current), rest, current, old_plan)
}
