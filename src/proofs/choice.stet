// What the proof of the best plan needs, apart from the claims that its callers rely on.
part of choice

spec fn is_rising(sites: [Size]) -> Bool {
  every later, site in sites {
    every earlier in 0..later { sites[earlier] < site }
  }
}

// Whether `other` is the depots and some of the undecided sites.
spec fn extends(other: [Size], depots: [Size], undecided: [Size]) -> Bool {
  (every depot in depots { other.has(depot) })
    and every site in other { depots.has(site) or undecided.has(site) }
}

// Whether it's also a plan that keeps the rules.
spec fn is_rival(other: [Size], depots: [Size], undecided: [Size], old_plan: Plan) -> Bool {
  extends(other, depots, undecided)
    and old_plan.region.are_different_sites(other)
    and old_plan.region.keeps_rules(other, old_plan.depots)
}

// Whether the depots have a better rank than the bar's, or the same rank with fewer of them.
spec fn clears(region: Region, depots: [Size], bar: Plan) -> Bool {
  (rank(region, depots), depots.size) < (rank_of(bar), bar.depots.size)
}

// Why it's enough to try each set of sites in one order.
proof fn order_is_ignored(region: Region, one: [Size], other: [Size]) {
  require region.are_different_sites(one), region.are_different_sites(other)
  require every site in one { other.has(site) }
  require every site in other { one.has(site) }
  claim rank(region, one) == rank(region, other) and one.size == other.size
  claim region.people_exposed(one, region.villages.size)
    == region.people_exposed(other, region.villages.size)

  priorities.exposed_is_total(region, one)
  ledger.lack_rank_ignores_order(region, one, other, :nothing)
  ledger.lack_rank_ignores_order(region, one, other, :not_within)  // Both lacks are in the rank.
  prove every measure: Measure { total(region, one, measure) == total(region, other, measure) } by {
    prove every village in 0..region.villages.size {
      share(region, one, village, measure) == share(region, other, village, measure)
    } by {
      nearest_two_is_unique(region, other, village, nearest_two(region, one, village))
    }
  }
}

// Why it's safe to give up on a plan as soon as it's over the budget.
proof fn part_costs_no_more(region: Region, some_sites: [Size], whole: [Size]) {
  require some_sites.all_distinct(site => site), every site in some_sites { whole.has(site) }
  claim some_sites.sum(site => region.price(site)) <= whole.sum(site => region.price(site))

  if some_sites.last() is some(last) and whole.find(last) is some(at) {
    part_costs_no_more(region, some_sites[..some_sites.size - 1], whole.without(at))
  }
}

proof fn best_is_local_best(plan: Plan, old_plan: Plan) {
  require is_allowed(plan, old_plan), is_best(plan, old_plan)
  claim is_local_best(plan, old_plan)

  prove every site in 0..plan.region.sites.size {
    if not plan.depots.has(site) {
      not search.beats(plan.depots + [site], rank_of(plan), old_plan)
    }
  } by {
    is_no_better(plan.depots + [site], plan, old_plan)
  }

  prove every depot in plan.depots {
    search.no_exchange_beats(
      rank_of(plan),
      plan.depots.filter(other => other != depot),
      plan,
      old_plan,
    )
  } by {
    rest = plan.depots.filter(other => other != depot)
    is_no_better(rest, plan, old_plan)
    prove every site in 0..plan.region.sites.size {
      if not plan.depots.has(site) { not search.beats(rest + [site], rank_of(plan), old_plan) }
    } by {
      is_no_better(rest + [site], plan, old_plan)
    }
  }
}

proof fn is_no_better(depots: [Size], plan: Plan, old_plan: Plan) {
  require is_best(plan, old_plan), old_plan.region.are_different_sites(depots)
  claim not search.beats(depots, rank_of(plan), old_plan)
}
