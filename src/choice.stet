// Chooses the new plan, which for a district is the best of all.
part proofs/choice

import ./ledger
import ./plan { Plan, nearest_two, nearest_two_is_unique }
import ./priorities { Measure, is_preferred, rank, rank_of, share, total }
import ./region { Region }
import ./search { Candidate, Judge, is_allowed, is_local_best, is_partial }

pub const max_uncommitted = 20  // This limit comes from the owner.

// A district has few enough uncommitted sites to try every plan.
pub fn is_district(region: Region) -> Bool {
  region.sites.count(site => not site.is_committed) <= max_uncommitted
}

pub fn new_plan(old_plan: Plan) -> Plan {
  proved require old_plan.region.fits_budget(old_plan.depots)
  proved require old_plan.region.keeps_commitments(old_plan.depots)
  claim is_allowed(result, old_plan)
  claim result.people_exposed() <= old_plan.people_exposed()
  claim rank_of(result) <= rank_of(old_plan)
  claim is_local_best(result, old_plan)
  claim if is_district(old_plan.region) { is_best(result, old_plan) }
  claim terminates

  if is_district(old_plan.region) { best_plan(old_plan) } else { search.improve(old_plan) }
}

// For claims about every list of sites, however long.
pub spec data AnySites { depots: List<Size> }

// Whether no choice of sites that keeps the rules is better. The old plan wins its ties.
pub spec fn is_best(plan: Plan, old_plan: Plan) -> Bool {
  region = old_plan.region
  ties_with_old = rank_of(plan) == rank_of(old_plan)
  (plan.depots == old_plan.depots or not ties_with_old) and every choice: AnySites {
    other = choice.depots
    if region.are_different_sites(other) and region.keeps_rules(other, old_plan.depots) {
      rank_of(plan) <= rank(region, other)
        and (ties_with_old or not is_preferred(region, other, plan.depots))
    }
  }
}

fn best_plan(old_plan: Plan) -> Plan {
  proved require is_allowed(old_plan, old_plan)
  claim is_allowed(result, old_plan) and is_best(result, old_plan)
  claim result.people_exposed() <= old_plan.people_exposed()
  claim rank_of(result) <= rank_of(old_plan)
  claim is_local_best(result, old_plan) by { best_is_local_best(result, old_plan) }
  claim terminates

  region = old_plan.region
  var committed = List<Size>(), uncommitted = List<Size>()
  for at, site in region.sites {
    invariant every done in committed { done < at and region.sites[done].is_committed }
    invariant every done in uncommitted { done < at and not region.sites[done].is_committed }
    invariant every done in 0..at { committed.has(done) or uncommitted.has(done) }

    if site.is_committed { committed.push(at) } else { uncommitted.push(at) }
  }

  proof part_costs_no_more(region, committed, old_plan.depots)
  var judge = Judge.new(old_plan)
  start = Candidate.new(old_plan)
  found = best_extension(Plan.new(region, committed), uncommitted, start, edit judge, old_plan)
  prove every other: AnySites {
    if region.are_different_sites(other.depots)
        and region.keeps_rules(other.depots, old_plan.depots) {
      is_rival(other.depots, committed, uncommitted, old_plan)
    }
  }

  if found is some(best) and best.standing < start.standing { best.plan } else { old_plan }
}

// Returns the best way to add some of the undecided sites to the plan, or none if no way keeps the
// rules and clears the bar, by a better rank or else by fewer depots.
fn best_extension(
  take plan: Plan,
  undecided: [Size],
  bar: Candidate,
  edit judge: Judge,
  old_plan: Plan,
) -> Candidate? {
  proved require judge.is_for(old_plan)
  proved require is_partial(plan, old_plan) and plan.region.fits_budget(plan.depots)
  proved require is_rising(undecided) and every site in undecided { not plan.depots.has(site) }
  claim judge.is_for(old_plan)
  claim if result is some(best) {
    is_allowed(best.plan, old_plan)
      and extends(best.plan.depots, old plan.depots, undecided)
      and clears(old_plan.region, best.plan.depots, bar.plan)
  }

  claim every other: AnySites {
    if is_rival(other.depots, old plan.depots, undecided, old_plan)
        and clears(old_plan.region, other.depots, bar.plan) {
      result is some(best) and not is_preferred(old_plan.region, other.depots, best.plan.depots)
    }
  }

  site = undecided.first() else {
    prove every other: AnySites {
      if is_rival(other.depots, plan.depots, undecided, old_plan) {
        is_allowed(plan, old_plan) and not is_preferred(old_plan.region, other.depots, plan.depots)
      }
    } by {
      order_is_ignored(old_plan.region, other.depots, plan.depots)
    }

    if not search.dropped_villages(plan, old_plan).is_empty() { return none }
    has_fewer = plan.depots.size < bar.plan.depots.size
    return judge.weigh(plan, bar, wins_tie: has_fewer)
  }

  is_affordable = plan.cost() + plan.region.sites[site].cost <= plan.region.budget
  prove every other: AnySites {
    if is_rival(other.depots, plan.depots, undecided, old_plan) and other.depots.has(site) {
      is_affordable and is_rival(other.depots, plan.depots + [site], undecided[1..], old_plan)
    }
  } by {
    part_costs_no_more(plan.region, plan.depots + [site], other.depots)
  }

  prove every other: AnySites {
    if is_rival(other.depots, plan.depots, undecided, old_plan) and not other.depots.has(site) {
      is_rival(other.depots, plan.depots, undecided[1..], old_plan)
    }
  }

  with_site = if is_affordable {
    best_extension(plan.opening(site), undecided[1..], bar, edit judge, old_plan)
  } else {
    none
  }

  // The plan with the site wins a tie, since this is the first-listed site at which they differ.
  leader = with_site else return best_extension(plan, undecided[1..], bar, edit judge, old_plan)
  best_extension(plan, undecided[1..], leader, edit judge, old_plan) else leader
}
