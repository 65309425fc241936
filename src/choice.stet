// Chooses the new plan, which for a district is the best of all.
import ./plan { Plan }
import ./priorities { is_preferred, rank, rank_of }
import ./region { Region }
import ./search { is_allowed, is_local_best }

pub const max_uncommitted = 20  // This limit comes from the owner.

// A district has few enough uncommitted sites to try every plan.
pub fn is_district(region: Region) -> Bool {
  region.sites.count(site => not site.is_committed) <= max_uncommitted
}

pub fn new_plan(old_plan: Plan) -> Plan {
  proved require old_plan.region.fits_budget(old_plan.depots)
  proved require old_plan.region.keeps_commitments(old_plan.depots)
  claim is_allowed(result, old_plan)
  claim result.people_exposed() <= old_plan.people_exposed()
  claim rank_of(result) <= rank_of(old_plan)
  claim is_local_best(result, old_plan)
  claim if is_district(old_plan.region) { is_best(result, old_plan) }
  claim terminates

  search.improve(old_plan)
}

// Whether no choice of sites that keeps the rules is better. The old plan wins any tie that it's
// in.
pub spec fn is_best(plan: Plan, old_plan: Plan) -> Bool {
  region = old_plan.region
  ties_with_old = rank_of(plan) == rank_of(old_plan)
  (plan.depots == old_plan.depots or not ties_with_old) and every other: List<Size> {
    if region.are_different_sites(other) and region.keeps_rules(other, old_plan.depots) {
      rank_of(plan) <= rank(region, other)
        and (ties_with_old or not is_preferred(region, other, plan.depots))
    }
  }
}
