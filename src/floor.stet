// What's known so far of how many people a plan leaves without, in each of its situations.
import ./headcount { Headcount }
import ./ledger { Lack, lacking }
import ./missing_kits
import ./region { Region }
import ./supply { Supply }

// No count is above the true one, so a plan that looks bad by these is at least that bad.
pub data Floor { nothing: Headcount, not_within: Headcount }

pub spec fn Floor.is_for(self, region: Region, depots: [Size]) -> Bool {
  @nothing.is_floor(region, depots, :nothing) and @not_within.is_floor(region, depots, :not_within)
}

// Whether it's a floor with every site open, and so with any of them. That only matters if the
// stock is planned.
pub spec fn Floor.is_for_any_plan(self, region: Region) -> Bool {
  opaque

  not region.plans_stock or @is_for(region, every_site(region))
}

pub spec fn Floor.is_exact(self, region: Region, depots: [Size], lost: Size?) -> Bool {
  @nothing.count(lost) == lacking(region, depots, lost, :nothing)
    and @not_within.count(lost) == lacking(region, depots, lost, :not_within)
}

fn Floor.zero(region: Region) -> Floor {
  headcount = Headcount { usual: 0, losses: List.filled(region.sites.size, 0) }
  Floor { nothing: headcount, not_within: headcount }
}

// Hands out the kits in one situation, and keeps its true counts.
pub fn Floor.work_out(edit self, region: Region, depots: [Size], lost: Size?) {
  proved require @is_for(region, depots) and region.are_different_sites(depots)
  claim @is_for(region, depots) and @is_exact(region, depots, lost)
  claim every other: Size? {
    if (old self).is_exact(region, depots, other) { @is_exact(region, depots, other) }
  }

  supply = Supply.of(region, depots, lost)
  @nothing.set(lost, supply.nothing)
  @not_within.set(lost, supply.beyond + supply.nothing)
}

pub fn Floor.exact(region: Region, depots: [Size]) -> Floor {
  proved require region.are_different_sites(depots)
  claim result.is_for(region, depots) and result.is_exact(region, depots, none)
  claim every depot in depots { result.is_exact(region, depots, depot) }

  var floor = Floor.zero(region)
  floor.work_out(region, depots, lost: none)
  for depot in depots { floor.work_out(region, depots, lost: depot) }

  floor
}

// A floor for every plan: the people who would go without even if all the sites were open.
pub fn Floor.unavoidable(region: Region) -> Floor {
  claim result.is_for_any_plan(region)

  if region.plans_stock { Floor.exact(region, every_site(region)) } else { Floor.zero(region) }
}

fn every_site(region: Region) -> List<Size> {
  claim region.are_different_sites(result)
  claim result.size == region.sites.size and every at, site in result { site == at }

  List.filled_by(region.sites.size, site => Size(site))
}

// What can be told of a plan without handing out any kits.
pub fn Floor.quick(region: Region, depots: [Size], unavoidable: Floor) -> Floor {
  proved require region.plans_stock and unavoidable.is_for_any_plan(region)
  proved require region.are_different_sites(depots)
  claim result.is_for(region, depots)

  nothing = missing_kits.people_without(region, depots)
  var not_within = copy unavoidable.not_within
  proof both_are_floors(region, depots, unavoidable)
  not_within.usual = max(not_within.usual, nothing.usual)
  for depot in depots {
    not_within.losses[depot] = max(not_within.losses[depot], nothing.losses[depot])
  }

  Floor { nothing, not_within }
}

// Why either count is a floor under the people who aren't supplied within the limit.
proof fn both_are_floors(region: Region, depots: [Size], unavoidable: Floor) {
  require region.plans_stock,
    unavoidable.is_for_any_plan(region),
    region.are_different_sites(depots)

  claim unavoidable.not_within.is_floor(region, depots, :not_within) by {
    prove every depot in depots {
      every_site(region)[depot] == depot and every_site(region).has(depot)
    }

    prove every lost: Size? {
      lacking(region, every_site(region), lost, :not_within)
        <= lacking(region, depots, lost, :not_within)
    } by {
      ledger.more_depots_never_hurt(region, depots, every_site(region), lost, :not_within)
    }
  }

  claim every lost: Size? {
    lacking(region, depots, lost, :nothing) <= lacking(region, depots, lost, :not_within)
  } by {
    ledger.nothing_is_lost(region, ledger.full_depots(region, depots, lost), region.deliveries.size)
  }
}
