// Floors under how many people a plan leaves without, which are quick to tell.
import ./ledger { Lack, lacking }
import ./missing_kits
import ./region { Region }
import ./unsupplied { Unsupplied }

// The people who would go without even if all the sites were open, and so do under any plan.
pub type Floor { unavoidable: Unsupplied }

pub spec fn Floor.is_for(self, region: Region) -> Bool {
  opaque

  @unavoidable.is_floor(region, every_site(region))
}

pub fn Floor.new(region: Region) -> Floor {
  claim result.is_for(region)

  Floor { unavoidable: Unsupplied.of(region, every_site(region)) }
}

fn every_site(region: Region) -> List<Size> {
  claim region.are_different_sites(result)
  claim result.size == region.sites.size and every at, site in result { site == at }

  List.filled_by(region.sites.size, site => Size(site))
}

// What can be told of one plan without handing out any kits.
pub fn Floor.under(self, region: Region, depots: [Size]) -> Unsupplied {
  proved require @is_for(region) and region.are_different_sites(depots)
  claim result.is_floor(region, depots)

  // A loop over `unsupplied.situations` would need no such test, but slows the search by a tenth.
  if not region.plans_stock { return @unavoidable }

  nothing = missing_kits.people_without(region, depots)
  var not_within = copy @unavoidable.not_within
  proof both_are_floors(region, depots, self)
  not_within.usual = max(not_within.usual, nothing.usual)
  for depot in depots {
    not_within.losses[depot] = max(not_within.losses[depot], nothing.losses[depot])
  }

  Unsupplied { nothing, not_within }
}

// Why the unavoidable counts are a floor for these depots, and why a floor under the people with
// nothing is also one under those who aren't supplied within the limit.
proof fn both_are_floors(region: Region, depots: [Size], floor: Floor) {
  require floor.is_for(region), region.are_different_sites(depots)

  claim floor.unavoidable.is_floor(region, depots) by {
    prove every depot in depots {
      every_site(region)[depot] == depot and every_site(region).has(depot)
    }

    prove every lost: Size?, lack: Lack {
      lacking(region, every_site(region), lost, lack) <= lacking(region, depots, lost, lack)
    } by {
      ledger.more_depots_never_hurt(region, depots, every_site(region), lost, lack)
    }
  }

  claim every lost: Size? {
    lacking(region, depots, lost, :nothing) <= lacking(region, depots, lost, :not_within)
  } by {
    ledger.nothing_is_lost(region, ledger.full_depots(region, depots, lost), region.deliveries.size)
  }
}
