// A set of open depots, and each village's nearest two, kept up to date as depots open and close.
import ./assignment { Assignment, is_within }
import ./region { Region }
import ./survey { Money }

pub type Plan {
  pub readonly region: Frozen<Region>,
  pub readonly depots: List<Size>,
  pub readonly assignments: List<Assignment>,  // one for each village
}

pub fn Plan.new(region: Frozen<Region>, depots: [Size]) -> Plan {
  assignments = List.filled_by(region.villages.size, village => assign(region, depots, village))
  Plan { region, depots, assignments }
}

fn assign(region: Region, depots: [Size], village: Size) -> Assignment {
  var nearest = Assignment.empty()
  for depot in depots {
    nearest = nearest.offered(depot, region.times[depot][village])
  }

  nearest
}

pub fn Plan.opening(self, site: Size) -> Plan {
  times = @region.times[site]
  assignments =
    List.filled_by(times.size, village => @assignments[village].offered(site, times[village]))
  Plan { region: @region, depots: @depots + [site], assignments }
}

// Only the villages that relied on the depot have to look through the others again.
pub fn Plan.closing(self, depot: Size) -> Plan {
  depots = @depots.filter(other => other != depot)
  assignments = List.filled_by(@assignments.size, village => {
    held = @assignments[village]
    if held.relies_on(depot) { assign(@region, depots, village) } else { held }
  })

  Plan { region: @region, depots, assignments }
}

pub fn Plan.cost(self) -> Money { @region.cost(@depots) }

pub fn Plan.covers(self, village: Size) -> Bool {
  is_within(@assignments[village].primary, @region.limit)
}
