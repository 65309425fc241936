// A set of open depots, and each village's nearest two, kept up to date as depots open and close.
import ./assignment { Assignment, Trip, is_within }
import ./region { Region }
import ./survey { Money, TravelTime }

pub type Plan {
  pub readonly region: Frozen<Region>,
  pub readonly depots: List<Size>,
  pub readonly assignments: List<Assignment>,  // one for each village
}
  claim @assignments.size == @region.villages.size
  claim @region.are_different_sites(@depots)
  // A village's primary is its nearest open depot, and its backup is the next nearest. A tie goes
  // to the site that's listed first.
  claim every village, assignment in @assignments {
    is_nearest_two(@region, @depots, village, assignment)
  }

pub spec fn is_nearest_two(
  region: Region,
  depots: [Size],
  village: Int,
  assignment: Assignment,
) -> Bool {
  is_real_trip(region, depots, village, assignment.primary)
    and is_real_trip(region, depots, village, assignment.backup)
    and every depot in depots {
      if region.time(depot, village) is some(minutes) {
        assignment.primary is some(primary)
          and (depot == primary.depot
            or (comes_before(primary, depot, minutes)
              and assignment.backup is some(backup)
              and (depot == backup.depot or comes_before(backup, depot, minutes))))
      }
    }
}

// Whether the trip is shorter than one to the depot, or as short and to a site that's listed first.
pub spec fn comes_before(trip: Trip, depot: Int, minutes: TravelTime) -> Bool {
  trip.minutes < minutes or (trip.minutes == minutes and trip.depot < depot)
}

// A trip goes to an open depot, and takes the time that the table gives.
pub spec fn is_real_trip(region: Region, depots: [Size], village: Int, trip: Trip?) -> Bool {
  if trip is some(made) {
    depots.has(made.depot) and region.time(made.depot, village) == made.minutes
  } else {
    true
  }
}

// The assignment that `is_nearest_two` describes. `nearest_two_is_unique` shows there's no other,
// so a slip in `offered` would break this function's claim, and can't change what it means.
pub spec fn nearest_two(region: Region, depots: [Size], village: Int) -> Assignment {
  opaque

  claim is_nearest_two(region, depots, village, result)

  last = depots.last() else return Assignment.empty()
  others = nearest_two(region, depots[..depots.size - 1], village)
  if others.relies_on(last) { others } else { others.offered(last, region.time(last, village)) }
}

pub proof fn nearest_two_is_unique(
  region: Region,
  depots: [Size],
  village: Int,
  assignment: Assignment,
) {
  require is_nearest_two(region, depots, village, assignment)
  claim assignment == nearest_two(region, depots, village)
}

pub spec fn Plan.people_exposed(self) -> Int {
  @region.people_exposed(@depots, @region.villages.size)
}

pub fn Plan.new(region: Frozen<Region>, depots: [Size]) -> Plan {
  require depots.all(depot => depot < region.sites.size)
  proved require region.are_different_sites(depots)
  claim identical(result.region, region) and result.depots == depots

  assignments = List.filled_by(region.villages.size, village => assign(region, depots, village))
  Plan { region, depots, assignments }
}

fn assign(region: Region, depots: [Size], village: Size) -> Assignment {
  claim is_nearest_two(region, depots, village, result)

  var nearest = Assignment.empty()
  for depot in depots {
    nearest = nearest.offered(depot, region.times[depot][village])
  }

  nearest
}

pub fn Plan.opening(self, site: Size) -> Plan {
  proved require not @depots.has(site)
  claim identical(result.region, @region) and result.depots == @depots + [site]

  times = @region.times[site]
  assignments =
    List.filled_by(times.size, village => @assignments[village].offered(site, times[village]))
  Plan { region: @region, depots: @depots + [site], assignments }
}

// Only the villages that relied on the depot have to look through the others again.
pub fn Plan.closing(self, depot: Size) -> Plan {
  claim identical(result.region, @region)
  claim result.depots == @depots.filter(other => other != depot)

  depots = @depots.filter(other => other != depot)
  assignments = List.filled_by(@assignments.size, village => {
    held = @assignments[village]
    if held.relies_on(depot) { assign(@region, depots, village) } else { held }
  })

  Plan { region: @region, depots, assignments }
}

pub fn Plan.cost(self) -> Money { @region.cost(@depots) }

pub fn Plan.covers(self, village: Size) -> Bool {
  claim result == @region.covers(@depots, village)

  is_within(@assignments[village].primary, @region.limit)
}

pub fn Plan.connects(self, village: Size) -> Bool {
  claim result == @region.connects(@depots, village)

  @assignments[village].primary is not none
}
