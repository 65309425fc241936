import ./assignment { Trip }
import ./samples

// Every trip that the village could make, the shortest first.
fn sorted_trips(region: Region, depots: Set<Size>, village: Size) -> List<Trip> {
  var trips = List<Trip>()
  for depot, row in region.times {
    if depots.has(depot) and row[village] is some(minutes) { trips.push(Trip { minutes, depot }) }
  }

  trips.sorted_by(trip => trip.minutes)
}

test "the tracked depots are the first two of a sorted list" (seed: u32, toggles: List<u8>) {
  region = samples.random_region(seed)
  var plan = Plan.new(region, []), open = Set<Size>()
  for toggle in toggles {
    site = Int(toggle) % region.sites.size
    if open.has(site) {
      _ = open.swap_remove(site)
      plan = plan.closing(site)
    } else {
      open.add(site)
      plan = plan.opening(site)
    }

    expect plan.depots.sorted() == open.keys().sorted()
    expect plan.assignments == Plan.new(region, open.keys()).assignments
    for village, assignment in plan.assignments {
      trips = sorted_trips(region, open, village)
      expect assignment.primary == trips.get(0) and assignment.backup == trips.get(1)
      expect plan.covers(village) == trips.any(trip => trip.minutes <= 30)
    }
  }
}
