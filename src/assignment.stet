// A village's nearest and second-nearest depots.
import ./survey { TravelTime }

// Trips are ordered by time, and a tie goes to the site that's listed first.
pub data Trip { minutes: TravelTime, depot: Size }
pub Trip is Ordered

// Each trip is none if there are too few depots that a road leads to.
pub type Assignment { pub readonly primary: Trip? = none, pub readonly backup: Trip? = none }
  // A backup is always a different depot from the primary, and is never nearer.
  claim if @backup is some(backup) {
    @primary is some(primary)
      and primary.depot != backup.depot
      and primary.minutes <= backup.minutes
  }

pub fn Assignment.empty() -> Assignment { Assignment {} }

pub fn Assignment.relies_on(self, depot: Size) -> Bool {
  @primary?.depot == depot or @backup?.depot == depot
}

// Returns the assignment once another depot has opened, that many minutes away if it has a road.
pub fn Assignment.offered(self, depot: Size, time: TravelTime?) -> Assignment {
  require not @relies_on(depot)

  trip = Trip { minutes: time else return self, depot }
  if beats(trip, @primary) { return Assignment { primary: trip, backup: @primary } }
  if beats(trip, @backup) { return Assignment { primary: @primary, backup: trip } }
  self
}

fn beats(trip: Trip, held: Trip?) -> Bool {
  if held is some(other) { trip < other } else { true }
}

pub fn is_within(trip: Trip?, limit: TravelTime) -> Bool {
  trip is some(found) and found.minutes <= limit
}
