// How good a plan is for the villages.
import ./assignment { Assignment, is_within }
import ./plan { Plan, is_nearest_two, nearest_two_is_unique }
import ./priorities { Measure, share }
import ./region { Region }
import ./survey { Minutes, Population, TravelTime }

// The six priorities for travel, which come after a plan's Shortfall and before its cost. Lower is
// better, and they compare field by field. All but the two times count people.
pub data Score {
  exposed: Int = 0,  // have fewer than two depots within the limit, so one loss can strand them
  out_of_reach: Int = 0,  // have no depot within the limit
  no_primary: Int = 0,  // have no road to any depot
  primary_time: Minutes = 0,  // everyone else's trips to their primary, added up
  no_backup: Int = 0,  // have no road to a second depot
  backup_time: Minutes = 0,  // everyone else's trips to their backup, added up
}

pub Score is Ordered

pub spec fn Score.part(self, measure: Measure) -> Int {
  match measure {
    :exposed => @exposed
    :out_of_reach => @out_of_reach
    :no_primary => @no_primary
    :primary_time => @primary_time.units
    :no_backup => @no_backup
    :backup_time => @backup_time.units
  }
}

// Whether every part is the true total for these depots.
pub spec fn Score.is_for(self, region: Region, depots: [Size]) -> Bool {
  every measure: Measure { @part(measure) == priorities.total(region, depots, measure) }
}

pub fn Score.of_plan(plan: Plan) -> Score {
  claim result.exposed == plan.people_exposed()
  claim result.is_for(plan.region, plan.depots)

  var total = Score {}
  for at, village in plan.region.villages {
    invariant every measure: Measure {
      total.part(measure)
        == range_list(0, at).sum(done => share(plan.region, plan.depots, done, measure))
    }

    proof nearest_two_is_unique(plan.region, plan.depots, at, plan.assignments[at])

    // A village survives any one loss exactly when its backup is within the limit.
    prove is_within(plan.assignments[at].backup, plan.region.limit)
      == plan.region.is_safe(plan.depots, at)
    total =
      total.plus(Score.of_village(village.population, plan.assignments[at], plan.region.limit))
  }

  total
}

pub fn Score.of_village(people: Population, assignment: Assignment, limit: TravelTime) -> Score {
  Score {
    exposed: if is_within(assignment.backup, limit) { 0 } else { people },
    out_of_reach: if is_within(assignment.primary, limit) { 0 } else { people },
    no_primary: if assignment.primary is none { people } else { 0 },
    primary_time: if assignment.primary is some(trip) { trip.minutes * people } else { 0 },
    no_backup: if assignment.backup is none { people } else { 0 },
    backup_time: if assignment.backup is some(trip) { trip.minutes * people } else { 0 },
  }
}

// A village's score is its share of each measure, whenever its assignment is right.
pub proof fn share_is_scored(region: Region, depots: [Size], village: Size, nearest: Assignment) {
  require village < region.villages.size, is_nearest_two(region, depots, village, nearest)
  claim if Score.of_village(
    region.villages[village].population,
    nearest,
    region.limit,
  ) returns score {
    every measure: Measure {
      score.part(measure) == share(region, depots, village, measure)
    }
  }
}

pub fn Score.plus(self, other: Score) -> Score {
  Score {
    exposed: @exposed + other.exposed,
    out_of_reach: @out_of_reach + other.out_of_reach,
    no_primary: @no_primary + other.no_primary,
    primary_time: @primary_time + other.primary_time,
    no_backup: @no_backup + other.no_backup,
    backup_time: @backup_time + other.backup_time,
  }
}

pub fn Score.minus(self, other: Score) -> Score {
  Score {
    exposed: @exposed - other.exposed,
    out_of_reach: @out_of_reach - other.out_of_reach,
    no_primary: @no_primary - other.no_primary,
    primary_time: @primary_time - other.primary_time,
    no_backup: @no_backup - other.no_backup,
    backup_time: @backup_time - other.backup_time,
  }
}
