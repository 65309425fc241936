// Improves on the old plan by exchanging open and closed sites.
import ./plan { Plan }
import ./score { Score }
import ./survey { Money }

// Makes the best allowed move again and again, until none helps. A move opens a site, closes one,
// or does both. It has to fit the budget, leave the committed sites open, and keep covering every
// village that the old plan covers.
pub fn improve(old_plan: Plan) -> Plan {
  var current = copy old_plan
  loop { current = best_move(current, old_plan) else return current }
}

// A plan with what ranks it. Of two that serve the villages equally well, the cheaper is better.
type Candidate { plan: Plan, rank: (Score, Money) }

fn Candidate.new(take plan: Plan) -> Candidate {
  rank = (Score.of_plan(plan), plan.cost())
  Candidate { plan, rank }
}

fn Candidate.consider(edit self, take plan: Plan) {
  other = Candidate.new(plan)
  if other.rank < @rank { self = other }
}

// Returns the best plan that's one move away, or none if that's no better than the current one.
fn best_move(current: Plan, old_plan: Plan) -> Plan? {
  start = Candidate.new(current)
  openings = openings_for(current)

  var best = copy start
  try_openings(edit best, current, current, openings, old_plan)
  for depot in current.depots {
    if not current.region.sites[depot].is_committed {
      try_openings(edit best, current.closing(depot), current, openings, old_plan)
    }
  }

  if best.rank < start.rank { best.plan } else { none }
}

// A closed site, and the score that the current plan would have if it opened as well.
type Opening { site: Size, score: Score }

fn openings_for(current: Plan) -> List<Opening> {
  var openings = List<Opening>()
  for site in 0..current.region.sites.size {
    if not current.depots.has(site) {
      openings.push(Opening { site, score: Score.of_plan(current.opening(site)) })
    }
  }

  openings
}

// Tries `rest`, which is the current plan less at most one depot, alone and with each closed site.
fn try_openings(
  edit best: Candidate,
  rest: Plan,
  current: Plan,
  openings: [Opening],
  old_plan: Plan,
) {
  region = rest.region
  villages = List.filled_by(region.villages.size, village => Size(village))
  moved = villages.filter(village => rest.assignments[village] != current.assignments[village])
  dropped = villages.filter(village => old_plan.covers(village) and not rest.covers(village))
  if dropped.is_empty() { best.consider(rest) }

  rest_cost = rest.cost()
  for opening in openings {
    cost = rest_cost + region.sites[opening.site].cost
    if cost > region.budget { continue }
    if not dropped.all(village => region.reaches(opening.site, village)) { continue }
    if (exchange_score(opening, rest, current, moved), cost) < best.rank {
      best.consider(rest.opening(opening.site))
    }
  }
}

// Works out the score of `rest` with the site open, without building that plan. It only differs
// from the opening's score in the `moved` villages, which relied on the closed depot. A village
// relies on two depots at most, so trying a site against every depot takes just two more passes
// over them all.
fn exchange_score(opening: Opening, rest: Plan, current: Plan, moved: [Size]) -> Score {
  region = rest.region
  times = region.times[opening.site]

  var score = opening.score
  for village in moved {
    people = region.villages[village].population
    kept = current.assignments[village].offered(opening.site, times[village])
    closed = rest.assignments[village].offered(opening.site, times[village])
    score = score.minus(Score.of_village(people, kept, region.limit))
      .plus(Score.of_village(people, closed, region.limit))
  }

  score
}
