// Improves on the old plan by exchanging open and closed sites.
part proofs/search

import ./plan { Plan }
import ./priorities { Measure, Rank, rank_of, share }
import ./region { Region }
import ./score { Score, share_is_scored }
import ./screen { Bar, Screen }
import ./shortfall { Shortfall }
import ./survey { Money }

// Makes the best allowed move again and again, until none helps. A move opens a site, closes one,
// or does both, and when none of those helps, it may replace one depot with two sites. It has to
// fit the budget, leave the committed sites open, drop no village, and expose no more people than
// the old plan does.
pub fn improve(old_plan: Plan) -> Plan {
  proved require old_plan.region.fits_budget(old_plan.depots)
  proved require old_plan.region.keeps_commitments(old_plan.depots)
  claim is_allowed(result, old_plan)
  claim result.people_exposed() <= old_plan.people_exposed()
  claim rank_of(result) <= rank_of(old_plan)
  claim is_local_best(result, old_plan)
  claim terminates

  var current = copy old_plan, judge = Judge.new(old_plan)
  loop {
    spec rank = rank_of(current)

    decreases (
      rank.supply.nothing.worst,
      rank.supply.nothing.usual,
      rank.supply.nothing.extra,
      rank.supply.not_within.worst,
      rank.supply.not_within.usual,
      rank.supply.not_within.extra,
      rank.exposed,
      rank.out_of_reach,
      rank.no_primary,
      rank.primary_time,
      rank.no_backup,
      rank.backup_time,
      rank.cost,
    )

    current = best_move(current, edit judge, old_plan) else return current
  }
}

pub spec fn is_allowed(plan: Plan, old_plan: Plan) -> Bool {
  identical(plan.region, old_plan.region) and plan.region.keeps_rules(plan.depots, old_plan.depots)
}

// Whether no plan that keeps the rules, and is one opening, closing or exchange away, is better.
pub spec fn is_local_best(plan: Plan, old_plan: Plan) -> Bool {
  no_exchange_beats(rank_of(plan), plan.depots, plan, old_plan) and every depot in plan.depots {
    no_exchange_beats(rank_of(plan), plan.depots.filter(other => other != depot), plan, old_plan)
  }
}

// Whether `rest` does no better than `best`, alone or with any one site that `current` has closed.
pub spec fn no_exchange_beats(best: Rank, rest: [Size], current: Plan, old_plan: Plan) -> Bool {
  not beats(rest, best, old_plan) and every site in 0..current.region.sites.size {
    if not current.depots.has(site) { not beats(rest + [site], best, old_plan) }
  }
}

// Whether the depots keep the rules, and have a better rank than `best`.
pub spec fn beats(depots: [Size], best: Rank, old_plan: Plan) -> Bool {
  old_plan.region.keeps_rules(depots, old_plan.depots)
    and priorities.rank(old_plan.region, depots) < best
}

// What holds even halfway through a move.
pub spec fn is_partial(plan: Plan, old_plan: Plan) -> Bool {
  identical(plan.region, old_plan.region) and plan.region.keeps_commitments(plan.depots)
}

// A plan's rank, as the search works it out. Lower is better.
pub data Standing { shortfall: Shortfall, score: Score, cost: Money }
pub Standing is Ordered

// What the supply of a plan with that score and cost has to beat. Supply takes the longest to work
// out, so what would settle a tie in it is compared first.
fn Standing.bar_for(self, score: Score, cost: Money, wins_tie: Bool) -> Bar {
  Bar { shortfall: @shortfall, allows_tie: (score, cost, not wins_tie) < (@score, @cost, true) }
}

pub type Candidate { pub readonly plan: Plan, pub readonly standing: Standing }
  claim @standing.score.exposed == @plan.people_exposed()
  claim @standing.rank() == rank_of(@plan)

pub fn Candidate.new(take plan: Plan) -> Candidate {
  shortfall = Shortfall.of(plan)
  standing = Standing { shortfall, score: Score.of_plan(plan), cost: plan.cost() }
  Candidate { plan, standing }
}

// Compares plans with the best so far.
pub type Judge { pub readonly most_exposed: Int, screen: Screen }

pub fn Judge.new(old_plan: Plan) -> Judge {
  claim result.is_for(old_plan)

  Judge { most_exposed: Score.of_plan(old_plan).exposed, screen: Screen.new(old_plan.region) }
}

pub spec fn Judge.is_for(self, old_plan: Plan) -> Bool {
  @most_exposed == old_plan.people_exposed() and @knows(old_plan.region)
}

pub spec fn Judge.knows(self, region: Region) -> Bool { @screen.is_for(region) }

// Returns the plan if it's better than `best`, and exposes no more people than the old plan does.
pub fn Judge.weigh(edit self, take plan: Plan, best: Candidate, wins_tie: Bool) -> Candidate? {
  spec ours = rank_of(old plan)
  spec is_better = ours < rank_of(best.plan) or (wins_tie and ours == rank_of(best.plan))

  proved require @knows(plan.region)
  claim (result is not none) == (is_better and (old plan).people_exposed() <= @most_exposed)
  claim if result is some(better) { identical(better.plan, old plan) }

  score = Score.of_plan(plan)
  if score.exposed > @most_exposed { return none }

  cost = plan.cost()
  shortfall = try @screen.shortfall_if_clear(plan, best.standing.bar_for(score, cost, wins_tie))
  Candidate { plan, standing: Standing { shortfall, score, cost } }
}

// Whether `rest` with the site open is worth building, given the score that it would have.
fn Judge.could_win(self, rest: Plan, site: Size, score: Score, best: Candidate) -> Bool {
  proved require @knows(rest.region) and score.is_for(rest.region, rest.depots + [site])
  proved require not rest.depots.has(site)
  claim result or priorities.rank(rest.region, rest.depots + [site]) >= rank_of(best.plan)

  cost = rest.cost() + rest.region.sites[site].cost
  bar = best.standing.bar_for(score, cost, wins_tie: false)
  bar.can_be_cleared() and bar.is_cleared_by(@screen.lower_bound(rest.region, rest.depots + [site]))
}

fn Candidate.consider(edit self, take plan: Plan, edit judge: Judge) {
  spec keeps_backups = (old plan).people_exposed() <= (old judge).most_exposed

  proved require judge.knows(plan.region)
  claim identical(@plan, old @plan) or (identical(@plan, old plan) and keeps_backups)
  claim rank_of(@plan) <= rank_of(old @plan)
  claim if keeps_backups { rank_of(@plan) <= rank_of(old plan) }

  if judge.weigh(plan, self, wins_tie: false) is some(better) { self = better }
}

// Returns the best plan that's one move away, or none if that's no better than the current one.
fn best_move(current: Plan, edit judge: Judge, old_plan: Plan) -> Plan? {
  proved require is_allowed(current, old_plan) and judge.is_for(old_plan)
  claim if result is some(next) { is_allowed(next, old_plan) }
  claim if result is some(next) { rank_of(next) < rank_of(current) }
  claim if result is none { is_local_best(current, old_plan) }

  start = Candidate.new(current)
  openings = openings_for(current)
  closable = current.depots.filter(depot => not current.region.sites[depot].is_committed)

  var best = copy start
  try_exchanges(edit best, edit judge, current, current, openings, old_plan)
  for at, depot in closable {
    invariant is_allowed(best.plan, old_plan)
    invariant rank_of(best.plan) <= rank_of(current)
    invariant no_exchange_beats(rank_of(best.plan), current.depots, current, old_plan)
    invariant every tried in closable[..at] {
      no_exchange_beats(
        rank_of(best.plan),
        current.depots.filter(other => other != tried),
        current,
        old_plan,
      )
    }

    try_exchanges(edit best, edit judge, current.closing(depot), current, openings, old_plan)
  }

  if best.standing < start.standing { return best.plan }

  prove rank_of(best.plan) == rank_of(current)
  prove every depot in current.depots {
    no_exchange_beats(
      rank_of(current),
      current.depots.filter(other => other != depot),
      current,
      old_plan,
    )
  } by {
    if current.region.sites[depot].is_committed {
      commitment_stays(depot, current, old_plan)
    } else {
      prove closable.has(depot)
    }
  }

  prove is_local_best(current, old_plan)
  for depot in closable {
    try_split(edit best, edit judge, current.closing(depot), current, openings, old_plan)
  }

  if best.standing < start.standing { best.plan } else { none }
}

// A closed site, and the score that the current plan would have if it opened as well.
type Opening { site: Size, score: Score }

fn openings_for(current: Plan) -> List<Opening> {
  claim are_openings(result, current)

  var openings = List<Opening>()
  for site in 0..current.region.sites.size {
    if not current.depots.has(site) {
      openings.push(Opening { site, score: Score.of_plan(current.opening(site)) })
    }
  }

  openings
}

// Tries `rest`, which is the current plan less at most one depot, alone and with each closed site.
fn try_exchanges(
  edit best: Candidate,
  edit judge: Judge,
  rest: Plan,
  current: Plan,
  openings: [Opening],
  old_plan: Plan,
) {
  proved require is_allowed(best.plan, old_plan) and judge.is_for(old_plan)
  proved require is_partial(rest, old_plan) and rest.region.fits_budget(rest.depots)
  proved require can_try(openings, rest, current)
  claim is_allowed(best.plan, old_plan)
  claim rank_of(best.plan) <= rank_of(old best.plan)
  claim no_exchange_beats(rank_of(best.plan), rest.depots, current, old_plan)

  dropped = dropped_villages(rest, old_plan)
  if dropped.is_empty() { best.consider(rest, edit judge) }

  moved = moved_villages(rest, current)
  for at, opening in openings {
    invariant not beats(rest.depots, rank_of(best.plan), old_plan)
    invariant every tried in openings[..at] {
      not beats(rest.depots + [tried.site], rank_of(best.plan), old_plan)
    }

    if not completes(rest, opening.site, dropped, old_plan) { continue }

    score = exchange_score(opening, rest, current, moved)
    proof priorities.exposed_is_total(old_plan.region, rest.depots + [opening.site])
    if score.exposed <= judge.most_exposed and judge.could_win(rest, opening.site, score, best) {
      best.consider(rest.opening(opening.site), edit judge)
    }
  }
}

// Tries `rest` with two closed sites. Where costs differ, two cheap sites often beat a dear one,
// though neither does alone. Trying every pair would be slow, so the first site is picked greedily.
fn try_split(
  edit best: Candidate,
  edit judge: Judge,
  rest: Plan,
  current: Plan,
  openings: [Opening],
  old_plan: Plan,
) {
  proved require is_allowed(best.plan, old_plan) and is_partial(rest, old_plan)
  proved require can_try(openings, rest, current) and judge.is_for(old_plan)
  claim is_allowed(best.plan, old_plan)

  first = first_of_pair(rest, current, openings, old_plan) else return
  half = rest.opening(first)
  dropped = dropped_villages(half, old_plan)
  for opening in openings {
    if opening.site != first and completes(half, opening.site, dropped, old_plan) {
      best.consider(half.opening(opening.site), edit judge)
    }
  }
}

// Of the sites that leave money for another, returns the one that wins back the most dropped
// villages, and then has the best score.
fn first_of_pair(rest: Plan, current: Plan, openings: [Opening], old_plan: Plan) -> Size? {
  proved require identical(rest.region, old_plan.region) and can_try(openings, rest, current)
  claim if result is some(site) {
    any opening in openings { opening.site == site }
  }

  region = rest.region
  cheapest = try openings.map(opening => region.sites[opening.site].cost).min()
  room = region.budget - rest.cost() - cheapest
  dropped = dropped_villages(rest, old_plan)
  moved = moved_villages(rest, current)

  affordable = openings.filter(opening => region.sites[opening.site].cost <= room)
  affordable.min_by(opening => {
    still_dropped = dropped.count(village => not wins_back(opening.site, village, old_plan))
    (still_dropped, exchange_score(opening, rest, current, moved))
  })?.site
}

// Whether the plan can afford the site, and the site wins back all of the plan's dropped villages.
fn completes(plan: Plan, site: Size, dropped: [Size], old_plan: Plan) -> Bool {
  proved require is_partial(plan, old_plan) and are_dropped(dropped, plan.depots, old_plan)
  claim result == old_plan.region.is_feasible(plan.depots + [site], old_plan.depots)

  plan.cost() + plan.region.sites[site].cost <= plan.region.budget
    and dropped.all(village => wins_back(site, village, old_plan))
}

// Whether opening the site would give a dropped village what it had under the old plan.
fn wins_back(site: Size, village: Size, old_plan: Plan) -> Bool {
  minutes = old_plan.region.times[site][village] else return false
  minutes <= old_plan.region.limit or not old_plan.covers(village)
}

// The villages that have lost the old plan's coverage, or their last road to a depot.
pub fn dropped_villages(plan: Plan, old_plan: Plan) -> List<Size> {
  proved require identical(plan.region, old_plan.region)
  claim are_dropped(result, plan.depots, old_plan)
  claim result.is_empty()
      == (plan.region.keeps_coverage(plan.depots, old_plan.depots)
        and plan.region.cuts_nobody_off(plan.depots, old_plan.depots)) by {
    if result.first() is some(village) { prove is_dropped(village, plan.depots, old_plan) }
  }

  villages_where(plan, village => {
    (old_plan.covers(village) and not plan.covers(village))
      or (old_plan.connects(village) and not plan.connects(village))
  })
}

// The villages that relied on the depot that `rest` has closed.
fn moved_villages(rest: Plan, current: Plan) -> List<Size> {
  claim are_moved(result, rest, current)

  villages_where(rest, village => rest.assignments[village] != current.assignments[village])
}

fn villages_where(plan: Plan, is_wanted: fn(Size) -> Bool) -> List<Size> {
  var villages = List<Size>()
  for village in 0..plan.assignments.size {
    if is_wanted(village) { villages.push(village) }
  }

  villages
}

// Works out the score of `rest` with the site open, without building that plan. It only differs
// from the opening's score in the `moved` villages, which relied on the closed depot. A village
// relies on two depots at most, so trying a site against every depot takes just two more passes
// over them all.
fn exchange_score(opening: Opening, rest: Plan, current: Plan, moved: [Size]) -> Score {
  proved require identical(rest.region, current.region) and are_moved(moved, rest, current)
  proved require opening.is_for(current) and not rest.depots.has(opening.site)
  claim result.is_for(rest.region, rest.depots + [opening.site])

  spec with_depot = current.depots + [opening.site]
  spec without_depot = rest.depots + [opening.site]
  region = rest.region
  times = region.times[opening.site]

  var score = opening.score
  for at, village in moved {
    invariant every measure: Measure {
      score.part(measure)
        == opening.score.part(measure)
          + moved[..at].sum(done => change(region, with_depot, without_depot, done, measure))
    }

    people = region.villages[village].population
    kept = current.assignments[village].offered(opening.site, times[village])
    closed = rest.assignments[village].offered(opening.site, times[village])
    proof share_is_scored(region, with_depot, village, kept)
    proof share_is_scored(region, without_depot, village, closed)
    score = score.minus(Score.of_village(people, kept, region.limit))
      .plus(Score.of_village(people, closed, region.limit))
  }

  prove every measure: Measure {
    score.part(measure) == priorities.total(region, without_depot, measure)
  } by {
    only_moved_villages_change(rest, current, opening.site, moved, measure)
  }

  score
}
