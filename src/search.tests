import random
import ./model {
  every_set_of_sites, model_allows, model_cost, model_dropped, model_rank, model_travel_rank,
}
import ./region { Region }
import ./samples
import ./survey { TravelTime }

fn improved(region: Frozen<Region>, old_depots: List<Size>) -> List<Size> {
  improve(Plan.new(region, old_depots)).depots.sorted()
}

// The old plan takes site 0, which reaches both villages, and then site 1, in the larger village.
// Site 2 is the only backup for both.
const two_villages: List<List<TravelTime?>> = [[20, 20], [0, 60], [25, 25]]

test "gives up a short trip to give everyone a backup" {
  expect improved(samples.region([300, 100], two_villages, budget: 2), [0, 1]) == [0, 2]
}

test "keeps a committed site, however little it helps" {
  region = samples.region([300, 100], two_villages, budget: 2, committed: [1])
  expect improved(region, [1, 0]) == [0, 1]
}

test "doesn't exchange for a site that costs a cent too much" {
  region = samples.region([300, 100], two_villages, budget: 2, costs: [1, 1, 1.01])
  expect improved(region, [0, 1]) == [0, 1]
}

test "spends what the old plan left on a backup, but not on a third depot" {
  expect improved(samples.region([5], [[10], [90], [80]], budget: 3), [0]) == [0, 2]
}

test "doesn't abandon a hamlet to give a town a backup, even if nobody lives there now" {
  region = samples.region([9000, each(0, 1)], [[0, 90], [5, 90], [90, 30]], budget: 2)
  expect improved(region, [0, 2]) == [0, 2]
}

test "doesn't cut off an island that's beyond the limit, even if nobody lives there now" {
  region = samples.region([1000, each(0, 900)], [[0, none], [10, none], [none, 31]], budget: 2)
  expect improved(region, [0, 2]) == [0, 2]
}

test "closes a depot that nobody relies on" {
  expect improved(samples.region([5], [[30], [20], [10]], budget: 3), [0, 1, 2]) == [1, 2]
}

test "replaces a dear depot with two cheap ones, though neither could replace it alone" {
  times: List<List<TravelTime?>> = [[30, 30], [0, 90], [90, 0], [1, 90]]
  expect improved(samples.region([5, 5], times, budget: 2, costs: [2, 1, 1, 1]), [0]) == [1, 2]
  expect improved(samples.region([5, 5], times, budget: 2, costs: [2, 1, 1.01, 1]), [0]) == [0]
}

test "a pair of sites can't replace a committed depot" {
  times: List<List<TravelTime?>> = [[30, 30], [0, 90], [90, 0]]
  region = samples.region([5, 5], times, budget: 2, costs: [2, 1, 1], committed: [0])
  expect improved(region, [0]) == [0]
}

test "a pair of sites can't abandon a hamlet to give a town a backup" {
  times: List<List<TravelTime?>> = [[30, 30], [0, 90], [1, 30.01]]
  expect improved(samples.region([9000, 1], times, budget: 2, costs: [2, 1, 1]), [0]) == [0]
}

test "the first of a pair wins back the dropped villages, though another site scores better" {
  times: List<List<TravelTime?>> = [[30, 30, 30], [0, 90, 90], [20, 90, 30], [20, 30, 90]]
  region = samples.region([9000, 1, 1], times, budget: 2, costs: [2, 1, 1, 1])
  expect improved(region, [0]) == [2, 3]
}

test "the first of a pair leaves money for the second" {
  times: List<List<TravelTime?>> = [[10], [11], [20], [30]]
  expect improved(samples.region([5], times, budget: 2, costs: [2, 2, 1, 1]), [0]) == [2, 3]
}

test "opens nothing if nothing is affordable" {
  expect improved(samples.region([5], [[10]], budget: 0.99), []).is_empty()
}

test "exchanges a shed for a warehouse, but not if that takes away a backup within the limit" {
  (minutes, second) = each((30, 2), (31, 1))
  plain = samples.region([100], [[1], [2], [TravelTime(minutes)]], budget: 2)
  expect improved(samples.with_capacities(plain, [20, 10, none]), [0, 1]) == [0, second]
}

fn is_one_move(from: [Size], to: [Size]) -> Bool {
  from.count(site => not to.has(site)) <= 1 and to.count(site => not from.has(site)) <= 1
}

test "from any start, the result keeps the rules and no single move beats it" (seed: u32) {
  check_local_best(samples.random_region(seed), seed)
  check_local_best(samples.region_with_islands(seed), seed)
}

test "that's also true when the stock is planned" (seed: u32) {
  check_local_best(samples.with_random_capacities(samples.random_region(seed), seed), seed)
  check_local_best(samples.with_random_capacities(samples.region_with_islands(seed), seed), seed)
}

fn check_local_best(region: Frozen<Region>, seed: u32) {
  sets = every_set_of_sites(region)
  old_depots = samples.random_old_depots(region, seed)
  found = improved(region, old_depots)
  expect sets.has(found) and model_allows(region, found, old_depots)
  expect model_rank(region, found) <= model_rank(region, old_depots)
  for other in sets {
    if is_one_move(found, other) and model_allows(region, other, old_depots) {
      expect model_rank(region, found) <= model_rank(region, other)
    }
  }
}

fn model_closed_sites(region: Region, depots: [Size]) -> List<Size> {
  List.filled_by(region.sites.size, site => Size(site)).filter(site => not depots.has(site))
}

fn model_closings(depots: [Size]) -> List<List<Size>> {
  depots.map(closed => depots.filter(depot => depot != closed))
}

fn model_single_moves(region: Region, depots: List<Size>) -> List<List<Size>> {
  closed = model_closed_sites(region, depots)
  var moves = List<List<Size>>()
  for rest in [depots] + model_closings(depots) {
    moves.push(rest)
    moves.append(closed.map(site => rest + [site]))
  }

  moves
}

// For each depot, the first site is the best of those that leave money for a second.
fn model_splits(region: Region, depots: [Size], old_depots: [Size]) -> List<List<Size>> {
  closed = model_closed_sites(region, depots)
  var moves = List<List<Size>>()
  for rest in model_closings(depots) {
    firsts = closed.filter(site => closed.any(second => {
      second != site and model_cost(region, rest + [site, second]) <= region.budget.units
    }))

    first = firsts.min_by(site => model_promise(region, rest + [site], old_depots)) else continue
    moves.append(closed.filter(site => site != first).map(second => rest + [first, second]))
  }

  moves
}

// How many villages are dropped, and then the rank without the supply or the cost.
fn model_promise(region: Region, depots: [Size], old_depots: [Size]) -> List<Int> {
  [model_dropped(region, depots, old_depots)] + model_travel_rank(region, depots)[..6]
}

fn model_best(
  region: Region,
  moves: [List<Size>],
  depots: [Size],
  old_depots: [Size],
) -> List<Size>? {
  allowed = moves.filter(move => model_allows(region, move, old_depots))
  best = try allowed.min_by(move => model_rank(region, move))
  if model_rank(region, best) < model_rank(region, depots) { best } else { none }
}

// Runs the search and the model from a random start. Returns how often a depot was split in two.
fn compare_with_model(region: Frozen<Region>, seed: u32) -> Int {
  old_depots = samples.random_old_depots(region, seed)
  var depots = copy old_depots, splits = 0
  loop {
    if model_best(region, model_single_moves(region, depots), depots, old_depots) is some(next) {
      depots = next
      continue
    }

    pairs = model_splits(region, depots, old_depots)
    depots = model_best(region, pairs, depots, old_depots) else break
    splits += 1
  }

  expect improved(region, old_depots) == depots.sorted()
  splits
}

test "the search ends where a model that builds every plan does" (seed: u32) {
  _ = compare_with_model(samples.random_region(seed), seed)
  _ = compare_with_model(samples.region_with_dear_sites(seed), seed)
  _ = compare_with_model(samples.region_with_islands(seed), seed)
}

test "it does when the stock is planned too" (seed: u32) {
  for plain in [samples.random_region(seed), samples.region_with_dear_sites(seed)] {
    _ = compare_with_model(samples.with_random_capacities(plain, seed), seed)
  }
}

test "it also does in many regions where a depot is replaced with two" {
  var with_splits = 0
  for at in 0..400 {
    seed = u32(at)
    if compare_with_model(samples.region_with_dear_sites(seed), seed) > 0 { with_splits += 1 }
  }

  expect with_splits >= 50  // Otherwise these regions would say little about that move.
}

test "the quick score of an exchange is the score of the plan that it makes" (seed: u32) {
  region = samples.random_region(seed)
  var rng = random.new(seed)
  current = Plan.new(region, try rng.choice(every_set_of_sites(region)))
  for depot in current.depots {
    rest = current.closing(depot)
    moved = moved_villages(rest, current)
    for opening in openings_for(current) {
      expect exchange_score(opening, rest, current, moved)
        == Score.of_plan(rest.opening(opening.site))
    }
  }
}
