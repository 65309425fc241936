// A slow model, which works everything out from the table of times.
import ./region { Region }
import ./supply { Supply }

fn model_times(region: Region, depots: [Size], village: Size) -> List<Int> {
  depots.filter_map(depot => region.times[depot][village]?.units).sorted()
}

fn model_covers(region: Region, depots: [Size], village: Size) -> Bool {
  model_times(region, depots, village).any(time => time <= region.limit.units)
}

pub fn model_cost(region: Region, depots: [Size]) -> Int {
  depots.sum(depot => region.sites[depot].cost.units)
}

// The depot that's lost in each situation.
pub fn model_situations(depots: [Size]) -> List<Size?> {
  var situations: List<Size?> = [none]
  for depot in depots { situations.push(depot) }
  situations
}

pub fn model_supply(region: Region, depots: [Size], lost: Size?) -> Supply {
  var trips = List<(Int, Size, Size)>()
  for depot in depots.filter(depot => depot != lost) {
    for village, time in region.times[depot] {
      if time is some(minutes) { trips.push((minutes.units, village, depot)) }
    }
  }

  var received = List.filled(region.villages.size, 0), within = 0
  var handed_out = List.filled(region.sites.size, 0)
  for (time, village, depot) in trips.sorted() {
    while received[village] < region.villages[village].population
        and region.sites[depot].capacity != handed_out[depot] {
      received[village] += 1
      handed_out[depot] += 1
      if time <= region.limit.units { within += 1 }
    }
  }

  supplied = received.sum()
  Supply { within, beyond: supplied - within, nothing: region.population() - supplied, handed_out }
}

pub fn model_rank(region: Region, depots: [Size]) -> List<Int> {
  if not region.plans_stock { return model_travel_rank(region, depots) }

  situations = model_situations(depots).map(lost => model_supply(region, depots, lost))
  nothing = situations.map(situation => situation.nothing)
  not_within = situations.map(situation => region.population() - situation.within)
  model_priorities(nothing) + model_priorities(not_within) + model_travel_rank(region, depots)
}

// The first count is the one with no depot lost.
fn model_priorities(counts: [Int]) -> List<Int> {
  [counts.sorted()[counts.size - 1], counts[0], counts.sum() - counts.size * counts[0]]
}

pub fn model_travel_rank(region: Region, depots: [Size]) -> List<Int> {
  var rank: List<Int> = [0, 0, 0, 0, 0, 0, model_cost(region, depots)]
  for at, village in region.villages {
    is_covered = model_covers(region, depots, at)
    survives_any_loss = depots.all(lost => {
      model_covers(region, depots.filter(depot => depot != lost), at)
    })

    if not (is_covered and survives_any_loss) { rank[0] += village.population }
    if not is_covered { rank[1] += village.population }

    times = model_times(region, depots, at)
    if times.size >= 1 {
      rank[3] += times[0] * village.population
    } else {
      rank[2] += village.population
    }

    if times.size >= 2 {
      rank[5] += times[1] * village.population
    } else {
      rank[4] += village.population
    }
  }

  rank
}

// How many villages have lost their coverage, or their last road to a depot.
pub fn model_dropped(region: Region, depots: [Size], old_depots: [Size]) -> Int {
  var dropped = 0
  for at, _ in region.villages {
    is_uncovered = model_covers(region, old_depots, at) and not model_covers(region, depots, at)
    had_road = not model_times(region, old_depots, at).is_empty()
    if is_uncovered or (had_road and model_times(region, depots, at).is_empty()) { dropped += 1 }
  }

  dropped
}

pub fn model_allows(region: Region, depots: [Size], old_depots: [Size]) -> Bool {
  for at, site in region.sites {
    if site.is_committed and not depots.has(at) { return false }
  }

  model_dropped(region, depots, old_depots) == 0
    and model_cost(region, depots) <= region.budget.units
    and model_travel_rank(region, depots)[0] <= model_travel_rank(region, old_depots)[0]
}

pub fn every_set_of_sites(region: Region) -> List<List<Size>> {
  var sets: List<List<Size>> = [[]]
  for site in 0..region.sites.size { sets.append(sets.map(depots => depots + [Size(site)])) }
  sets
}
