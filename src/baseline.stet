// Gets the travel times and the old plan from the Python module, and checks what comes back.
import glue
import tasks
import ./old_module { Answer, OldModule, Question }
import ./region { Region }
import ./survey { Minutes, Survey, TravelTime }

pub type Baseline { pub readonly region: Region, pub readonly old_depots: List<Size> }
  // These hold whatever Python returns.
  claim @region.are_different_sites(@old_depots)
  claim @region.fits_budget(@old_depots) and @region.keeps_commitments(@old_depots)

pub data OldModuleFailed { reason: Text }

pub fn compute(survey: Survey) -> Baseline {
  claim OldModule.plan.calls.size <= 1
  claim before OldModule.plan(question) { asks_about(question, survey) }
  claim if succeeds { has_lists(result.region, survey) }
  claim if succeeds and survey.plans_stock { result.region.has_every_delivery() }
  claim if succeeds {
    any OldModule.plan returned answer { is_answer(result.region, result.old_depots, answer) }
  }

  // The call panics if Python's process dies, or if its answer doesn't fit the type.
  answer = tasks.isolated(() => OldModule.plan(question_for(survey))) catch e {
    fail match e {
      glue.LibraryError(error) => OldModuleFailed { reason: error.message }
      tasks.StopReport(_) => OldModuleFailed { reason: "it ended without an answer" }
    }
  }

  times = checked_times(survey, answer.times)
    else fail OldModuleFailed { reason: "its travel times don't fit the lists" }
  region = Region.new(
    survey.villages, survey.sites, times, survey.budget, survey.limit, survey.plans_stock,
  )

  old_depots = answer.chosen.filter_map(site => Size.of(site))
  if old_depots.size != answer.chosen.size or not region.allows(old_depots) {
    fail OldModuleFailed { reason: "its plan doesn't fit the sites, the budget or the commitments" }
  }

  Baseline { region, old_depots }
}

pub spec fn has_lists(region: Region, survey: Survey) -> Bool {
  region.villages == survey.villages
    and region.sites == survey.sites
    and region.budget == survey.budget
    and region.limit == survey.limit
    and region.plans_stock == survey.plans_stock
}

// Whether the question holds the whole survey, in the same order, and nothing else.
pub spec fn asks_about(question: Question, survey: Survey) -> Bool {
  question.villages == survey.villages.map(village => Text(village.name))
    and question.populations == survey.villages.map(village => village.population)
    and question.sites == survey.sites.map(site => Text(site.name))
    and question.costs == survey.sites.map(site => site.cost.units)
    and question.committed
      == range_list(0, survey.sites.size).filter(at => survey.sites.get(at)?.is_committed == true)
    and question.roads
      == survey.roads.map(road => (Text(road.from), Text(road.to), road.minutes.units))
    and question.budget == survey.budget.units
    and question.limit == survey.limit.units
}

// Whether the region's times and the depots are exactly those in Python's answer.
pub spec fn is_answer(region: Region, depots: [Size], answer: Answer) -> Bool {
  same_times(region.times, answer.times)
    and depots.size == answer.chosen.size
    and every at, depot in depots { depot == answer.chosen[at] }
}

spec fn same_times(times: [List<TravelTime?>], rows: [List<Int?>]) -> Bool {
  times.size == rows.size and every site, row in times { same_row(row, rows[site]) }
}

spec fn same_row(times: [TravelTime?], row: [Int?]) -> Bool {
  times.size == row.size and every village, time in times { time?.units == row[village] }
}

fn question_for(survey: Survey) -> Question {
  claim asks_about(result, survey)

  var committed = List<Int>()
  for position, site in survey.sites {
    if site.is_committed { committed.push(position) }
  }

  Question {
    villages: survey.villages.map(village => Text(village.name)),
    populations: survey.villages.map(village => village.population),
    sites: survey.sites.map(site => Text(site.name)),
    costs: survey.sites.map(site => site.cost.units),
    committed,
    roads: survey.roads.map(road => (Text(road.from), Text(road.to), road.minutes.units)),
    budget: survey.budget.units,
    limit: survey.limit.units,
  }
}

// Returns none unless there's an entry for each site and village, and every time is possible.
fn checked_times(survey: Survey, rows: [List<Int?>]) -> List<List<TravelTime?>>? {
  claim if result is some(times) { same_times(times, rows) }

  if rows.size != survey.sites.size { return none }

  longest = survey.longest_possible_trip()
  var times = List<List<TravelTime?>>()
  for row in rows {
    if row.size != survey.villages.size { return none }

    var checked = List<TravelTime?>()
    for village, entry in row {
      invariant same_row(checked, row[..village])

      if entry is some(hundredths) {
        if not 0 <= hundredths <= longest.units { return none }
        checked.push(Minutes.units(hundredths))
      } else {
        checked.push(none)
      }
    }

    times.push(checked)
  }

  times
}
