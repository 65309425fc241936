// Gets the travel times and the old plan from the Python module, and checks what comes back.
import ./old_module { Answer, OldModule, Question }
import ./region { Region }
import ./survey { Minutes, Survey, TravelTime }

pub type Baseline { pub readonly region: Region, pub readonly old_depots: List<Size> }
  // These hold whatever Python returns.
  claim @region.are_different_sites(@old_depots)
  claim @region.fits_budget(@old_depots) and @region.keeps_commitments(@old_depots)

pub data OldModuleFailed { reason: Text }

pub fn compute(survey: Survey) -> Baseline {
  claim if succeeds {
    result.region.villages == survey.villages
      and result.region.sites == survey.sites
      and result.region.budget == survey.budget
      and result.region.limit == survey.limit
  }

  answer = OldModule.plan(question_for(survey)) catch e {
    fail OldModuleFailed { reason: e.message }
  }

  times = checked_times(survey, answer.times)
    else fail OldModuleFailed { reason: "its travel times don't fit the lists" }
  region = Region {
    villages: survey.villages,
    sites: survey.sites,
    times,
    budget: survey.budget,
    limit: survey.limit,
  }

  old_depots = answer.chosen.filter_map(site => Size.of(site))
  if old_depots.size != answer.chosen.size or not region.allows(old_depots) {
    fail OldModuleFailed { reason: "its plan doesn't fit the sites, the budget or the commitments" }
  }

  Baseline { region, old_depots }
}

fn question_for(survey: Survey) -> Question {
  var committed = List<Int>()
  for position, site in survey.sites {
    if site.is_committed { committed.push(position) }
  }

  Question {
    villages: survey.villages.map(village => village.name),
    populations: survey.villages.map(village => village.population),
    sites: survey.sites.map(site => site.name),
    costs: survey.sites.map(site => site.cost.units),
    committed,
    roads: survey.roads.map(road => (road.from, road.to, road.minutes.units)),
    budget: survey.budget.units,
    limit: survey.limit.units,
  }
}

// Returns none unless there's an entry for each site and village, and every time is possible.
fn checked_times(survey: Survey, rows: [List<Int?>]) -> List<List<TravelTime?>>? {
  if rows.size != survey.sites.size { return none }

  longest = survey.longest_possible_trip()
  var times = List<List<TravelTime?>>()
  for row in rows {
    if row.size != survey.villages.size { return none }

    var checked = List<TravelTime?>()
    for entry in row {
      if entry is some(hundredths) {
        if not 0 <= hundredths <= longest.units { return none }
        checked.push(Minutes.units(hundredths))
      } else {
        checked.push(none)
      }
    }

    times.push(checked)
  }

  times
}
