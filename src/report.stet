// The printed comparison of the two plans.
import unicode
import ./assignment { Assignment, Trip, is_within }
import ./plan { Plan }
import ./region { Region }
import ./score { Score }
import ./survey { Minutes }

pub fn compare(old_plan: Plan, new_plan: Plan) -> Text {
  [
    "{heading(old_plan.region)}\n",
    summary(old_plan, new_plan),
    "Sites\n{sites(old_plan, new_plan)}",
    "Assignments under the old plan\n{assignments(old_plan)}",
    "Assignments under the new plan\n{assignments(new_plan)}",
  ].join("\n")
}

fn heading(region: Region) -> Text {
  people = region.population().with_noun("person", "people")
  villages = region.villages.size.with_noun("village", "villages")
  limit = region.limit.text().without_trailing_zeros()
  "{people} in {villages}, a budget of {amount(region.budget)} and a limit of {limit} minutes"
}

fn summary(old_plan: Plan, new_plan: Plan) -> Text {
  var rows: List<List<Text>> = [["", "Old plan", "New plan"]]
  new_figures = figures(new_plan)
  for at, (label, old_figure) in figures(old_plan) {
    rows.push([label, old_figure, new_figures[at].1])
  }

  unicode.format_table(rows, [:left, :right, :right])
}

fn figures(plan: Plan) -> List<(Text, Text)> {
  people = plan.region.population()
  score = Score.of_plan(plan)
  [
    ("Depots", plan.depots.size.with_commas()),
    ("Cost", amount(plan.cost())),
    ("People within the limit", (people - score.out_of_reach).with_commas()),
    ("  whichever depot is lost", (people - score.exposed).with_commas()),
    ("Person-minutes to the primary", amount(score.primary_time)),
    ("  average minutes", average(score.primary_time, people - score.no_primary)),
    ("  people left out, with no road", score.no_primary.with_commas()),
    ("Person-minutes to the backup", amount(score.backup_time)),
    ("  average minutes", average(score.backup_time, people - score.no_backup)),
    ("  people left out, with no road", score.no_backup.with_commas()),
  ]
}

fn average(total: Minutes, people: Int) -> Text {
  if people == 0 { "-" } else { amount(total.div(people, :half_up)) }
}

fn amount<D: Decimal>(value: D) -> Text { value.text().with_commas() }

// Lists the sites that are open in either plan.
fn sites(old_plan: Plan, new_plan: Plan) -> Text {
  var rows: List<List<Text>> = [["Site", "Cost", "Old plan", "New plan"]]
  for at, site in old_plan.region.sites {
    if old_plan.depots.has(at) or new_plan.depots.has(at) {
      rows.push([
        Text(site.name),
        amount(site.cost),
        site_state(old_plan, at),
        site_state(new_plan, at),
      ])
    }
  }

  unicode.format_table(rows, [:left, :right])
}

fn site_state(plan: Plan, site: Size) -> Text {
  if not plan.depots.has(site) { return "-" }
  if plan.region.sites[site].is_committed { "committed" } else { "open" }
}

fn assignments(plan: Plan) -> Text {
  region = plan.region
  var rows: List<List<Text>> = [
    ["Village", "People", "Primary", "Minutes", "Backup", "Minutes", "Within the limit"],
  ]
  for at, village in region.villages {
    assignment = plan.assignments[at]
    (primary, primary_time) = trip_cells(region, assignment.primary)
    (backup, backup_time) = trip_cells(region, assignment.backup)
    people = village.population.with_commas()
    rows.push([
      Text(village.name),
      people,
      primary,
      primary_time,
      backup,
      backup_time,
      reach(region, assignment),
    ])
  }

  unicode.format_table(rows, [:left, :right, :left, :right, :left, :right])
}

fn trip_cells(region: Region, trip: Trip?) -> (Text, Text) {
  found = trip else return ("-", "-")
  (Text(region.sites[found.depot].name), amount(found.minutes))
}

fn reach(region: Region, assignment: Assignment) -> Text {
  if is_within(assignment.backup, region.limit) { return "both" }
  if is_within(assignment.primary, region.limit) { "primary only" } else { "neither" }
}
