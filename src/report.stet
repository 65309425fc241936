// The printed comparison of the two plans.
import unicode
import ./assignment { Assignment, Trip, is_within }
import ./pallet { Pallet, single_kit }
import ./plan { Plan }
import ./region { Region }
import ./score { Score }
import ./stock { Outlook }
import ./survey { Minutes }

pub fn compare(old_plan: Plan, new_plan: Plan, pallet: Pallet? = none) -> Text {
  var parts: List<Text> = [
    "{heading(old_plan.region)}\n",
    side_by_side(figures(old_plan), figures(new_plan)),
    "Sites\n{sites(old_plan, new_plan)}",
    "Assignments under the old plan\n{assignments(old_plan)}",
    "Assignments under the new plan\n{assignments(new_plan)}",
  ]
  if new_plan.region.plans_stock { parts.append(supply_tables(old_plan, new_plan, pallet)) }

  parts.join("\n")
}

fn heading(region: Region) -> Text {
  people = region.population().with_noun("person", "people")
  villages = region.villages.size.with_noun("village", "villages")
  limit = region.limit.text().without_trailing_zeros()
  "{people} in {villages}, a budget of {amount(region.budget)} and a limit of {limit} minutes"
}

fn side_by_side(old_figures: [(Text, Text)], new_figures: [(Text, Text)]) -> Text {
  var rows: List<List<Text>> = [["", "Old plan", "New plan"]]
  for at, (label, old_figure) in old_figures { rows.push([label, old_figure, new_figures[at].1]) }

  unicode.format_table(rows, [:left, :right, :right])
}

fn figures(plan: Plan) -> List<(Text, Text)> {
  people = plan.region.population()
  score = Score.of_plan(plan)
  [
    ("Depots", plan.depots.size.with_commas()),
    ("Cost", amount(plan.cost())),
    ("People within the limit", (people - score.out_of_reach).with_commas()),
    ("  whichever depot is lost", (people - score.exposed).with_commas()),
    ("Person-minutes to the primary", amount(score.primary_time)),
    ("  average minutes", average(score.primary_time, people - score.no_primary)),
    ("  people left out, with no road", score.no_primary.with_commas()),
    ("Person-minutes to the backup", amount(score.backup_time)),
    ("  average minutes", average(score.backup_time, people - score.no_backup)),
    ("  people left out, with no road", score.no_backup.with_commas()),
  ]
}

fn average(total: Minutes, people: Int) -> Text {
  if people == 0 { "-" } else { amount(total.div(people, :half_up)) }
}

fn amount<D: Decimal>(value: D) -> Text { value.text().with_commas() }

// Lists the sites that are open in either plan.
fn sites(old_plan: Plan, new_plan: Plan) -> Text {
  var rows: List<List<Text>> = [["Site", "Cost", "Old plan", "New plan"]]
  for at, site in old_plan.region.sites {
    if old_plan.depots.has(at) or new_plan.depots.has(at) {
      rows.push([
        Text(site.name),
        amount(site.cost),
        site_state(old_plan, at),
        site_state(new_plan, at),
      ])
    }
  }

  unicode.format_table(rows, [:left, :right])
}

fn site_state(plan: Plan, site: Size) -> Text {
  if not plan.depots.has(site) { return "-" }
  if plan.region.sites[site].is_committed { "committed" } else { "open" }
}

fn assignments(plan: Plan) -> Text {
  region = plan.region
  var rows: List<List<Text>> = [
    ["Village", "People", "Primary", "Minutes", "Backup", "Minutes", "Within the limit"],
  ]
  for at, village in region.villages {
    assignment = plan.assignments[at]
    (primary, primary_time) = trip_cells(region, assignment.primary)
    (backup, backup_time) = trip_cells(region, assignment.backup)
    people = village.population.with_commas()
    rows.push([
      Text(village.name),
      people,
      primary,
      primary_time,
      backup,
      backup_time,
      reach(region, assignment),
    ])
  }

  unicode.format_table(rows, [:left, :right, :left, :right, :left, :right])
}

fn trip_cells(region: Region, trip: Trip?) -> (Text, Text) {
  found = trip else return ("-", "-")
  (Text(region.sites[found.depot].name), amount(found.minutes))
}

fn reach(region: Region, assignment: Assignment) -> Text {
  if is_within(assignment.backup, region.limit) { return "both" }
  if is_within(assignment.primary, region.limit) { "primary only" } else { "neither" }
}

fn supply_tables(old_plan: Plan, new_plan: Plan, pallet: Pallet?) -> List<Text> {
  region = new_plan.region
  outlook = Outlook.of(new_plan)
  old_figures = supply_figures(old_plan.region, Outlook.of(old_plan), pallet)
  [
    "Supply\n{side_by_side(old_figures, supply_figures(region, outlook, pallet))}",
    "Stock under the new plan\n{stocks(region, outlook, pallet)}",
    "Losses under the new plan\n{losses(region, outlook)}",
  ]
}

fn supply_figures(region: Region, outlook: Outlook, pallet: Pallet?) -> List<(Text, Text)> {
  kits = outlook.total_stock(region, pallet else single_kit)
  [
    ("People supplied within the limit", outlook.usual.within.with_commas()),
    ("  at worst", outlook.fewest_within.with_commas()),
    ("People with nothing", outlook.usual.nothing.with_commas()),
    ("  at worst", outlook.most_with_nothing.with_commas()),
    ("Kits to stock", kits.text().with_commas()),
  ]
}

table StockColumn | title: Str  | alignment: unicode.Align {
  depot           | "Depot"     | :left
  capacity        | "Capacity"  | :right
  usual           | "Usual"     | :right
  stock           | "Stock"     | :right
  pallets         | "Pallets"   | :right
  when_lost       | "When lost" | :left
}

fn stocks(region: Region, outlook: Outlook, pallet: Pallet?) -> Text {
  columns = StockColumn.all.filter(column => column != :pallets or pallet is not none)
  var rows: List<List<Text>> = [columns.map(column => Text(column.title))]
  for depot in outlook.depots {
    site = region.sites[depot]
    when_lost = outlook.stock(depot).when_lost
    order = outlook.order(region, depot, pallet else single_kit)
    rows.push(columns.map(column => match column {
      :depot => Text(site.name)
      :capacity => if site.capacity is some(kits) { kits.with_commas() } else { "-" }
      :usual => outlook.usual.handed_out[depot].with_commas()
      :stock => order.stock.text().with_commas()
      :pallets => order.pallets.with_commas()
      :when_lost => if when_lost is some(lost) { Text(region.sites[lost].name) } else { "-" }
    }))
  }

  unicode.format_table(rows, columns.map(column => column.alignment))
}

fn losses(region: Region, outlook: Outlook) -> Text {
  var rows: List<List<Text>> = [["Depot lost", "Within the limit", "Beyond it", "With nothing"]]
  for loss in outlook.losses {
    rows.push([
      Text(region.sites[loss.depot].name),
      loss.supply.within.with_commas(),
      loss.supply.beyond.with_commas(),
      loss.supply.nothing.with_commas(),
    ])
  }

  unicode.format_table(rows, [:left, :right, :right, :right])
}
