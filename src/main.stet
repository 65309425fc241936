// depots --villages FILE --sites FILE --roads FILE --budget AMOUNT --limit MINUTES
//   [--stock [--pallet KITS]]
import cli
import io
import system
import ./baseline
import ./checks
import ./choice
import ./ledger
import ./number { Written }
import ./old_module { OldModule }
import ./pallet { Pallet }
import ./plan { Plan }
import ./priorities { rank_of }
import ./reading
import ./report
import ./search
import ./survey { Minutes, Money, Survey }
import ./warning { Warning }

// Chooses relief depots that keep villages within reach when any one depot is lost.
data Options {
  villages: cli.File,  // a CSV file with the columns name and population
  sites: cli.File,     // a CSV file with the columns name, cost and committed (yes or no)
  roads: cli.File,     // a CSV file with the columns from, to and minutes
  budget: Amount,      // the most that the chosen sites may cost together
  limit: Amount,       // the longest trip that counts as within reach
  stock: Bool,         // plan the kits too, going by a capacity column in the list of sites
  pallet: Pallet?,     // with --stock, round each stock up to pallets of this size, or to capacity
} where stock or pallet is none, "--pallet needs --stock"

type Amount = Written where it.value >= 0, "can't be negative"

Options is cli.Cli {
  budget as "--budget AMOUNT", limit as "--limit MINUTES", pallet as "--pallet KITS"
}

table Cause   | exit_code: u8 {
  old_module  | 1
  bad_input   | 2
  lost_output | 3
}

type Failure { cause: Cause, message: Text }

// The warnings are kept until all of the input is accepted, since refused input gets only its
// error.
type Input { survey: Survey, warnings: List<Warning> }

fn read_list<T: Owned>(
  file: cli.File,
  parse: fn(Str) -> List<T> fails checks.Invalid,
) -> (List<T>, List<Warning>) {
  text = io.read_text(file.path()) catch e {
    fail Failure { cause: :bad_input, message: e.unquoted() }
  }

  (rows, joined) = (parse(text), reading.joined_rows(text)) catch e {
    fail Failure { cause: :bad_input, message: "{file}: {e.message}" }
  }

  (rows, joined.map(span => Warning.joined_row("{file}", span)))
}

// Whether each list is what its reader made of the file that its option names, and the budget and
// the limit are the options'.
spec fn was_read(input: Survey, options: Options) -> Bool {
  input.budget.units == options.budget.value.units
    and input.limit.units == options.limit.value.units
    and input.plans_stock == options.stock
    and (any io.read_text(path, _) returned text {
      path == options.villages.path()
        and reading.read_villages(text) returns list
        and list == input.villages
    })
    and (any io.read_text(path, _) returned text {
      path == options.sites.path()
        and reading.read_sites(text, options.stock) returns list
        and list == input.sites
    })
    and (any io.read_text(path, _) returned text {
      path == options.roads.path() and reading.read_roads(text) returns list and list == input.roads
    })
}

fn read_input(options: Options) -> Input {
  claim if succeeds { was_read(result.survey, options) }

  (villages, about_villages) = read_list(options.villages, reading.read_villages)
  (sites, about_sites) = read_list(options.sites, text => reading.read_sites(text, options.stock))
  (roads, about_roads) = read_list(options.roads, reading.read_roads)
  budget = Money.units(options.budget.value.units)
  limit = Minutes.units(options.limit.value.units)
  checked = Survey.new(villages, sites, roads, budget, limit, options.stock) catch e {
    fail Failure { cause: :bad_input, message: e.message }
  }

  warnings = about_villages + about_sites + about_roads + warning.about_names(checked)
  Input { survey: checked, warnings }
}

fn warn(about: Warning) { Log.line("depots: warning: {about.message()}") }

fn run(options: Options) {
  // Python is asked once, about the lists that were read.
  claim OldModule.plan.calls.size <= 1
  claim before OldModule.plan(question) {
    last read_input(options) returned given and baseline.asks_about(question, given.survey)
  }

  // The report is about those lists. Its times are Python's, and so is the plan that it calls old.
  claim before report.compare(first, _, _) {
    last read_input(options) returned given and baseline.has_lists(first.region, given.survey)
  }

  claim before report.compare(first, _, _) {
    any OldModule.plan returned answer { baseline.is_answer(first.region, first.depots, answer) }
  }

  // That report is all that's printed.
  claim if succeeds {
    any report.compare returned text { io.printed() == text.bytes }
  }

  // The plans that are reported are ones that keep the rules.
  claim before report.compare(first, second, _) {
    first.region.fits_budget(first.depots)
      and first.region.keeps_commitments(first.depots)
      and search.is_allowed(second, first)
      and second.people_exposed() <= first.people_exposed()
      and rank_of(second) <= rank_of(first)
      and search.is_local_best(second, first)
  }

  claim before report.compare(first, second, _) {
    if first.region.sites.count(site => not site.is_committed) <= 20 {
      choice.is_best(second, first)
    }
  }

  // With --stock, supply is judged on every trip, and at worst no more people get nothing.
  claim before report.compare(first, second, _) {
    first.region.plans_stock == options.stock
      and if options.stock {
        first.region.has_every_delivery()
          and ledger.worst(first.region, second.depots, :nothing)
            <= ledger.worst(first.region, first.depots, :nothing)
      }
  }

  // Nor do more get nothing with no depot lost, unless that's the price of fewer at worst.
  claim before report.compare(first, second, _) {
    if options.stock {
      ledger.lacking(first.region, second.depots, none, :nothing)
          <= ledger.lacking(first.region, first.depots, none, :nothing)
        or ledger.worst(first.region, second.depots, :nothing)
          < ledger.worst(first.region, first.depots, :nothing)
    }
  }

  // The pallet is the option's, and only the report is given it. The search sees just the old plan.
  claim before report.compare(first, second, size) {
    size == options.pallet and last choice.new_plan(first) returned second
  }

  input = read_input(options)
  for found in input.warnings { warn(found) }

  start = baseline.compute(input.survey) catch e {
    fail Failure { cause: :old_module, message: "the old Python module failed: {e.reason}" }
  }

  if not choice.is_district(start.region) { warn(:too_many_sites) }

  old_plan = Plan.new(Frozen.of(start.region), start.old_depots)
  output = report.compare(old_plan, choice.new_plan(old_plan), options.pallet)
  io.with_stdout(add => add(output)) catch e {
    fail Failure { cause: :lost_output, message: "the output is incomplete: {e}" }
  }
}

fn main() -> u8 {
  // Nothing gets around the claims of `run`.
  claim never uses report.compare except [run]
  claim run.calls.size <= 1
  claim before run(given) {
    last cli.read<Options> returned asked and identical(asked, given)
  }

  options = cli.read<Options>("depots") catch e { return cli.report(e) }
  run(options) catch failure {
    return io.report(failure.cause.exit_code, "depots: {system.unquoted_line(failure.message)}")
  }

  0
}
