// depots --villages FILE --sites FILE --roads FILE
import cli
import io
import system
import ./survey

// Chooses relief depots that keep villages within reach when any one depot is lost.
data Options {
  villages: cli.File,  // a CSV file with the columns name and population
  sites: cli.File,     // a CSV file with the columns name, cost and committed (yes or no)
  roads: cli.File,     // a CSV file with the columns from, to and minutes
}

Options is cli.Cli

table Cause   | exit_code: u8 {
  bad_input   | 2
  lost_output | 3
}

type Failure { cause: Cause, message: Text }

fn read_list<T: Owned>(file: cli.File, parse: fn(Str) -> List<T> fails survey.Invalid) -> List<T> {
  text = io.read_text(file.path()) catch e {
    fail Failure { cause: :bad_input, message: e.unquoted() }
  }

  parse(text) catch e {
    fail Failure { cause: :bad_input, message: "{file}: {e.message}" }
  }
}

fn run(options: Options) {
  villages = read_list(options.villages, survey.read_villages)
  sites = read_list(options.sites, survey.read_sites)
  roads = read_list(options.roads, survey.read_roads)

  output = "{villages.size} villages, {sites.size} sites, {roads.size} roads\n"
  io.with_stdout(add => add(output)) catch e {
    fail Failure { cause: :lost_output, message: "the output is incomplete: {e}" }
  }
}

fn main() -> u8 {
  options = cli.read<Options>("depots") catch e { return cli.report(e) }
  run(options) catch failure {
    return io.report(failure.cause.exit_code, "depots: {system.unquoted_line(failure.message)}")
  }

  0
}
