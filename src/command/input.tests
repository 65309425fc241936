// How the command reads its input, and what it refuses.
import server/scenarios { CommandResult, run_command, write_file }
import /src/main { lists, refused, usual, with_coast_road, with_lists }

const number_places: List<Text> = ["population", "cost", "minutes", "--budget", "--limit"]

// Every number in this input is four, and the one in `place` is written as `written`.
fn run_with_fours(place: Str, written: Str) -> CommandResult {
  [population, cost, minutes, budget, limit] = number_places.map(other => if other == place {
    Text(written)
  } else {
    "4"
  }) else panic("there are five")

  write_file("villages.csv", "name,population,area\nBaie,4,1.2345\nAnse,{population},1.000\n")
  write_file("sites.csv", "name,Cost,committed,minutes\nBaie,4,no,1.000\n4.000,{cost},no,\n")
  write_file("roads.csv", "from,to,minutes,cost\nAnse,Baie,4,1.000\nAnse,4.000,{minutes},\n")
  run_command("{lists} --budget {budget} --limit {limit}")
}

test "names the file that's missing or wrong" with scenarios {
  with_coast_road(() => {
    expect run_command(usual.replace("roads.csv", "x")) == refused("x: no such file or folder")

    write_file("sites.csv", "name,cost\nWest,1\n")
    expect run_command(usual) == refused("sites.csv: there's no committed column")
  })
}

test "refuses a budget or a limit that can't be met" with scenarios {
  with_coast_road(() => {
    expect run_command("{lists} --budget -1 --limit 30").stderr.contains("can't be negative")
    expect run_command("{lists} --budget 2 --limit -1").exit_code == 2

    write_file("sites.csv", "name,cost,committed\nWest,3,yes\n")
    expect run_command(usual) == refused("the committed sites cost 3.00, but the budget is 2.00")
  })
}

test "a cost or a budget of 4.000 isn't read as four" with scenarios {
  roads = "Anse,Harbour,10\nAnse,Mill,12\n"
  with_lists("Anse,100\n", "Harbour,4.000,no\nMill,3.000,no\n", roads, () => {
    expect run_command("{lists} --budget 5000 --limit 30")
      == refused("sites.csv: cost: must be a number with at most 2 decimal places, on line 2")

    write_file("sites.csv", "name,cost,committed\nHarbour,4000,no\nMill,3000,no\n")
    expect run_command("{lists} --budget 10.000 --limit 30")
      == refused("--budget has to be a number with at most 2 decimal places (see --help)")
  })
}

test "any number may have two digits after its point, and none may have more" with scenarios {
  place = each(number_places)
  with_coast_road(() => {
    plain = run_with_fours(place, "4")
    expect plain.exit_code == 0  // Names and ignored columns aren't numbers.

    for written in ["4.0", "4.00"] { expect run_with_fours(place, written) == plain }
    for whole in ["4", "+4", "04", "4000", "0", ""] {
      for fraction in ["000", "500", "125", "0000", "000e0", "000e3", "0".repeat(30)] {
        outcome = run_with_fours(place, "{whole}.{fraction}")
        expect outcome.exit_code == 2 and outcome.stdout == "" and outcome.stderr.contains(place)
        expect place.starts_with("--") or outcome.stderr.ends_with(", on line 3\n")
      }
    }
  })
}

test "refuses a village that's written without its capital on two roads" with scenarios {
  roads = "Anse,Harbour,10\nanse,Mill,12\nanse,Ridge,20\n"
  with_lists("Anse,100\n", "Harbour,1,no\nMill,1,no\nRidge,1,no\n", roads, () => {
    expect run_command("{lists} --budget 3 --limit 30")
      == refused(`"Anse" and "anse" differ only in capitals`)
  })
}

test "a road still leads to a village whose name has a no-break space after it" with scenarios {
  with_coast_road(() => {
    expected = run_command(usual)
    roads = "from,to,minutes\nWest,Anse,5\nAnse\u{a0},Middle,20\nMiddle,Baie,20\nBaie,East,5\n"
    write_file("roads.csv", roads)
    expect run_command(usual) == expected
  })
}
