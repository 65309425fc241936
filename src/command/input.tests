// How the command reads its input, and what it refuses.
import server/scenarios { CommandResult, run_command, write_file }
import /src/main {
  lists, refused, usual, with_coast_road, with_files, with_lists, with_stock_lists,
}

const number_places: List<Text> = ["population", "cost", "minutes", "--budget", "--limit"]

// Every number in this input is four, and the one in `place` is written as `written`.
fn run_with_fours(place: Str, written: Str) -> CommandResult {
  [population, cost, minutes, budget, limit] = number_places.map(other => if other == place {
    Text(written)
  } else {
    "4"
  }) else panic("there are five")

  write_file("villages.csv", "name,population,area\nBaie,4,1.2345\nAnse,{population},1.000\n")
  write_file("sites.csv", "name,Cost,committed,minutes\nBaie,4,no,1.000\n4.000,{cost},no,\n")
  write_file("roads.csv", "from,to,minutes,cost\nAnse,Baie,4,1.000\nAnse,4.000,{minutes},\n")
  run_command("{lists} --budget {budget} --limit {limit}")
}

test "names the file that's missing or wrong" with scenarios {
  with_coast_road(() => {
    expect run_command(usual.replace("roads.csv", "x")) == refused("x: no such file or folder")

    write_file("sites.csv", "name,cost\nWest,1\n")
    expect run_command(usual) == refused("sites.csv: there's no committed column")
  })
}

test "refuses a budget or a limit that can't be met" with scenarios {
  with_coast_road(() => {
    expect run_command("{lists} --budget -1 --limit 30").stderr.contains("can't be negative")
    expect run_command("{lists} --budget 2 --limit -1").exit_code == 2

    write_file("sites.csv", "name,cost,committed\nWest,3,yes\n")
    expect run_command(usual) == refused("the committed sites cost 3.00, but the budget is 2.00")
  })
}

test "a cost or a budget of 4.000 isn't read as four" with scenarios {
  roads = "Anse,Harbour,10\nAnse,Mill,12\n"
  with_lists("Anse,100\n", "Harbour,4.000,no\nMill,3.000,no\n", roads, () => {
    expect run_command("{lists} --budget 5000 --limit 30")
      == refused("sites.csv: cost: must be a number with at most 2 decimal places, on line 2")

    write_file("sites.csv", "name,cost,committed\nHarbour,4000,no\nMill,3000,no\n")
    expect run_command("{lists} --budget 10.000 --limit 30")
      == refused("--budget has to be a number with at most 2 decimal places (see --help)")
  })
}

test "any number may have two digits after its point, and none may have more" with scenarios {
  place = each(number_places)
  with_coast_road(() => {
    plain = run_with_fours(place, "4")
    expect plain.exit_code == 0  // Names and ignored columns aren't numbers.

    for written in ["4.0", "4.00"] { expect run_with_fours(place, written) == plain }
    for whole in ["4", "+4", "04", "4000", "0", ""] {
      for fraction in ["000", "500", "125", "0000", "000e0", "000e3", "0".repeat(30)] {
        outcome = run_with_fours(place, "{whole}.{fraction}")
        expect outcome.exit_code == 2 and outcome.stdout == "" and outcome.stderr.contains(place)
        expect place.starts_with("--") or outcome.stderr.ends_with(", on line 3\n")
      }
    }
  })
}

test "refuses a village that's written without its capital on two roads" with scenarios {
  roads = "Anse,Harbour,10\nanse,Mill,12\nanse,Ridge,20\n"
  with_lists("Anse,100\n", "Harbour,1,no\nMill,1,no\nRidge,1,no\n", roads, () => {
    expect run_command("{lists} --budget 3 --limit 30")
      == refused(`"Anse" and "anse" differ only in capitals`)
  })
}

test "a road still leads to a village whose name has a no-break space after it" with scenarios {
  with_coast_road(() => {
    expected = run_command(usual)
    roads = "from,to,minutes\nWest,Anse,5\nAnse\u{a0},Middle,20\nMiddle,Baie,20\nBaie,East,5\n"
    write_file("roads.csv", roads)
    expect run_command(usual) == expected
  })
}

test "reads the lists as a spreadsheet saves them, to the last hundredth" with scenarios {
  expected = """
    150 people in 2 villages, a budget of 2.50 and a limit of 12.5 minutes

                                     Old plan  New plan
    Depots                                  1         2
    Cost                                 1.25      2.50
    People within the limit               150       150
      whichever depot is lost               0       120
    Person-minutes to the primary    1,237.80  1,237.80
      average minutes                    8.25      8.25
      people left out, with no road         0         0
    Person-minutes to the backup         0.00  1,875.30
      average minutes                       -     12.50
      people left out, with no road       150         0

    Sites
    Site  Cost  Old plan   New plan
    Port  1.25  committed  committed
    Mill  1.25  -          open

    Assignments under the old plan
    Village    People  Primary  Minutes  Backup  Minutes  Within the limit
    Étang Sec     120  Port        7.25  -             -  primary only
    Bel, Air       30  Port       12.26  -             -  primary only

    Assignments under the new plan
    Village    People  Primary  Minutes  Backup  Minutes  Within the limit
    Étang Sec     120  Port        7.25  Mill      12.50  both
    Bel, Air       30  Port       12.26  Mill      12.51  primary only

    """
  villages = "\u{feff}Population, Name ,notes\r\n120, Étang\u{a0} Sec ,x\r\n30,\"Bel, Air\",\r\n"
  sites = "COMMITTED,Cost,name\r\nyes,1.25,Port\r\nno,1.25,Mill\r\nno,1.26,Barn\r\n"
  roads = "minutes,to,from\r\n40,Port,Étang Sec\r\n7.25,E\u{301}tang Sec,Port\r\n"
    + "2.5,Fork,Étang Sec\r\n10,Mill,Fork\r\n2.51,\"Bel, Air\",Fork\r\n1,Barn,Fork\r\n"
  with_files(villages, sites, roads, () => {
    expect run_command("{lists} --budget 2.5 --limit 12.5") == CommandResult { stdout: expected }
  })
}

test "refuses a site that's listed again with spaces around its name" with scenarios {
  sites = "Hall,1,no,300\nFort,1,no,\n Hall ,1,no,50\n"
  with_stock_lists("Town,250\n", sites, "Town,Hall,5\nTown,Fort,20\n", () => {
    expect run_command("{usual} --stock") == refused(`sites.csv: "Hall" is listed twice`)
  })
}

test "refuses commitments that together cost a cent too much" with scenarios {
  with_lists("Town,250\n", "Hall,1,yes\nFort,1.01,yes\n", "Town,Hall,5\nTown,Fort,20\n", () => {
    expect run_command(usual) == refused("the committed sites cost 2.01, but the budget is 2.00")
  })
}
