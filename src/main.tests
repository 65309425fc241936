// These tests run the real main on a simulated machine.
import glue
import random
import server/scenarios { CommandResult, run_command, start_command, write_file }
import ./old_module { Answer, OldModule }

const lists = "--villages villages.csv --sites sites.csv --roads roads.csv"
const usual = "{lists} --budget 2 --limit 30"

const too_many_sites =
  "depots: warning: more than 20 sites are uncommitted, so the plan may not be the best\n"

// Each list is given without its header.
fn with_lists(villages: Str, sites: Str, roads: Str, scene: fn()) {
  files = [
    ("villages.csv", "name,population\n{villages}"),
    ("sites.csv", "name,cost,committed\n{sites}"),
    ("roads.csv", "from,to,minutes\n{roads}"),
  ]
  scenarios.run(main, autostart: false, files: files.map(x => (x.0, x.1.bytes)), scene)
}

// One road: West - Anse - Middle - Baie - East. The middle site is 20 minutes from each village,
// and each of the others is 5 minutes from one of them and 45 from the other.
fn with_coast_road(scene: fn()) {
  roads = "West,Anse,5\nAnse,Middle,20\nMiddle,Baie,20\nBaie,East,5\n"
  with_lists("Anse,300\nBaie,200\n", "West,1,no\nMiddle,1,no\nEast,1,no\n", roads, scene)
}

fn refused(message: Str) -> CommandResult {
  CommandResult { exit_code: 2, stderr: "depots: {message}\n" }
}

// The old plan takes Middle, which is best by itself, and then West. With a limit of 45, each end
// can back up the other, so Middle is exchanged for East.
test "compares the old plan with the new one" with scenarios {
  expected = """
    500 people in 2 villages, a budget of 2.00 and a limit of 45 minutes

                                      Old plan   New plan
    Depots                                   2          2
    Cost                                  2.00       2.00
    People within the limit                500        500
      whichever depot is lost              500        500
    Person-minutes to the primary     5,500.00   2,500.00
      average minutes                    11.00       5.00
      people left out, with no road          0          0
    Person-minutes to the backup     15,000.00  22,500.00
      average minutes                    30.00      45.00
      people left out, with no road          0          0

    Sites
    Site    Cost  Old plan  New plan
    West    1.00  open      open
    Middle  1.00  open      -
    East    1.00  -         open

    Assignments under the old plan
    Village  People  Primary  Minutes  Backup  Minutes  Within the limit
    Anse        300  West        5.00  Middle    20.00  both
    Baie        200  Middle     20.00  West      45.00  both

    Assignments under the new plan
    Village  People  Primary  Minutes  Backup  Minutes  Within the limit
    Anse        300  West        5.00  East      45.00  both
    Baie        200  East        5.00  West      45.00  both

    """
  with_coast_road(() => {
    expect run_command("{lists} --budget 2 --limit 45") == CommandResult { stdout: expected }
  })
}

test "six small sites replace a hub that takes the whole budget" with scenarios {
  expected = """
    300 people in 3 villages, a budget of 6.00 and a limit of 30 minutes

                                     Old plan  New plan
    Depots                                  1         6
    Cost                                 6.00      6.00
    People within the limit               300       300
      whichever depot is lost               0       300
    Person-minutes to the primary    7,500.00  1,500.00
      average minutes                   25.00      5.00
      people left out, with no road         0         0
    Person-minutes to the backup         0.00  3,000.00
      average minutes                       -     10.00
      people left out, with no road       300         0

    Sites
    Site         Cost  Old plan  New plan
    Hub          6.00  open      -
    Anse School  1.00  -         open
    Anse Church  1.00  -         open
    Baie School  1.00  -         open
    Baie Church  1.00  -         open
    Cap School   1.00  -         open
    Cap Church   1.00  -         open

    Assignments under the old plan
    Village  People  Primary  Minutes  Backup  Minutes  Within the limit
    Anse        100  Hub        25.00  -             -  primary only
    Baie        100  Hub        25.00  -             -  primary only
    Cap         100  Hub        25.00  -             -  primary only

    Assignments under the new plan
    Village  People  Primary      Minutes  Backup       Minutes  Within the limit
    Anse        100  Anse School     5.00  Anse Church    10.00  both
    Baie        100  Baie School     5.00  Baie Church    10.00  both
    Cap         100  Cap School      5.00  Cap Church     10.00  both

    """
  var sites = "Hub,6,no\n", roads = ""
  for village in ["Anse", "Baie", "Cap"] {
    sites.add("{village} School,1,no\n{village} Church,1,no\n")
    roads.add("Hub,{village},25\n{village},{village} School,5\n{village},{village} Church,10\n")
  }

  with_lists("Anse,100\nBaie,100\nCap,100\n", sites, roads, () => {
    expect run_command("{lists} --budget 6 --limit 30") == CommandResult { stdout: expected }
  })
}

test "with 20 uncommitted sites, the best plan opens the first of those that tie" with scenarios {
  expected = """
    350 people in 4 villages, a budget of 8.00 and a limit of 30 minutes

                                      Old plan  New plan
    Depots                                   2         7
    Cost                                  8.00      8.00
    People within the limit                350       350
      whichever depot is lost                0       300
    Person-minutes to the primary     7,500.00  2,400.00
      average minutes                    21.43      6.86
      people left out, with no road          0         0
    Person-minutes to the backup     39,000.00  9,150.00
      average minutes                   111.43     26.14
      people left out, with no road          0         0

    Sites
    Site    Cost  Old plan   New plan
    Port    2.00  committed  committed
    Hub     6.00  open       -
    Anse 1  1.00  -          open
    Anse 6  1.00  -          open
    Baie 1  1.00  -          open
    Baie 6  1.00  -          open
    Cap 1   1.00  -          open
    Cap 6   1.00  -          open

    Assignments under the old plan
    Village  People  Primary  Minutes  Backup  Minutes  Within the limit
    Anse        100  Hub        25.00  Port     115.00  primary only
    Baie        100  Hub        25.00  Port     115.00  primary only
    Cap         100  Hub        25.00  Port     115.00  primary only
    Port         50  Port        0.00  Hub       90.00  primary only

    Assignments under the new plan
    Village  People  Primary  Minutes  Backup  Minutes  Within the limit
    Anse        100  Anse 6      8.00  Anse 1    10.00  both
    Baie        100  Baie 6      8.00  Baie 1    10.00  both
    Cap         100  Cap 6       8.00  Cap 1     10.00  both
    Port         50  Port        0.00  Anse 6   123.00  primary only

    """
  var sites = "Port,2,yes\nHub,6,no\nFort,9,no\n", roads = "Hub,Port,90\nPort,Fort,40\n"
  for village in ["Anse", "Baie", "Cap"] {
    roads.add("Hub,{village},25\n")
    for number in 1..=6 {
      sites.add("{village} {number},1,no\n")
      roads.add("{village},{village} {number},{if number == 6 { 8 } else { 10 }}\n")
    }
  }

  with_lists("Anse,100\nBaie,100\nCap,100\nPort,50\n", sites, roads, () => {
    expect run_command("{lists} --budget 8 --limit 30") == CommandResult { stdout: expected }
  })
}

const town_and_island = "Town,1000\nIsland,900\n"

test "an island keeps its only depot, though that's beyond the limit" with scenarios {
  expected = """
    1,900 people in 2 villages, a budget of 2.00 and a limit of 30 minutes

                                      Old plan   New plan
    Depots                                   2          2
    Cost                                  2.00       2.00
    People within the limit              1,000      1,000
      whichever depot is lost                0          0
    Person-minutes to the primary    27,900.00  27,900.00
      average minutes                    14.68      14.68
      people left out, with no road          0          0
    Person-minutes to the backup          0.00       0.00
      average minutes                        -          -
      people left out, with no road      1,900      1,900

    Sites
    Site   Cost  Old plan  New plan
    Town   1.00  open      open
    Jetty  1.00  open      open

    Assignments under the old plan
    Village  People  Primary  Minutes  Backup  Minutes  Within the limit
    Town      1,000  Town        0.00  -             -  primary only
    Island      900  Jetty      31.00  -             -  neither

    Assignments under the new plan
    Village  People  Primary  Minutes  Backup  Minutes  Within the limit
    Town      1,000  Town        0.00  -             -  primary only
    Island      900  Jetty      31.00  -             -  neither

    """
  sites = "Town,1,no\nMill,1,no\nJetty,1,no\n"
  with_lists(town_and_island, sites, "Town,Mill,10\nIsland,Jetty,31\n", () => {
    expect run_command(usual) == CommandResult { stdout: expected }

    var many_sites = "name,cost,committed\nTown,1,no\nJetty,1,no\n"
    var roads = "from,to,minutes\nIsland,Jetty,31\n"
    for barn in 1..=19 {
      many_sites.add("Barn {barn},1,no\n")
      roads.add("Town,Barn {barn},{barn}\n")
    }

    write_file("sites.csv", many_sites)
    write_file("roads.csv", roads)
    expect run_command(usual) == CommandResult { stdout: expected, stderr: too_many_sites }
  })
}

test "an island's trip may get longer, if it was beyond the limit" with scenarios {
  expected = """
    1,900 people in 2 villages, a budget of 3.00 and a limit of 30 minutes

                                      Old plan   New plan
    Depots                                   2          3
    Cost                                  3.00       3.00
    People within the limit              1,000      1,000
      whichever depot is lost                0      1,000
    Person-minutes to the primary    27,900.00  45,000.00
      average minutes                    14.68      23.68
      people left out, with no road          0          0
    Person-minutes to the backup          0.00  10,000.00
      average minutes                        -      10.00
      people left out, with no road      1,900        900

    Sites
    Site   Cost  Old plan  New plan
    Town   1.00  open      open
    Mill   1.00  -         open
    Jetty  2.00  open      -
    Point  1.00  -         open

    Assignments under the old plan
    Village  People  Primary  Minutes  Backup  Minutes  Within the limit
    Town      1,000  Town        0.00  -             -  primary only
    Island      900  Jetty      31.00  -             -  neither

    Assignments under the new plan
    Village  People  Primary  Minutes  Backup  Minutes  Within the limit
    Town      1,000  Town        0.00  Mill      10.00  both
    Island      900  Point      50.00  -             -  neither

    """
  sites = "Town,1,no\nMill,1,no\nJetty,2,no\nPoint,1,no\n"
  with_lists(town_and_island, sites, "Town,Mill,10\nIsland,Jetty,31\nIsland,Point,50\n", () => {
    expect run_command("{lists} --budget 3 --limit 30") == CommandResult { stdout: expected }
  })
}

test "names the file that's missing or wrong" with scenarios {
  with_coast_road(() => {
    expect run_command(usual.replace("roads.csv", "x")) == refused("x: no such file or folder")

    write_file("sites.csv", "name,cost\nWest,1\n")
    expect run_command(usual) == refused("sites.csv: there's no committed column")
  })
}

test "refuses a budget or a limit that can't be met" with scenarios {
  with_coast_road(() => {
    expect run_command("{lists} --budget -1 --limit 30").stderr.contains("can't be negative")
    expect run_command("{lists} --budget 2 --limit -1").exit_code == 2

    write_file("sites.csv", "name,cost,committed\nWest,3,yes\n")
    expect run_command(usual) == refused("the committed sites cost 3.00, but the budget is 2.00")
  })
}

test "a cost or a budget of 4.000 isn't read as four" with scenarios {
  roads = "Anse,Harbour,10\nAnse,Mill,12\n"
  with_lists("Anse,100\n", "Harbour,4.000,no\nMill,3.000,no\n", roads, () => {
    expect run_command("{lists} --budget 5000 --limit 30")
      == refused("sites.csv: cost: must be a number with at most 2 decimal places, on line 2")

    write_file("sites.csv", "name,cost,committed\nHarbour,4000,no\nMill,3000,no\n")
    expect run_command("{lists} --budget 10.000 --limit 30")
      == refused("--budget has to be a number with at most 2 decimal places (see --help)")
  })
}

// Every number in this input is four, and the one in `place` is written as `written`.
fn run_with_fours(place: Str, written: Str) -> CommandResult {
  [population, cost, minutes, budget, limit] = number_places.map(other => if other == place {
    Text(written)
  } else {
    "4"
  }) else panic("there are five")

  write_file("villages.csv", "name,population,area\nBaie,4,1.2345\nAnse,{population},1.000\n")
  write_file("sites.csv", "name,Cost,committed,minutes\nBaie,4,no,1.000\n4.000,{cost},no,\n")
  write_file("roads.csv", "from,to,minutes,cost\nAnse,Baie,4,1.000\nAnse,4.000,{minutes},\n")
  run_command("{lists} --budget {budget} --limit {limit}")
}

const number_places: List<Text> = ["population", "cost", "minutes", "--budget", "--limit"]

test "any number may have two digits after its point, and none may have more" with scenarios {
  place = each(number_places)
  with_coast_road(() => {
    plain = run_with_fours(place, "4")
    expect plain.exit_code == 0  // Names and ignored columns aren't numbers.

    for written in ["4.0", "4.00"] { expect run_with_fours(place, written) == plain }
    for whole in ["4", "+4", "04", "4000", "0", ""] {
      for fraction in ["000", "500", "125", "0000", "000e0", "000e3", "0".repeat(30)] {
        outcome = run_with_fours(place, "{whole}.{fraction}")
        expect outcome.exit_code == 2 and outcome.stdout == "" and outcome.stderr.contains(place)
        expect place.starts_with("--") or outcome.stderr.ends_with(", on line 3\n")
      }
    }
  })
}

test "warns once about each place that's on no road, and still plans" with scenarios {
  with_coast_road(() => {
    write_file("villages.csv", "name,population\nAnse,300\nLa Baie,200\n")
    write_file("sites.csv", "name,cost,committed\nLa Baie,1,no\nWest,1,no\nEst,1,no\n")
    outcome = run_command(usual)
    expect outcome.exit_code == 0 and outcome.stdout.contains("La Baie     200  La Baie     0.00")
    expect outcome.stderr == """
      depots: warning: a road ends at East, which isn't a village or a site
      depots: warning: no road leads to "La Baie"
      depots: warning: no road leads to Est

      """
  })
}

test "warns of a village that's misspelled on just one of its roads" with scenarios {
  with_coast_road(() => {
    roads = "from,to,minutes\nWest,Anse,5\nAnes,Middle,20\nMiddle,Baie,20\nBaie,East,5\n"
    write_file("roads.csv", roads)
    outcome = run_command(usual)
    expect outcome.exit_code == 0
    expect outcome.stderr
      == "depots: warning: a road ends at Anes, which isn't a village or a site\n"
  })
}

test "warns when ditto marks swallow a row, and reads the list as CSV does" with scenarios {
  expected = """
    600 people in 3 villages, a budget of 2.00 and a limit of 30 minutes

                                      Old plan   New plan
    Depots                                   2          2
    Cost                                  2.00       2.00
    People within the limit                300        300
      whichever depot is lost              300        300
    Person-minutes to the primary    18,000.00  18,000.00
      average minutes                    30.00      30.00
      people left out, with no road          0          0
    Person-minutes to the backup     24,000.00  24,000.00
      average minutes                    40.00      40.00
      people left out, with no road          0          0

    Sites
    Site  Cost  Old plan  New plan
    Anse  1.00  open      open
    Baie  1.00  open      open

    Assignments under the old plan
    Village  People  Primary  Minutes  Backup  Minutes  Within the limit
    Anse        100  Anse        0.00  Baie      10.00  both
    Baie        200  Baie        0.00  Anse      10.00  both
    Cap         300  Baie       60.00  Anse      70.00  neither

    Assignments under the new plan
    Village  People  Primary  Minutes  Backup  Minutes  Within the limit
    Anse        100  Anse        0.00  Baie      10.00  both
    Baie        200  Baie        0.00  Anse      10.00  both
    Cap         300  Baie       60.00  Anse      70.00  neither

    """
  with_lists("Anse,100\nBaie,200\nCap,300\n", "", "Anse,Baie,10\nBaie,Cap,60\n", () => {
    rows = "Anse,1,no,parish\nBaie,1,no,\"\nCap,1,yes,\"\n"
    write_file("sites.csv", "name,cost,committed,owner\n{rows}")
    expect run_command(usual) == CommandResult {
      stdout: expected,
      stderr: "depots: warning: sites.csv: quotation marks join lines 3 to 4 into one row\n",
    }
  })
}

// Writes the rows with a column of notes on each side, and blank lines here and there. Returns the
// warnings that are due, going by the lines that each row was written on.
fn write_with_notes(file: Str, rows: [Text], edit rng: random.Rng) -> Text {
  ending = if rng.below(2) == 0 { "\n" } else { "\r\n" }
  var text = if rng.below(2) == 0 { "" } else { "\u{feff}" }, warnings = ""
  for at, row in rows {
    text.add(ending.repeat(min(at, 1) + rng.below(2)))
    first = text.count("\n") + 1
    text.add("\"left{drawn_note(edit rng)}\",{row},\"{drawn_note(edit rng)}\"")
    last = text.count("\n") + 1
    if last > first {
      warnings.add("depots: warning: {file}: ")
      warnings.add("quotation marks join lines {first} to {last} into one row\n")
    }
  }

  write_file(file, text + ending.repeat(rng.below(3)))
  warnings
}

fn drawn_note(edit rng: random.Rng) -> Text {
  notes: List<Text> = ["", "a", "a,b", "\"\"", "\n", "\r\n", "a\n\nb\n", "\nCap,1,yes,\"\""]
  notes[rng.below(notes.size)]
}

test "each row that spans lines gets one warning, in order and before any other" (seed: u32)
    with scenarios {
  var rng = random.new(seed)
  files = "--roads roads.csv --sites sites+é.csv --villages villages.csv"
  command = "{files} --budget 2 --limit 30{if rng.below(2) == 0 { "" } else { " --stock" }}"
  with_coast_road(() => {
    villages = write_with_notes("villages.csv", ["name,population", "Anse,3", "Isle,2"], edit rng)
    rows: List<Text> = ["name,cost,committed,capacity", "\"West\n\",1,no,", "Anse,1,yes,5"]
    sites = write_with_notes("sites+é.csv", rows, edit rng)
    roads = write_with_notes("roads.csv", ["from,to,minutes", "West,Anse,5"], edit rng)
    outcome = run_command(command)
    expect outcome.exit_code == 0 and outcome.stdout.starts_with("5 people in 2 villages")
    expect outcome.stderr == "{villages}{sites}{roads}depots: warning: no road leads to Isle\n"
  })
}

test "refused input gets only its error, though a row spans lines" with scenarios {
  with_lists("\"Anse\n\",1\n", "Anse,3,yes\n", "", () => {
    expect run_command(usual) == refused("the committed sites cost 3.00, but the budget is 2.00")

    write_file("roads.csv", "from,to,minutes\n\"Anse\n\",Baie,1\nBaie,Cap,-1\n")
    expect run_command(usual) == refused("roads.csv: minutes: can't be negative, on line 4")
  })
}

test "refuses a village that's written without its capital on two roads" with scenarios {
  roads = "Anse,Harbour,10\nanse,Mill,12\nanse,Ridge,20\n"
  with_lists("Anse,100\n", "Harbour,1,no\nMill,1,no\nRidge,1,no\n", roads, () => {
    expect run_command("{lists} --budget 3 --limit 30")
      == refused(`"Anse" and "anse" differ only in capitals`)
  })
}

test "a road still leads to a village whose name has a no-break space after it" with scenarios {
  with_coast_road(() => {
    expected = run_command(usual)
    roads = "from,to,minutes\nWest,Anse,5\nAnse\u{a0},Middle,20\nMiddle,Baie,20\nBaie,East,5\n"
    write_file("roads.csv", roads)
    expect run_command(usual) == expected
  })
}

test "prints no plan if the old module's answer is wrong" with scenarios {
  with_coast_road(() => {
    OldModule.plan.answer_next(Answer { times: [], chosen: [] })
    expect run_command(usual) == CommandResult {
      exit_code: 1,
      stderr: "depots: the old Python module failed: its travel times don't fit the lists\n",
    }
  })
}

test "prints no plan if the old module raises an exception" with scenarios {
  with_coast_road(() => {
    OldModule.plan.answer_next(glue.LibraryError { message: "MemoryError" })
    expect run_command(usual) == CommandResult {
      exit_code: 1,
      stderr: "depots: the old Python module failed: MemoryError\n",
    }
  })
}

test "a reader that goes away ends the tool with 141" with scenarios {
  with_coast_road(() => {
    process = start_command(usual)
    process.close_output()
    expect process.wait_for_exit(1m) == 141
  })
}

// Like `with_lists`, but each site's row ends with its capacity.
fn with_capacities(villages: Str, sites: Str, roads: Str, scene: fn()) {
  with_lists(villages, "", roads, () => {
    write_file("sites.csv", "name,cost,committed,capacity\n{sites}")
    scene()
  })
}

const town_sites = "Shed,1,no,200\nHut,1,no,200\nBarn,1,no,1000\nHall,1,no,800\nFort,1,no,\n"
const town_roads = "Town,Shed,5\nTown,Hut,6\nTown,Barn,20\nTown,Hall,30\nTown,Fort,31\n"

test "without --stock, capacities are ignored, even bad ones" with scenarios {
  expected = """
    1,000 people in 1 village, a budget of 2.00 and a limit of 30 minutes

                                     Old plan  New plan
    Depots                                  1         2
    Cost                                 1.00      2.00
    People within the limit             1,000     1,000
      whichever depot is lost               0     1,000
    Person-minutes to the primary    5,000.00  5,000.00
      average minutes                    5.00      5.00
      people left out, with no road         0         0
    Person-minutes to the backup         0.00  6,000.00
      average minutes                       -      6.00
      people left out, with no road     1,000         0

    Sites
    Site  Cost  Old plan  New plan
    Shed  1.00  open      open
    Hut   1.00  -         open

    Assignments under the old plan
    Village  People  Primary  Minutes  Backup  Minutes  Within the limit
    Town      1,000  Shed        5.00  -             -  primary only

    Assignments under the new plan
    Village  People  Primary  Minutes  Backup  Minutes  Within the limit
    Town      1,000  Shed        5.00  Hut        6.00  both

    """
  sites = "Shed,1,no,small\nHut,1,no,-5\nBarn,1,no,1.000\nHall,1,no,800\nFort,1,no,\n"
  with_capacities("Town,1000\n", sites, town_roads, () => {
    expect run_command(usual) == CommandResult { stdout: expected }
  })
}

test "--stock refuses a bad capacity, or a list without them" with scenarios {
  with_capacities("Town,1000\n", town_sites.replace("1000", "1.000"), town_roads, () => {
    expect run_command("{usual} --stock")
      == refused("sites.csv: capacity: must be a whole number, on line 4")

    write_file("sites.csv", "name,cost,committed,size\n{town_sites}")
    expect run_command("{usual} --stock") == refused("sites.csv: there's no capacity column")
  })
}

test "--stock reports the supply, the stock and each loss, even of a commitment" with scenarios {
  expected = """
    127 people in 4 villages, a budget of 4.00 and a limit of 20 minutes

                                     Old plan  New plan
    Depots                                  4         4
    Cost                                 4.00      4.00
    People within the limit               120       120
      whichever depot is lost             120       120
    Person-minutes to the primary      660.00    660.00
      average minutes                    5.50      5.50
      people left out, with no road         7         7
    Person-minutes to the backup     1,800.00  1,800.00
      average minutes                   15.00     15.00
      people left out, with no road         7         7

    Sites
    Site  Cost  Old plan   New plan
    Yard  1.00  committed  committed
    Mid   1.00  committed  committed
    Mill  1.00  committed  committed
    Fort  1.00  committed  committed

    Assignments under the old plan
    Village  People  Primary  Minutes  Backup  Minutes  Within the limit
    West         60  Yard        1.00  Mid       10.00  both
    East         60  Mid        10.00  Mill      20.00  both
    Ruin          0  Mid         1.00  Yard      12.00  both
    Rock          7  -              -  -             -  neither

    Assignments under the new plan
    Village  People  Primary  Minutes  Backup  Minutes  Within the limit
    West         60  Yard        1.00  Mid       10.00  both
    East         60  Mid        10.00  Mill      20.00  both
    Ruin          0  Mid         1.00  Yard      12.00  both
    Rock          7  -              -  -             -  neither

    Supply
                                      Old plan  New plan
    People supplied within the limit       110       110
      at worst                              30        30
    People with nothing                      7         7
      at worst                              52        52
    Kits to stock                          155       155

    Stock under the new plan
    Depot  Capacity  Usual  Stock  When lost
    Yard          0      0      0  -
    Mid          80     80     80  -
    Mill         30     30     30  -
    Fort         45     10     45  Mid

    Losses under the new plan
    Depot lost  Within the limit  Beyond it  With nothing
    Yard                     110         10             7
    Mid                       30         45            52
    Mill                      80         40             7
    Fort                     110          0            17

    """
  sites = "Yard,1,yes,0\nMid,1,yes,80\nMill,1,yes,30\nFort,1,yes,45\n"
  roads = "West,Yard,1\nWest,Mid,10\nEast,Mid,10\nEast,Mill,20\nWest,Fort,20.01\nRuin,Mid,1\n"
  with_capacities("West,60\nEast,60\nRuin,0\nRock,7\n", sites, roads, () => {
    expect run_command("{lists} --budget 4 --limit 20 --stock")
      == CommandResult { stdout: expected, stderr: "depots: warning: no road leads to Rock\n" }
  })
}

test "with --stock, leaving nobody with nothing comes before any backup" with scenarios {
  expected = """
    1,000 people in 1 village, a budget of 2.00 and a limit of 30 minutes

                                     Old plan   New plan
    Depots                                  1          2
    Cost                                 1.00       2.00
    People within the limit             1,000      1,000
      whichever depot is lost               0          0
    Person-minutes to the primary    5,000.00  20,000.00
      average minutes                    5.00      20.00
      people left out, with no road         0          0
    Person-minutes to the backup         0.00  31,000.00
      average minutes                       -      31.00
      people left out, with no road     1,000          0

    Sites
    Site  Cost  Old plan  New plan
    Shed  1.00  open      -
    Barn  1.00  -         open
    Fort  1.00  -         open

    Assignments under the old plan
    Village  People  Primary  Minutes  Backup  Minutes  Within the limit
    Town      1,000  Shed        5.00  -             -  primary only

    Assignments under the new plan
    Village  People  Primary  Minutes  Backup  Minutes  Within the limit
    Town      1,000  Barn       20.00  Fort      31.00  primary only

    Supply
                                      Old plan  New plan
    People supplied within the limit       200     1,000
      at worst                               0         0
    People with nothing                    800         0
      at worst                           1,000         0
    Kits to stock                          200     2,000

    Stock under the new plan
    Depot  Capacity  Usual  Stock  When lost
    Barn      1,000  1,000  1,000  -
    Fort          -      0  1,000  Barn

    Losses under the new plan
    Depot lost  Within the limit  Beyond it  With nothing
    Barn                       0      1,000             0
    Fort                   1,000          0             0

    """
  with_capacities("Town,1000\n", town_sites, town_roads, () => {
    expect run_command("{usual} --stock") == CommandResult { stdout: expected }
  })
}

test "but the old plan's figure for a lost depot still binds" with scenarios {
  expected = """
    200 people in 2 villages, a budget of 2.00 and a limit of 30 minutes

                                     Old plan  New plan
    Depots                                  2         2
    Cost                                 2.00      2.00
    People within the limit               200       200
      whichever depot is lost             200       200
    Person-minutes to the primary        0.00  1,000.00
      average minutes                    0.00      5.00
      people left out, with no road         0         0
    Person-minutes to the backup     2,000.00  3,000.00
      average minutes                   10.00     15.00
      people left out, with no road         0         0

    Sites
    Site  Cost  Old plan  New plan
    Anse  1.00  open      -
    Baie  1.00  open      open
    Barn  1.00  -         open

    Assignments under the old plan
    Village  People  Primary  Minutes  Backup  Minutes  Within the limit
    Anse        100  Anse        0.00  Baie      10.00  both
    Baie        100  Baie        0.00  Anse      10.00  both

    Assignments under the new plan
    Village  People  Primary  Minutes  Backup  Minutes  Within the limit
    Anse        100  Baie       10.00  Barn      10.00  both
    Baie        100  Baie        0.00  Barn      20.00  both

    Supply
                                      Old plan  New plan
    People supplied within the limit       130       200
      at worst                              50        80
    People with nothing                     70         0
      at worst                             150       120
    Kits to stock                          130       280

    Stock under the new plan
    Depot  Capacity  Usual  Stock  When lost
    Baie         80     80     80  -
    Barn          -    120    200  Baie

    Losses under the new plan
    Depot lost  Within the limit  Beyond it  With nothing
    Baie                     200          0             0
    Barn                      80          0           120

    """
  sites = "Anse,1,no,50\nBaie,1,no,80\nBarn,1,no,\nFort,1,no,\n"
  roads = "Anse,Baie,10\nAnse,Barn,10\nAnse,Fort,60\n"
  with_capacities("Anse,100\nBaie,100\n", sites, roads, () => {
    expect run_command("{usual} --stock") == CommandResult { stdout: expected }
  })
}

test "with --stock and 21 uncommitted sites, exchanges find the larger depots" with scenarios {
  expected = """
    500 people in 2 villages, a budget of 3.00 and a limit of 30 minutes

                                      Old plan   New plan
    Depots                                   2          3
    Cost                                  2.00       3.00
    People within the limit                500        500
      whichever depot is lost                0        400
    Person-minutes to the primary       400.00   7,200.00
      average minutes                     0.80      14.40
      people left out, with no road          0          0
    Person-minutes to the backup     20,100.00  13,400.00
      average minutes                    40.20      26.80
      people left out, with no road          0          0

    Sites
    Site     Cost  Old plan   New plan
    Site 1   1.00  open       -
    Site 18  1.00  -          open
    Site 19  1.00  -          open
    Cove     1.00  committed  committed

    Assignments under the old plan
    Village  People  Primary  Minutes  Backup  Minutes  Within the limit
    Town        400  Site 1      1.00  Cove      40.00  primary only
    Cove        100  Cove        0.00  Site 1    41.00  primary only

    Assignments under the new plan
    Village  People  Primary  Minutes  Backup   Minutes  Within the limit
    Town        400  Site 18    18.00  Site 19    19.00  both
    Cove        100  Cove        0.00  Site 18    58.00  primary only

    Supply
                                      Old plan  New plan
    People supplied within the limit       110       500
      at worst                              10       400
    People with nothing                      0         0
      at worst                             490         0
    Kits to stock                          510       900

    Stock under the new plan
    Depot    Capacity  Usual  Stock  When lost
    Site 18       400    400    400  -
    Site 19       450      0    400  Site 18
    Cove            -    100    100  -

    Losses under the new plan
    Depot lost  Within the limit  Beyond it  With nothing
    Site 18                  500          0             0
    Site 19                  500          0             0
    Cove                     400        100             0

    """
  capacities = List.filled_by(17, at => "{10 * (at + 1)}") + ["400", "450", "", ""]
  var sites = "", roads = ""
  for at, capacity in capacities {
    sites.add("Site {at + 1},1,no,{capacity}\n")
    roads.add("Town,Site {at + 1},{at + 1}\n")
  }

  with_capacities("Town,400\nCove,100\n", "{sites}Cove,1,yes,\n", "{roads}Town,Cove,40\n", () => {
    expect run_command("{lists} --budget 3 --limit 30 --stock")
      == CommandResult { stdout: expected, stderr: too_many_sites }
  })
}

test "an island's only depot doesn't hide a town's need of a real backup" with scenarios {
  expected = """
    2,000 people in 2 villages, a budget of 100.00 and a limit of 30 minutes

                                      Old plan   New plan
    Depots                                   2          3
    Cost                                  4.00       7.00
    People within the limit              2,000      2,000
      whichever depot is lost                0      1,000
    Person-minutes to the primary    10,000.00  10,000.00
      average minutes                     5.00       5.00
      people left out, with no road          0          0
    Person-minutes to the backup          0.00   5,000.00
      average minutes                        -       5.00
      people left out, with no road      2,000      1,000

    Sites
    Site   Cost  Old plan  New plan
    Store  3.00  open      open
    Barn   3.00  -         open
    Pier   1.00  open      open

    Assignments under the old plan
    Village  People  Primary  Minutes  Backup  Minutes  Within the limit
    Town      1,000  Store       5.00  -             -  primary only
    Isle      1,000  Pier        5.00  -             -  primary only

    Assignments under the new plan
    Village  People  Primary  Minutes  Backup  Minutes  Within the limit
    Town      1,000  Store       5.00  Barn       5.00  both
    Isle      1,000  Pier        5.00  -             -  primary only

    Supply
                                      Old plan  New plan
    People supplied within the limit     2,000     2,000
      at worst                           1,000     1,000
    People with nothing                      0         0
      at worst                           1,000     1,000
    Kits to stock                        2,000     3,000

    Stock under the new plan
    Depot  Capacity  Usual  Stock  When lost
    Store         -  1,000  1,000  -
    Barn          -      0  1,000  Store
    Pier          -  1,000  1,000  -

    Losses under the new plan
    Depot lost  Within the limit  Beyond it  With nothing
    Store                  2,000          0             0
    Barn                   2,000          0             0
    Pier                   1,000          0         1,000

    """
  sites = "Store,3,no,\nBarn,3,no,\nA,1,no,10\nB,1,no,10\nPier,1,no,\n"
  roads = "Town,Store,5\nTown,Barn,5\nTown,A,5\nTown,B,5\nIsle,Pier,5\n"
  with_capacities("Town,1000\nIsle,1000\n", sites, roads, () => {
    expect run_command("{lists} --budget 100 --limit 30 --stock")
      == CommandResult { stdout: expected }
  })
}

test "nor does it with 21 uncommitted sites" with scenarios {
  expected = """
    2,000 people in 2 villages, a budget of 7.00 and a limit of 30 minutes

                                      Old plan   New plan
    Depots                                   2          3
    Cost                                  4.00       7.00
    People within the limit              2,000      2,000
      whichever depot is lost                0      1,000
    Person-minutes to the primary    10,000.00  10,000.00
      average minutes                     5.00       5.00
      people left out, with no road          0          0
    Person-minutes to the backup          0.00  25,000.00
      average minutes                        -      25.00
      people left out, with no road      2,000      1,000

    Sites
    Site   Cost  Old plan  New plan
    Store  3.00  open      open
    Barn   3.00  -         open
    Pier   1.00  open      open

    Assignments under the old plan
    Village  People  Primary  Minutes  Backup  Minutes  Within the limit
    Town      1,000  Store       5.00  -             -  primary only
    Isle      1,000  Pier        5.00  -             -  primary only

    Assignments under the new plan
    Village  People  Primary  Minutes  Backup  Minutes  Within the limit
    Town      1,000  Store       5.00  Barn      25.00  both
    Isle      1,000  Pier        5.00  -             -  primary only

    Supply
                                      Old plan  New plan
    People supplied within the limit     2,000     2,000
      at worst                           1,000     1,000
    People with nothing                      0         0
      at worst                           1,000     1,000
    Kits to stock                        2,000     3,000

    Stock under the new plan
    Depot  Capacity  Usual  Stock  When lost
    Store         -  1,000  1,000  -
    Barn          -      0  1,000  Store
    Pier          -  1,000  1,000  -

    Losses under the new plan
    Depot lost  Within the limit  Beyond it  With nothing
    Store                  2,000          0             0
    Barn                   2,000          0             0
    Pier                   1,000          0         1,000

    """
  var sites = "Store,3,no,\nBarn,3,no,\nPier,1,no,\n"
  var roads = "Town,Store,5\nTown,Barn,25\nIsle,Pier,5\n"
  for shed in 1..=18 {
    sites.add("Shed {shed},3,no,10\n")
    roads.add("Town,Shed {shed},{5 + shed}\n")
  }

  with_capacities("Town,1000\nIsle,1000\n", sites, roads, () => {
    expect run_command("{lists} --budget 7 --limit 30 --stock")
      == CommandResult { stdout: expected, stderr: too_many_sites }
  })
}

test "nor does it hide a town's need of kits within the limit" with scenarios {
  expected = """
    7,000 people in 3 villages, a budget of 7.00 and a limit of 30 minutes

                                      Old plan   New plan
    Depots                                   3          5
    Cost                                  5.00       7.00
    People within the limit              2,000      2,000
      whichever depot is lost                0      1,000
    Person-minutes to the primary    10,000.00  10,000.00
      average minutes                     5.00       5.00
      people left out, with no road      5,000      5,000
    Person-minutes to the backup     90,000.00  20,000.00
      average minutes                    90.00      20.00
      people left out, with no road      6,000      6,000

    Sites
    Site   Cost  Old plan   New plan
    Store  3.00  committed  committed
    Far    1.00  committed  committed
    Barn   1.00  -          open
    Loft   1.00  -          open
    Pier   1.00  open       open

    Assignments under the old plan
    Village  People  Primary  Minutes  Backup  Minutes  Within the limit
    Town      1,000  Store       5.00  Far       90.00  primary only
    Isle      1,000  Pier        5.00  -             -  primary only
    Rock      5,000  -              -  -             -  neither

    Assignments under the new plan
    Village  People  Primary  Minutes  Backup  Minutes  Within the limit
    Town      1,000  Store       5.00  Barn      20.00  both
    Isle      1,000  Pier        5.00  -             -  primary only
    Rock      5,000  -              -  -             -  neither

    Supply
                                      Old plan  New plan
    People supplied within the limit     2,000     2,000
      at worst                           1,000     1,000
    People with nothing                  5,000     5,000
      at worst                           6,000     6,000
    Kits to stock                        3,000     3,000

    Stock under the new plan
    Depot  Capacity  Usual  Stock  When lost
    Store         -  1,000  1,000  -
    Far           -      0      0  -
    Barn        500      0    500  Store
    Loft        500      0    500  Store
    Pier          -  1,000  1,000  -

    Losses under the new plan
    Depot lost  Within the limit  Beyond it  With nothing
    Store                  2,000          0         5,000
    Far                    2,000          0         5,000
    Barn                   2,000          0         5,000
    Loft                   2,000          0         5,000
    Pier                   1,000          0         6,000

    """
  sites = "Store,3,yes,\nFar,1,yes,\nShed,1,no,10\nBarn,1,no,500\nLoft,1,no,500\nPier,1,no,\n"
  roads = "Town,Store,5\nTown,Far,90\nTown,Shed,6\nTown,Barn,20\nTown,Loft,30\nIsle,Pier,5\n"
  with_capacities("Town,1000\nIsle,1000\nRock,5000\n", sites, roads, () => {
    expect run_command("{lists} --budget 7 --limit 30 --stock")
      == CommandResult { stdout: expected, stderr: "depots: warning: no road leads to Rock\n" }
  })
}

test "a kit for everyone after a lesser loss comes before any kit within the limit" with scenarios {
  expected = """
    3,100 people in 3 villages, a budget of 3.00 and a limit of 30 minutes

                                      Old plan   New plan
    Depots                                   2          3
    Cost                                  2.00       3.00
    People within the limit              3,100      3,100
      whichever depot is lost                0          0
    Person-minutes to the primary    17,000.00  17,000.00
      average minutes                     5.48       5.48
      people left out, with no road          0          0
    Person-minutes to the backup          0.00  46,500.00
      average minutes                        -      42.27
      people left out, with no road      3,100      2,000

    Sites
    Site   Cost  Old plan   New plan
    Store  1.00  committed  committed
    Pier   1.00  committed  committed
    Barn   1.00  -          open

    Assignments under the old plan
    Village  People  Primary  Minutes  Backup  Minutes  Within the limit
    Town      1,000  Store       5.00  -             -  primary only
    Hill        100  Store      20.00  -             -  primary only
    Isle      2,000  Pier        5.00  -             -  primary only

    Assignments under the new plan
    Village  People  Primary  Minutes  Backup  Minutes  Within the limit
    Town      1,000  Store       5.00  Barn      40.00  primary only
    Hill        100  Store      20.00  Barn      65.00  primary only
    Isle      2,000  Pier        5.00  -             -  primary only

    Supply
                                      Old plan  New plan
    People supplied within the limit     3,000     3,000
      at worst                           1,000     1,000
    People with nothing                    100         0
      at worst                           2,100     2,000
    Kits to stock                        3,000     4,100

    Stock under the new plan
    Depot  Capacity  Usual  Stock  When lost
    Store     1,000  1,000  1,000  -
    Pier          -  2,000  2,000  -
    Barn          -    100  1,100  Store

    Losses under the new plan
    Depot lost  Within the limit  Beyond it  With nothing
    Store                  2,000      1,100             0
    Pier                   1,000        100         2,000
    Barn                   3,000          0           100

    """
  sites = "Store,1,yes,1000\nPier,1,yes,\nHut,1,no,100\nBarn,1,no,\n"
  roads = "Town,Store,5\nTown,Barn,40\nHill,Store,20\nHill,Hut,25\nIsle,Pier,5\n"
  with_capacities("Town,1000\nHill,100\nIsle,2000\n", sites, roads, () => {
    expect run_command("{lists} --budget 3 --limit 30 --stock")
      == CommandResult { stdout: expected }
  })
}

test "with money for one depot, a warehouse isn't swapped for a cheaper shed" with scenarios {
  expected = """
    1,000 people in 1 village, a budget of 4.00 and a limit of 30 minutes

                                     Old plan  New plan
    Depots                                  1         1
    Cost                                 3.00      3.00
    People within the limit             1,000     1,000
      whichever depot is lost               0         0
    Person-minutes to the primary    5,000.00  5,000.00
      average minutes                    5.00      5.00
      people left out, with no road         0         0
    Person-minutes to the backup         0.00      0.00
      average minutes                       -         -
      people left out, with no road     1,000     1,000

    Sites
    Site   Cost  Old plan  New plan
    Store  3.00  open      open

    Assignments under the old plan
    Village  People  Primary  Minutes  Backup  Minutes  Within the limit
    Town      1,000  Store       5.00  -             -  primary only

    Assignments under the new plan
    Village  People  Primary  Minutes  Backup  Minutes  Within the limit
    Town      1,000  Store       5.00  -             -  primary only

    Supply
                                      Old plan  New plan
    People supplied within the limit     1,000     1,000
      at worst                               0         0
    People with nothing                      0         0
      at worst                           1,000     1,000
    Kits to stock                        1,000     1,000

    Stock under the new plan
    Depot  Capacity  Usual  Stock  When lost
    Store         -  1,000  1,000  -

    Losses under the new plan
    Depot lost  Within the limit  Beyond it  With nothing
    Store                      0          0         1,000

    """
  roads = "Town,Store,5\nTown,Shed,5\n"
  with_capacities("Town,1000\n", "Store,3,no,\nShed,2,no,10\n", roads, () => {
    expect run_command("{lists} --budget 4 --limit 30 --stock")
      == CommandResult { stdout: expected }
  })
}

fn with_town_and_cove(scene: fn()) {
  roads = "Town,Hall,5\nTown,Fort,20\nCove,Fort,5\n"
  with_capacities("Town,1000\nCove,9\n", "Hall,1,no,5000\nFort,1,no,\n", roads, scene)
}

test "--pallet rounds up each stock and both totals, even if a pallet is one kit" with scenarios {
  expected = """
    1,009 people in 2 villages, a budget of 2.00 and a limit of 30 minutes

                                      Old plan   New plan
    Depots                                   2          2
    Cost                                  2.00       2.00
    People within the limit              1,009      1,009
      whichever depot is lost            1,009      1,009
    Person-minutes to the primary     5,045.00   5,045.00
      average minutes                     5.00       5.00
      people left out, with no road          0          0
    Person-minutes to the backup     20,270.00  20,270.00
      average minutes                    20.09      20.09
      people left out, with no road          0          0

    Sites
    Site  Cost  Old plan  New plan
    Hall  1.00  open      open
    Fort  1.00  open      open

    Assignments under the old plan
    Village  People  Primary  Minutes  Backup  Minutes  Within the limit
    Town      1,000  Hall        5.00  Fort      20.00  both
    Cove          9  Fort        5.00  Hall      30.00  both

    Assignments under the new plan
    Village  People  Primary  Minutes  Backup  Minutes  Within the limit
    Town      1,000  Hall        5.00  Fort      20.00  both
    Cove          9  Fort        5.00  Hall      30.00  both

    Supply
                                      Old plan  New plan
    People supplied within the limit     1,009     1,009
      at worst                           1,009     1,009
    People with nothing                      0         0
      at worst                               0         0
    Kits to stock                        2,112     2,112

    Stock under the new plan
    Depot  Capacity  Usual  Stock  Pallets  When lost
    Hall      5,000  1,000  1,056       22  Fort
    Fort          -      9  1,056       22  Hall

    Losses under the new plan
    Depot lost  Within the limit  Beyond it  With nothing
    Hall                   1,009          0             0
    Fort                   1,009          0             0

    """
  with_town_and_cove(() => {
    expect run_command("{usual} --stock --pallet 48") == CommandResult { stdout: expected }

    unrounded = expected.replace("2,112", "2,018").replace("1,056       22", "1,009    1,009")
    expect run_command("{usual} --stock --pallet 1") == CommandResult { stdout: unrounded }
  })
}

test "--pallet leaves a stock of zero, Usual and When lost as they are" with scenarios {
  expected = """
    108 people in 2 villages, a budget of 4.00 and a limit of 30 minutes

                                     Old plan  New plan
    Depots                                  4         4
    Cost                                 4.00      4.00
    People within the limit               108       108
      whichever depot is lost             101       101
    Person-minutes to the primary      540.00    540.00
      average minutes                    5.00      5.00
      people left out, with no road         0         0
    Person-minutes to the backup     1,010.00  1,010.00
      average minutes                   10.00     10.00
      people left out, with no road         7         7

    Sites
    Site   Cost  Old plan   New plan
    Hall   1.00  committed  committed
    Barn   1.00  committed  committed
    Shed   1.00  committed  committed
    Jetty  1.00  committed  committed

    Assignments under the old plan
    Village  People  Primary  Minutes  Backup  Minutes  Within the limit
    Town        101  Hall        5.00  Barn      10.00  both
    Isle          7  Jetty       5.00  -             -  primary only

    Assignments under the new plan
    Village  People  Primary  Minutes  Backup  Minutes  Within the limit
    Town        101  Hall        5.00  Barn      10.00  both
    Isle          7  Jetty       5.00  -             -  primary only

    Supply
                                      Old plan  New plan
    People supplied within the limit       108       108
      at worst                             101       101
    People with nothing                      0         0
      at worst                               7         7
    Kits to stock                          500       500

    Stock under the new plan
    Depot  Capacity  Usual  Stock  Pallets  When lost
    Hall          -    101    200        2  -
    Barn        900      0    200        2  Hall
    Shed        400      0      0        0  -
    Jetty         -      7    100        1  -

    Losses under the new plan
    Depot lost  Within the limit  Beyond it  With nothing
    Hall                     108          0             0
    Barn                     108          0             0
    Shed                     108          0             0
    Jetty                    101          0             7

    """
  sites = "Hall,1,yes,\nBarn,1,yes,900\nShed,1,yes,400\nJetty,1,yes,\n"
  roads = "Town,Hall,5\nTown,Barn,10\nTown,Shed,15\nIsle,Jetty,5\n"
  with_capacities("Town,101\nIsle,7\n", sites, roads, () => {
    expect run_command("{lists} --budget 4 --limit 30 --pallet 100 --stock")
      == CommandResult { stdout: expected }
  })
}

test "the column of pallets is there even with no depots" with scenarios {
  expected = """
    1,009 people in 2 villages, a budget of 0.00 and a limit of 30 minutes

                                     Old plan  New plan
    Depots                                  0         0
    Cost                                 0.00      0.00
    People within the limit                 0         0
      whichever depot is lost               0         0
    Person-minutes to the primary        0.00      0.00
      average minutes                       -         -
      people left out, with no road     1,009     1,009
    Person-minutes to the backup         0.00      0.00
      average minutes                       -         -
      people left out, with no road     1,009     1,009

    Sites
    Site  Cost  Old plan  New plan

    Assignments under the old plan
    Village  People  Primary  Minutes  Backup  Minutes  Within the limit
    Town      1,000  -              -  -             -  neither
    Cove          9  -              -  -             -  neither

    Assignments under the new plan
    Village  People  Primary  Minutes  Backup  Minutes  Within the limit
    Town      1,000  -              -  -             -  neither
    Cove          9  -              -  -             -  neither

    Supply
                                      Old plan  New plan
    People supplied within the limit         0         0
      at worst                               0         0
    People with nothing                  1,009     1,009
      at worst                           1,009     1,009
    Kits to stock                            0         0

    Stock under the new plan
    Depot  Capacity  Usual  Stock  Pallets  When lost

    Losses under the new plan
    Depot lost  Within the limit  Beyond it  With nothing

    """
  with_town_and_cove(() => {
    expect run_command("{lists} --budget 0 --limit 30 --stock --pallet 48")
      == CommandResult { stdout: expected }
  })
}

test "--pallet never rounds a stock past its depot's capacity" with scenarios {
  expected = """
    Kits to stock                       11,000    11,000

    Stock under the new plan
    Depot  Capacity  Usual  Stock  Pallets  When lost
    Hall      5,000  1,000  5,000        1  Fort
    Fort          -      9  6,000        1  Hall

    """
  with_town_and_cove(() => {
    expect run_command("{usual} --stock --pallet 6000").stdout.contains(expected)
  })
}

test "refuses --pallet without --stock, or with a bad size" with scenarios {
  with_town_and_cove(() => {
    expect run_command("{usual} --pallet 48") == refused("--pallet needs --stock (see --help)")
    for size in ["0", "2.5", "-48", "1.000", "1,000", "many"] {
      expect run_command("{usual} --stock --pallet {size}")
        == refused("--pallet has to be a whole number of at least 1 (see --help)")
    }
  })
}
