// The command's warnings about its input.
import random
import server/scenarios { CommandResult, run_command, write_file }
import /src/main { refused, usual, with_coast_road, with_files, with_lists }

// Writes the rows with a column of notes on each side, and blank lines here and there. Returns the
// warnings that are due, going by the lines that each row was written on.
fn write_with_notes(file: Str, rows: [Text], edit rng: random.Rng) -> Text {
  ending = if rng.below(2) == 0 { "\n" } else { "\r\n" }
  var text = if rng.below(2) == 0 { "" } else { "\u{feff}" }, warnings = ""
  for at, row in rows {
    text.add(ending.repeat(min(at, 1) + rng.below(2)))
    first = text.count("\n") + 1
    text.add("\"left{drawn_note(edit rng)}\",{row},\"{drawn_note(edit rng)}\"")
    last = text.count("\n") + 1
    if last > first {
      warnings.add("depots: warning: {file}: ")
      warnings.add("quotation marks join lines {first} to {last} into one row\n")
    }
  }

  write_file(file, text + ending.repeat(rng.below(3)))
  warnings
}

fn drawn_note(edit rng: random.Rng) -> Text {
  notes: List<Text> = ["", "a", "a,b", "\"\"", "\n", "\r\n", "a\n\nb\n", "\nCap,1,yes,\"\""]
  notes[rng.below(notes.size)]
}

test "warns once about each place that's on no road, and still plans" with scenarios {
  with_coast_road(() => {
    write_file("villages.csv", "name,population\nAnse,300\nLa Baie,200\n")
    write_file("sites.csv", "name,cost,committed\nLa Baie,1,no\nWest,1,no\nEst,1,no\n")
    outcome = run_command(usual)
    expect outcome.exit_code == 0 and outcome.stdout.contains("La Baie     200  La Baie     0.00")
    expect outcome.stderr == """
      depots: warning: a road ends at East, which isn't a village or a site
      depots: warning: no road leads to "La Baie"
      depots: warning: no road leads to Est

      """
  })
}

test "warns of a village that's misspelled on just one of its roads" with scenarios {
  with_coast_road(() => {
    roads = "from,to,minutes\nWest,Anse,5\nAnes,Middle,20\nMiddle,Baie,20\nBaie,East,5\n"
    write_file("roads.csv", roads)
    outcome = run_command(usual)
    expect outcome.exit_code == 0
    expect outcome.stderr
      == "depots: warning: a road ends at Anes, which isn't a village or a site\n"
  })
}

test "warns when ditto marks swallow a row, and reads the list as CSV does" with scenarios {
  expected = """
    600 people in 3 villages, a budget of 2.00 and a limit of 30 minutes

                                      Old plan   New plan
    Depots                                   2          2
    Cost                                  2.00       2.00
    People within the limit                300        300
      whichever depot is lost              300        300
    Person-minutes to the primary    18,000.00  18,000.00
      average minutes                    30.00      30.00
      people left out, with no road          0          0
    Person-minutes to the backup     24,000.00  24,000.00
      average minutes                    40.00      40.00
      people left out, with no road          0          0

    Sites
    Site  Cost  Old plan  New plan
    Anse  1.00  open      open
    Baie  1.00  open      open

    Assignments under the old plan
    Village  People  Primary  Minutes  Backup  Minutes  Within the limit
    Anse        100  Anse        0.00  Baie      10.00  both
    Baie        200  Baie        0.00  Anse      10.00  both
    Cap         300  Baie       60.00  Anse      70.00  neither

    Assignments under the new plan
    Village  People  Primary  Minutes  Backup  Minutes  Within the limit
    Anse        100  Anse        0.00  Baie      10.00  both
    Baie        200  Baie        0.00  Anse      10.00  both
    Cap         300  Baie       60.00  Anse      70.00  neither

    """
  with_lists("Anse,100\nBaie,200\nCap,300\n", "", "Anse,Baie,10\nBaie,Cap,60\n", () => {
    rows = "Anse,1,no,parish\nBaie,1,no,\"\nCap,1,yes,\"\n"
    write_file("sites.csv", "name,cost,committed,owner\n{rows}")
    expect run_command(usual) == CommandResult {
      stdout: expected,
      stderr: "depots: warning: sites.csv: quotation marks join lines 3 to 4 into one row\n",
    }
  })
}

test "each row that spans lines gets one warning, in order and before any other" (seed: u32)
    with scenarios {
  var rng = random.new(seed)
  files = "--roads roads.csv --sites sites+é.csv --villages villages.csv"
  command = "{files} --budget 2 --limit 30{if rng.below(2) == 0 { "" } else { " --stock" }}"
  with_coast_road(() => {
    villages = write_with_notes("villages.csv", ["name,population", "Anse,3", "Isle,2"], edit rng)
    rows: List<Text> = ["name,cost,committed,capacity", "\"West\n\",1,no,", "Anse,1,yes,5"]
    sites = write_with_notes("sites+é.csv", rows, edit rng)
    roads = write_with_notes("roads.csv", ["from,to,minutes", "West,Anse,5"], edit rng)
    outcome = run_command(command)
    expect outcome.exit_code == 0 and outcome.stdout.starts_with("5 people in 2 villages")
    expect outcome.stderr == "{villages}{sites}{roads}depots: warning: no road leads to Isle\n"
  })
}

test "refused input gets only its error, though a row spans lines" with scenarios {
  with_lists("\"Anse\n\",1\n", "Anse,3,yes\n", "", () => {
    expect run_command(usual) == refused("the committed sites cost 3.00, but the budget is 2.00")

    write_file("roads.csv", "from,to,minutes\n\"Anse\n\",Baie,1\nBaie,Cap,-1\n")
    expect run_command(usual) == refused("roads.csv: minutes: can't be negative, on line 4")
  })
}

test "a curly apostrophe makes another place" with scenarios {
  expected = """
    100 people in 1 village, a budget of 2.00 and a limit of 30 minutes

                                     Old plan  New plan
    Depots                                  1         1
    Cost                                 1.00      1.00
    People within the limit               100       100
      whichever depot is lost               0         0
    Person-minutes to the primary    1,000.00  1,000.00
      average minutes                   10.00     10.00
      people left out, with no road         0         0
    Person-minutes to the backup         0.00      0.00
      average minutes                       -         -
      people left out, with no road       100       100

    Sites
    Site  Cost  Old plan  New plan
    Port  1.00  open      open

    Assignments under the old plan
    Village  People  Primary  Minutes  Backup  Minutes  Within the limit
    L'Anse      100  Port       10.00  -             -  primary only

    Assignments under the new plan
    Village  People  Primary  Minutes  Backup  Minutes  Within the limit
    L'Anse      100  Port       10.00  -             -  primary only

    """
  with_lists("L'Anse,100\n", "Port,1,no\nMill,1,no\n", "L'Anse,Port,10\nL’Anse,Mill,5\n", () => {
    expect run_command(usual) == CommandResult {
      stdout: expected,
      stderr: "depots: warning: a road ends at \"L’Anse\", which isn't a village or a site\n",
    }
  })
}

test "warns of a header that spans lines, and still plans" with scenarios {
  expected = """
    250 people in 1 village, a budget of 2.00 and a limit of 30 minutes

                                     Old plan  New plan
    Depots                                  1         2
    Cost                                 1.00      2.00
    People within the limit               250       250
      whichever depot is lost               0       250
    Person-minutes to the primary    1,250.00  1,250.00
      average minutes                    5.00      5.00
      people left out, with no road         0         0
    Person-minutes to the backup         0.00  5,000.00
      average minutes                       -     20.00
      people left out, with no road       250         0

    Sites
    Site  Cost  Old plan  New plan
    Hall  1.00  open      open
    Fort  1.00  -         open

    Assignments under the old plan
    Village  People  Primary  Minutes  Backup  Minutes  Within the limit
    Town        250  Hall        5.00  -             -  primary only

    Assignments under the new plan
    Village  People  Primary  Minutes  Backup  Minutes  Within the limit
    Town        250  Hall        5.00  Fort      20.00  both

    Supply
                                      Old plan  New plan
    People supplied within the limit       250       250
      at worst                               0       250
    People with nothing                      0         0
      at worst                             250         0
    Kits to stock                          250       500

    Stock under the new plan
    Depot  Capacity  Usual  Stock  When lost
    Hall        300    250    250  -
    Fort          -      0    250  Hall

    Losses under the new plan
    Depot lost  Within the limit  Beyond it  With nothing
    Hall                     250          0             0
    Fort                     250          0             0

    """
  sites = "name,cost,committed,capacity\nHall,1,no,300\nFort,1,no,\n"
  roads = "from,to,minutes,\"state of\r\nthe road\"\r\nTown,Hall,5,paved\r\nTown,Fort,20,\r\n"
  with_files("name,population\nTown,250\n", sites, roads, () => {
    expect run_command("{usual} --stock") == CommandResult {
      stdout: expected,
      stderr: "depots: warning: roads.csv: quotation marks join lines 1 to 2 into one row\n",
    }
  })
}
