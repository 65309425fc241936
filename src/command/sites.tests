// Which sites the command chooses without --stock.
import server/scenarios { CommandResult, run_command, write_file }
import /src/main { lists, too_many_sites, usual, with_coast_road, with_lists }

const town_and_island = "Town,1000\nIsland,900\n"

// The old plan takes Middle, which is best by itself, and then West. With a limit of 45, each end
// can back up the other, so Middle is exchanged for East.
test "compares the old plan with the new one" with scenarios {
  expected = """
    500 people in 2 villages, a budget of 2.00 and a limit of 45 minutes

                                      Old plan   New plan
    Depots                                   2          2
    Cost                                  2.00       2.00
    People within the limit                500        500
      whichever depot is lost              500        500
    Person-minutes to the primary     5,500.00   2,500.00
      average minutes                    11.00       5.00
      people left out, with no road          0          0
    Person-minutes to the backup     15,000.00  22,500.00
      average minutes                    30.00      45.00
      people left out, with no road          0          0

    Sites
    Site    Cost  Old plan  New plan
    West    1.00  open      open
    Middle  1.00  open      -
    East    1.00  -         open

    Assignments under the old plan
    Village  People  Primary  Minutes  Backup  Minutes  Within the limit
    Anse        300  West        5.00  Middle    20.00  both
    Baie        200  Middle     20.00  West      45.00  both

    Assignments under the new plan
    Village  People  Primary  Minutes  Backup  Minutes  Within the limit
    Anse        300  West        5.00  East      45.00  both
    Baie        200  East        5.00  West      45.00  both

    """
  with_coast_road(() => {
    expect run_command("{lists} --budget 2 --limit 45") == CommandResult { stdout: expected }
  })
}

test "six small sites replace a hub that takes the whole budget" with scenarios {
  expected = """
    300 people in 3 villages, a budget of 6.00 and a limit of 30 minutes

                                     Old plan  New plan
    Depots                                  1         6
    Cost                                 6.00      6.00
    People within the limit               300       300
      whichever depot is lost               0       300
    Person-minutes to the primary    7,500.00  1,500.00
      average minutes                   25.00      5.00
      people left out, with no road         0         0
    Person-minutes to the backup         0.00  3,000.00
      average minutes                       -     10.00
      people left out, with no road       300         0

    Sites
    Site         Cost  Old plan  New plan
    Hub          6.00  open      -
    Anse School  1.00  -         open
    Anse Church  1.00  -         open
    Baie School  1.00  -         open
    Baie Church  1.00  -         open
    Cap School   1.00  -         open
    Cap Church   1.00  -         open

    Assignments under the old plan
    Village  People  Primary  Minutes  Backup  Minutes  Within the limit
    Anse        100  Hub        25.00  -             -  primary only
    Baie        100  Hub        25.00  -             -  primary only
    Cap         100  Hub        25.00  -             -  primary only

    Assignments under the new plan
    Village  People  Primary      Minutes  Backup       Minutes  Within the limit
    Anse        100  Anse School     5.00  Anse Church    10.00  both
    Baie        100  Baie School     5.00  Baie Church    10.00  both
    Cap         100  Cap School      5.00  Cap Church     10.00  both

    """
  var sites = "Hub,6,no\n", roads = ""
  for village in ["Anse", "Baie", "Cap"] {
    sites.add("{village} School,1,no\n{village} Church,1,no\n")
    roads.add("Hub,{village},25\n{village},{village} School,5\n{village},{village} Church,10\n")
  }

  with_lists("Anse,100\nBaie,100\nCap,100\n", sites, roads, () => {
    expect run_command("{lists} --budget 6 --limit 30") == CommandResult { stdout: expected }
  })
}

test "with 20 uncommitted sites, the best plan opens the first of those that tie" with scenarios {
  expected = """
    350 people in 4 villages, a budget of 8.00 and a limit of 30 minutes

                                      Old plan  New plan
    Depots                                   2         7
    Cost                                  8.00      8.00
    People within the limit                350       350
      whichever depot is lost                0       300
    Person-minutes to the primary     7,500.00  2,400.00
      average minutes                    21.43      6.86
      people left out, with no road          0         0
    Person-minutes to the backup     39,000.00  9,150.00
      average minutes                   111.43     26.14
      people left out, with no road          0         0

    Sites
    Site    Cost  Old plan   New plan
    Port    2.00  committed  committed
    Hub     6.00  open       -
    Anse 1  1.00  -          open
    Anse 6  1.00  -          open
    Baie 1  1.00  -          open
    Baie 6  1.00  -          open
    Cap 1   1.00  -          open
    Cap 6   1.00  -          open

    Assignments under the old plan
    Village  People  Primary  Minutes  Backup  Minutes  Within the limit
    Anse        100  Hub        25.00  Port     115.00  primary only
    Baie        100  Hub        25.00  Port     115.00  primary only
    Cap         100  Hub        25.00  Port     115.00  primary only
    Port         50  Port        0.00  Hub       90.00  primary only

    Assignments under the new plan
    Village  People  Primary  Minutes  Backup  Minutes  Within the limit
    Anse        100  Anse 6      8.00  Anse 1    10.00  both
    Baie        100  Baie 6      8.00  Baie 1    10.00  both
    Cap         100  Cap 6       8.00  Cap 1     10.00  both
    Port         50  Port        0.00  Anse 6   123.00  primary only

    """
  var sites = "Port,2,yes\nHub,6,no\nFort,9,no\n", roads = "Hub,Port,90\nPort,Fort,40\n"
  for village in ["Anse", "Baie", "Cap"] {
    roads.add("Hub,{village},25\n")
    for number in 1..=6 {
      sites.add("{village} {number},1,no\n")
      roads.add("{village},{village} {number},{if number == 6 { 8 } else { 10 }}\n")
    }
  }

  with_lists("Anse,100\nBaie,100\nCap,100\nPort,50\n", sites, roads, () => {
    expect run_command("{lists} --budget 8 --limit 30") == CommandResult { stdout: expected }
  })
}

test "an island keeps its only depot, though that's beyond the limit" with scenarios {
  expected = """
    1,900 people in 2 villages, a budget of 2.00 and a limit of 30 minutes

                                      Old plan   New plan
    Depots                                   2          2
    Cost                                  2.00       2.00
    People within the limit              1,000      1,000
      whichever depot is lost                0          0
    Person-minutes to the primary    27,900.00  27,900.00
      average minutes                    14.68      14.68
      people left out, with no road          0          0
    Person-minutes to the backup          0.00       0.00
      average minutes                        -          -
      people left out, with no road      1,900      1,900

    Sites
    Site   Cost  Old plan  New plan
    Town   1.00  open      open
    Jetty  1.00  open      open

    Assignments under the old plan
    Village  People  Primary  Minutes  Backup  Minutes  Within the limit
    Town      1,000  Town        0.00  -             -  primary only
    Island      900  Jetty      31.00  -             -  neither

    Assignments under the new plan
    Village  People  Primary  Minutes  Backup  Minutes  Within the limit
    Town      1,000  Town        0.00  -             -  primary only
    Island      900  Jetty      31.00  -             -  neither

    """
  sites = "Town,1,no\nMill,1,no\nJetty,1,no\n"
  with_lists(town_and_island, sites, "Town,Mill,10\nIsland,Jetty,31\n", () => {
    expect run_command(usual) == CommandResult { stdout: expected }

    var many_sites = "name,cost,committed\nTown,1,no\nJetty,1,no\n"
    var roads = "from,to,minutes\nIsland,Jetty,31\n"
    for barn in 1..=19 {
      many_sites.add("Barn {barn},1,no\n")
      roads.add("Town,Barn {barn},{barn}\n")
    }

    write_file("sites.csv", many_sites)
    write_file("roads.csv", roads)
    expect run_command(usual) == CommandResult { stdout: expected, stderr: too_many_sites }
  })
}

test "an island's trip may get longer, if it was beyond the limit" with scenarios {
  expected = """
    1,900 people in 2 villages, a budget of 3.00 and a limit of 30 minutes

                                      Old plan   New plan
    Depots                                   2          3
    Cost                                  3.00       3.00
    People within the limit              1,000      1,000
      whichever depot is lost                0      1,000
    Person-minutes to the primary    27,900.00  45,000.00
      average minutes                    14.68      23.68
      people left out, with no road          0          0
    Person-minutes to the backup          0.00  10,000.00
      average minutes                        -      10.00
      people left out, with no road      1,900        900

    Sites
    Site   Cost  Old plan  New plan
    Town   1.00  open      open
    Mill   1.00  -         open
    Jetty  2.00  open      -
    Point  1.00  -         open

    Assignments under the old plan
    Village  People  Primary  Minutes  Backup  Minutes  Within the limit
    Town      1,000  Town        0.00  -             -  primary only
    Island      900  Jetty      31.00  -             -  neither

    Assignments under the new plan
    Village  People  Primary  Minutes  Backup  Minutes  Within the limit
    Town      1,000  Town        0.00  Mill      10.00  both
    Island      900  Point      50.00  -             -  neither

    """
  sites = "Town,1,no\nMill,1,no\nJetty,2,no\nPoint,1,no\n"
  with_lists(town_and_island, sites, "Town,Mill,10\nIsland,Jetty,31\nIsland,Point,50\n", () => {
    expect run_command("{lists} --budget 3 --limit 30") == CommandResult { stdout: expected }
  })
}
