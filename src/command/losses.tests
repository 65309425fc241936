// With --stock, a loss that no plan can help mustn't hide the ones that some plan can.
import server/scenarios { CommandResult, run_command }
import /src/main { lists, too_many_sites, with_stock_lists }

test "an island's only depot doesn't hide a town's need of a real backup" with scenarios {
  expected = """
    2,000 people in 2 villages, a budget of 100.00 and a limit of 30 minutes

                                      Old plan   New plan
    Depots                                   2          3
    Cost                                  4.00       7.00
    People within the limit              2,000      2,000
      whichever depot is lost                0      1,000
    Person-minutes to the primary    10,000.00  10,000.00
      average minutes                     5.00       5.00
      people left out, with no road          0          0
    Person-minutes to the backup          0.00   5,000.00
      average minutes                        -       5.00
      people left out, with no road      2,000      1,000

    Sites
    Site   Cost  Old plan  New plan
    Store  3.00  open      open
    Barn   3.00  -         open
    Pier   1.00  open      open

    Assignments under the old plan
    Village  People  Primary  Minutes  Backup  Minutes  Within the limit
    Town      1,000  Store       5.00  -             -  primary only
    Isle      1,000  Pier        5.00  -             -  primary only

    Assignments under the new plan
    Village  People  Primary  Minutes  Backup  Minutes  Within the limit
    Town      1,000  Store       5.00  Barn       5.00  both
    Isle      1,000  Pier        5.00  -             -  primary only

    Supply
                                      Old plan  New plan
    People supplied within the limit     2,000     2,000
      at worst                           1,000     1,000
    People with nothing                      0         0
      at worst                           1,000     1,000
    Kits to stock                        2,000     3,000

    Stock under the new plan
    Depot  Capacity  Usual  Stock  When lost
    Store         -  1,000  1,000  -
    Barn          -      0  1,000  Store
    Pier          -  1,000  1,000  -

    Losses under the new plan
    Depot lost  Within the limit  Beyond it  With nothing
    Store                  2,000          0             0
    Barn                   2,000          0             0
    Pier                   1,000          0         1,000

    """
  sites = "Store,3,no,\nBarn,3,no,\nA,1,no,10\nB,1,no,10\nPier,1,no,\n"
  roads = "Town,Store,5\nTown,Barn,5\nTown,A,5\nTown,B,5\nIsle,Pier,5\n"
  with_stock_lists("Town,1000\nIsle,1000\n", sites, roads, () => {
    expect run_command("{lists} --budget 100 --limit 30 --stock")
      == CommandResult { stdout: expected }
  })
}

test "nor does it with 21 uncommitted sites" with scenarios {
  expected = """
    2,000 people in 2 villages, a budget of 7.00 and a limit of 30 minutes

                                      Old plan   New plan
    Depots                                   2          3
    Cost                                  4.00       7.00
    People within the limit              2,000      2,000
      whichever depot is lost                0      1,000
    Person-minutes to the primary    10,000.00  10,000.00
      average minutes                     5.00       5.00
      people left out, with no road          0          0
    Person-minutes to the backup          0.00  25,000.00
      average minutes                        -      25.00
      people left out, with no road      2,000      1,000

    Sites
    Site   Cost  Old plan  New plan
    Store  3.00  open      open
    Barn   3.00  -         open
    Pier   1.00  open      open

    Assignments under the old plan
    Village  People  Primary  Minutes  Backup  Minutes  Within the limit
    Town      1,000  Store       5.00  -             -  primary only
    Isle      1,000  Pier        5.00  -             -  primary only

    Assignments under the new plan
    Village  People  Primary  Minutes  Backup  Minutes  Within the limit
    Town      1,000  Store       5.00  Barn      25.00  both
    Isle      1,000  Pier        5.00  -             -  primary only

    Supply
                                      Old plan  New plan
    People supplied within the limit     2,000     2,000
      at worst                           1,000     1,000
    People with nothing                      0         0
      at worst                           1,000     1,000
    Kits to stock                        2,000     3,000

    Stock under the new plan
    Depot  Capacity  Usual  Stock  When lost
    Store         -  1,000  1,000  -
    Barn          -      0  1,000  Store
    Pier          -  1,000  1,000  -

    Losses under the new plan
    Depot lost  Within the limit  Beyond it  With nothing
    Store                  2,000          0             0
    Barn                   2,000          0             0
    Pier                   1,000          0         1,000

    """
  var sites = "Store,3,no,\nBarn,3,no,\nPier,1,no,\n"
  var roads = "Town,Store,5\nTown,Barn,25\nIsle,Pier,5\n"
  for shed in 1..=18 {
    sites.add("Shed {shed},3,no,10\n")
    roads.add("Town,Shed {shed},{5 + shed}\n")
  }

  with_stock_lists("Town,1000\nIsle,1000\n", sites, roads, () => {
    expect run_command("{lists} --budget 7 --limit 30 --stock")
      == CommandResult { stdout: expected, stderr: too_many_sites }
  })
}

test "nor does it hide a town's need of kits within the limit" with scenarios {
  expected = """
    7,000 people in 3 villages, a budget of 7.00 and a limit of 30 minutes

                                      Old plan   New plan
    Depots                                   3          5
    Cost                                  5.00       7.00
    People within the limit              2,000      2,000
      whichever depot is lost                0      1,000
    Person-minutes to the primary    10,000.00  10,000.00
      average minutes                     5.00       5.00
      people left out, with no road      5,000      5,000
    Person-minutes to the backup     90,000.00  20,000.00
      average minutes                    90.00      20.00
      people left out, with no road      6,000      6,000

    Sites
    Site   Cost  Old plan   New plan
    Store  3.00  committed  committed
    Far    1.00  committed  committed
    Barn   1.00  -          open
    Loft   1.00  -          open
    Pier   1.00  open       open

    Assignments under the old plan
    Village  People  Primary  Minutes  Backup  Minutes  Within the limit
    Town      1,000  Store       5.00  Far       90.00  primary only
    Isle      1,000  Pier        5.00  -             -  primary only
    Rock      5,000  -              -  -             -  neither

    Assignments under the new plan
    Village  People  Primary  Minutes  Backup  Minutes  Within the limit
    Town      1,000  Store       5.00  Barn      20.00  both
    Isle      1,000  Pier        5.00  -             -  primary only
    Rock      5,000  -              -  -             -  neither

    Supply
                                      Old plan  New plan
    People supplied within the limit     2,000     2,000
      at worst                           1,000     1,000
    People with nothing                  5,000     5,000
      at worst                           6,000     6,000
    Kits to stock                        3,000     3,000

    Stock under the new plan
    Depot  Capacity  Usual  Stock  When lost
    Store         -  1,000  1,000  -
    Far           -      0      0  -
    Barn        500      0    500  Store
    Loft        500      0    500  Store
    Pier          -  1,000  1,000  -

    Losses under the new plan
    Depot lost  Within the limit  Beyond it  With nothing
    Store                  2,000          0         5,000
    Far                    2,000          0         5,000
    Barn                   2,000          0         5,000
    Loft                   2,000          0         5,000
    Pier                   1,000          0         6,000

    """
  sites = "Store,3,yes,\nFar,1,yes,\nShed,1,no,10\nBarn,1,no,500\nLoft,1,no,500\nPier,1,no,\n"
  roads = "Town,Store,5\nTown,Far,90\nTown,Shed,6\nTown,Barn,20\nTown,Loft,30\nIsle,Pier,5\n"
  with_stock_lists("Town,1000\nIsle,1000\nRock,5000\n", sites, roads, () => {
    expect run_command("{lists} --budget 7 --limit 30 --stock")
      == CommandResult { stdout: expected, stderr: "depots: warning: no road leads to Rock\n" }
  })
}

test "a kit for everyone after a lesser loss comes before any kit within the limit" with scenarios {
  expected = """
    3,100 people in 3 villages, a budget of 3.00 and a limit of 30 minutes

                                      Old plan   New plan
    Depots                                   2          3
    Cost                                  2.00       3.00
    People within the limit              3,100      3,100
      whichever depot is lost                0          0
    Person-minutes to the primary    17,000.00  17,000.00
      average minutes                     5.48       5.48
      people left out, with no road          0          0
    Person-minutes to the backup          0.00  46,500.00
      average minutes                        -      42.27
      people left out, with no road      3,100      2,000

    Sites
    Site   Cost  Old plan   New plan
    Store  1.00  committed  committed
    Pier   1.00  committed  committed
    Barn   1.00  -          open

    Assignments under the old plan
    Village  People  Primary  Minutes  Backup  Minutes  Within the limit
    Town      1,000  Store       5.00  -             -  primary only
    Hill        100  Store      20.00  -             -  primary only
    Isle      2,000  Pier        5.00  -             -  primary only

    Assignments under the new plan
    Village  People  Primary  Minutes  Backup  Minutes  Within the limit
    Town      1,000  Store       5.00  Barn      40.00  primary only
    Hill        100  Store      20.00  Barn      65.00  primary only
    Isle      2,000  Pier        5.00  -             -  primary only

    Supply
                                      Old plan  New plan
    People supplied within the limit     3,000     3,000
      at worst                           1,000     1,000
    People with nothing                    100         0
      at worst                           2,100     2,000
    Kits to stock                        3,000     4,100

    Stock under the new plan
    Depot  Capacity  Usual  Stock  When lost
    Store     1,000  1,000  1,000  -
    Pier          -  2,000  2,000  -
    Barn          -    100  1,100  Store

    Losses under the new plan
    Depot lost  Within the limit  Beyond it  With nothing
    Store                  2,000      1,100             0
    Pier                   1,000        100         2,000
    Barn                   3,000          0           100

    """
  sites = "Store,1,yes,1000\nPier,1,yes,\nHut,1,no,100\nBarn,1,no,\n"
  roads = "Town,Store,5\nTown,Barn,40\nHill,Store,20\nHill,Hut,25\nIsle,Pier,5\n"
  with_stock_lists("Town,1000\nHill,100\nIsle,2000\n", sites, roads, () => {
    expect run_command("{lists} --budget 3 --limit 30 --stock")
      == CommandResult { stdout: expected }
  })
}

test "with money for one depot, a warehouse isn't swapped for a cheaper shed" with scenarios {
  expected = """
    1,000 people in 1 village, a budget of 4.00 and a limit of 30 minutes

                                     Old plan  New plan
    Depots                                  1         1
    Cost                                 3.00      3.00
    People within the limit             1,000     1,000
      whichever depot is lost               0         0
    Person-minutes to the primary    5,000.00  5,000.00
      average minutes                    5.00      5.00
      people left out, with no road         0         0
    Person-minutes to the backup         0.00      0.00
      average minutes                       -         -
      people left out, with no road     1,000     1,000

    Sites
    Site   Cost  Old plan  New plan
    Store  3.00  open      open

    Assignments under the old plan
    Village  People  Primary  Minutes  Backup  Minutes  Within the limit
    Town      1,000  Store       5.00  -             -  primary only

    Assignments under the new plan
    Village  People  Primary  Minutes  Backup  Minutes  Within the limit
    Town      1,000  Store       5.00  -             -  primary only

    Supply
                                      Old plan  New plan
    People supplied within the limit     1,000     1,000
      at worst                               0         0
    People with nothing                      0         0
      at worst                           1,000     1,000
    Kits to stock                        1,000     1,000

    Stock under the new plan
    Depot  Capacity  Usual  Stock  When lost
    Store         -  1,000  1,000  -

    Losses under the new plan
    Depot lost  Within the limit  Beyond it  With nothing
    Store                      0          0         1,000

    """
  roads = "Town,Store,5\nTown,Shed,5\n"
  with_stock_lists("Town,1000\n", "Store,3,no,\nShed,2,no,10\n", roads, () => {
    expect run_command("{lists} --budget 4 --limit 30 --stock")
      == CommandResult { stdout: expected }
  })
}
