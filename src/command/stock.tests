// How --stock reads the capacities, which sites it chooses, and what it reports.
import server/scenarios { CommandResult, run_command, write_file }
import /src/main { lists, refused, too_many_sites, usual, with_stock_lists }

const town_sites = "Shed,1,no,200\nHut,1,no,200\nBarn,1,no,1000\nHall,1,no,800\nFort,1,no,\n"
const town_roads = "Town,Shed,5\nTown,Hut,6\nTown,Barn,20\nTown,Hall,30\nTown,Fort,31\n"

test "without --stock, capacities are ignored, even bad ones" with scenarios {
  expected = """
    1,000 people in 1 village, a budget of 2.00 and a limit of 30 minutes

                                     Old plan  New plan
    Depots                                  1         2
    Cost                                 1.00      2.00
    People within the limit             1,000     1,000
      whichever depot is lost               0     1,000
    Person-minutes to the primary    5,000.00  5,000.00
      average minutes                    5.00      5.00
      people left out, with no road         0         0
    Person-minutes to the backup         0.00  6,000.00
      average minutes                       -      6.00
      people left out, with no road     1,000         0

    Sites
    Site  Cost  Old plan  New plan
    Shed  1.00  open      open
    Hut   1.00  -         open

    Assignments under the old plan
    Village  People  Primary  Minutes  Backup  Minutes  Within the limit
    Town      1,000  Shed        5.00  -             -  primary only

    Assignments under the new plan
    Village  People  Primary  Minutes  Backup  Minutes  Within the limit
    Town      1,000  Shed        5.00  Hut        6.00  both

    """
  sites = "Shed,1,no,small\nHut,1,no,-5\nBarn,1,no,1.000\nHall,1,no,800\nFort,1,no,\n"
  with_stock_lists("Town,1000\n", sites, town_roads, () => {
    expect run_command(usual) == CommandResult { stdout: expected }
  })
}

test "--stock refuses a bad capacity, or a list without them" with scenarios {
  with_stock_lists("Town,1000\n", town_sites.replace("1000", "1.000"), town_roads, () => {
    expect run_command("{usual} --stock")
      == refused("sites.csv: capacity: must be a whole number, on line 4")

    write_file("sites.csv", "name,cost,committed,size\n{town_sites}")
    expect run_command("{usual} --stock") == refused("sites.csv: there's no capacity column")
  })
}

test "--stock reports the supply, the stock and each loss, even of a commitment" with scenarios {
  expected = """
    127 people in 4 villages, a budget of 4.00 and a limit of 20 minutes

                                     Old plan  New plan
    Depots                                  4         4
    Cost                                 4.00      4.00
    People within the limit               120       120
      whichever depot is lost             120       120
    Person-minutes to the primary      660.00    660.00
      average minutes                    5.50      5.50
      people left out, with no road         7         7
    Person-minutes to the backup     1,800.00  1,800.00
      average minutes                   15.00     15.00
      people left out, with no road         7         7

    Sites
    Site  Cost  Old plan   New plan
    Yard  1.00  committed  committed
    Mid   1.00  committed  committed
    Mill  1.00  committed  committed
    Fort  1.00  committed  committed

    Assignments under the old plan
    Village  People  Primary  Minutes  Backup  Minutes  Within the limit
    West         60  Yard        1.00  Mid       10.00  both
    East         60  Mid        10.00  Mill      20.00  both
    Ruin          0  Mid         1.00  Yard      12.00  both
    Rock          7  -              -  -             -  neither

    Assignments under the new plan
    Village  People  Primary  Minutes  Backup  Minutes  Within the limit
    West         60  Yard        1.00  Mid       10.00  both
    East         60  Mid        10.00  Mill      20.00  both
    Ruin          0  Mid         1.00  Yard      12.00  both
    Rock          7  -              -  -             -  neither

    Supply
                                      Old plan  New plan
    People supplied within the limit       110       110
      at worst                              30        30
    People with nothing                      7         7
      at worst                              52        52
    Kits to stock                          155       155

    Stock under the new plan
    Depot  Capacity  Usual  Stock  When lost
    Yard          0      0      0  -
    Mid          80     80     80  -
    Mill         30     30     30  -
    Fort         45     10     45  Mid

    Losses under the new plan
    Depot lost  Within the limit  Beyond it  With nothing
    Yard                     110         10             7
    Mid                       30         45            52
    Mill                      80         40             7
    Fort                     110          0            17

    """
  sites = "Yard,1,yes,0\nMid,1,yes,80\nMill,1,yes,30\nFort,1,yes,45\n"
  roads = "West,Yard,1\nWest,Mid,10\nEast,Mid,10\nEast,Mill,20\nWest,Fort,20.01\nRuin,Mid,1\n"
  with_stock_lists("West,60\nEast,60\nRuin,0\nRock,7\n", sites, roads, () => {
    expect run_command("{lists} --budget 4 --limit 20 --stock")
      == CommandResult { stdout: expected, stderr: "depots: warning: no road leads to Rock\n" }
  })
}

test "with --stock, leaving nobody with nothing comes before any backup" with scenarios {
  expected = """
    1,000 people in 1 village, a budget of 2.00 and a limit of 30 minutes

                                     Old plan   New plan
    Depots                                  1          2
    Cost                                 1.00       2.00
    People within the limit             1,000      1,000
      whichever depot is lost               0          0
    Person-minutes to the primary    5,000.00  20,000.00
      average minutes                    5.00      20.00
      people left out, with no road         0          0
    Person-minutes to the backup         0.00  31,000.00
      average minutes                       -      31.00
      people left out, with no road     1,000          0

    Sites
    Site  Cost  Old plan  New plan
    Shed  1.00  open      -
    Barn  1.00  -         open
    Fort  1.00  -         open

    Assignments under the old plan
    Village  People  Primary  Minutes  Backup  Minutes  Within the limit
    Town      1,000  Shed        5.00  -             -  primary only

    Assignments under the new plan
    Village  People  Primary  Minutes  Backup  Minutes  Within the limit
    Town      1,000  Barn       20.00  Fort      31.00  primary only

    Supply
                                      Old plan  New plan
    People supplied within the limit       200     1,000
      at worst                               0         0
    People with nothing                    800         0
      at worst                           1,000         0
    Kits to stock                          200     2,000

    Stock under the new plan
    Depot  Capacity  Usual  Stock  When lost
    Barn      1,000  1,000  1,000  -
    Fort          -      0  1,000  Barn

    Losses under the new plan
    Depot lost  Within the limit  Beyond it  With nothing
    Barn                       0      1,000             0
    Fort                   1,000          0             0

    """
  with_stock_lists("Town,1000\n", town_sites, town_roads, () => {
    expect run_command("{usual} --stock") == CommandResult { stdout: expected }
  })
}

test "but the old plan's figure for a lost depot still binds" with scenarios {
  expected = """
    200 people in 2 villages, a budget of 2.00 and a limit of 30 minutes

                                     Old plan  New plan
    Depots                                  2         2
    Cost                                 2.00      2.00
    People within the limit               200       200
      whichever depot is lost             200       200
    Person-minutes to the primary        0.00  1,000.00
      average minutes                    0.00      5.00
      people left out, with no road         0         0
    Person-minutes to the backup     2,000.00  3,000.00
      average minutes                   10.00     15.00
      people left out, with no road         0         0

    Sites
    Site  Cost  Old plan  New plan
    Anse  1.00  open      -
    Baie  1.00  open      open
    Barn  1.00  -         open

    Assignments under the old plan
    Village  People  Primary  Minutes  Backup  Minutes  Within the limit
    Anse        100  Anse        0.00  Baie      10.00  both
    Baie        100  Baie        0.00  Anse      10.00  both

    Assignments under the new plan
    Village  People  Primary  Minutes  Backup  Minutes  Within the limit
    Anse        100  Baie       10.00  Barn      10.00  both
    Baie        100  Baie        0.00  Barn      20.00  both

    Supply
                                      Old plan  New plan
    People supplied within the limit       130       200
      at worst                              50        80
    People with nothing                     70         0
      at worst                             150       120
    Kits to stock                          130       280

    Stock under the new plan
    Depot  Capacity  Usual  Stock  When lost
    Baie         80     80     80  -
    Barn          -    120    200  Baie

    Losses under the new plan
    Depot lost  Within the limit  Beyond it  With nothing
    Baie                     200          0             0
    Barn                      80          0           120

    """
  sites = "Anse,1,no,50\nBaie,1,no,80\nBarn,1,no,\nFort,1,no,\n"
  roads = "Anse,Baie,10\nAnse,Barn,10\nAnse,Fort,60\n"
  with_stock_lists("Anse,100\nBaie,100\n", sites, roads, () => {
    expect run_command("{usual} --stock") == CommandResult { stdout: expected }
  })
}

test "with --stock and 21 uncommitted sites, exchanges find the larger depots" with scenarios {
  expected = """
    500 people in 2 villages, a budget of 3.00 and a limit of 30 minutes

                                      Old plan   New plan
    Depots                                   2          3
    Cost                                  2.00       3.00
    People within the limit                500        500
      whichever depot is lost                0        400
    Person-minutes to the primary       400.00   7,200.00
      average minutes                     0.80      14.40
      people left out, with no road          0          0
    Person-minutes to the backup     20,100.00  13,400.00
      average minutes                    40.20      26.80
      people left out, with no road          0          0

    Sites
    Site     Cost  Old plan   New plan
    Site 1   1.00  open       -
    Site 18  1.00  -          open
    Site 19  1.00  -          open
    Cove     1.00  committed  committed

    Assignments under the old plan
    Village  People  Primary  Minutes  Backup  Minutes  Within the limit
    Town        400  Site 1      1.00  Cove      40.00  primary only
    Cove        100  Cove        0.00  Site 1    41.00  primary only

    Assignments under the new plan
    Village  People  Primary  Minutes  Backup   Minutes  Within the limit
    Town        400  Site 18    18.00  Site 19    19.00  both
    Cove        100  Cove        0.00  Site 18    58.00  primary only

    Supply
                                      Old plan  New plan
    People supplied within the limit       110       500
      at worst                              10       400
    People with nothing                      0         0
      at worst                             490         0
    Kits to stock                          510       900

    Stock under the new plan
    Depot    Capacity  Usual  Stock  When lost
    Site 18       400    400    400  -
    Site 19       450      0    400  Site 18
    Cove            -    100    100  -

    Losses under the new plan
    Depot lost  Within the limit  Beyond it  With nothing
    Site 18                  500          0             0
    Site 19                  500          0             0
    Cove                     400        100             0

    """
  capacities = List.filled_by(17, at => "{10 * (at + 1)}") + ["400", "450", "", ""]
  var sites = "", roads = ""
  for at, capacity in capacities {
    sites.add("Site {at + 1},1,no,{capacity}\n")
    roads.add("Town,Site {at + 1},{at + 1}\n")
  }

  with_stock_lists("Town,400\nCove,100\n", "{sites}Cove,1,yes,\n", "{roads}Town,Cove,40\n", () => {
    expect run_command("{lists} --budget 3 --limit 30 --stock")
      == CommandResult { stdout: expected, stderr: too_many_sites }
  })
}
