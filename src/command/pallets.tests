// How --pallet rounds the stock.
import server/scenarios { CommandResult, run_command }
import /src/main { lists, refused, usual, with_stock_lists }

fn with_town_and_cove(scene: fn()) {
  roads = "Town,Hall,5\nTown,Fort,20\nCove,Fort,5\n"
  with_stock_lists("Town,1000\nCove,9\n", "Hall,1,no,5000\nFort,1,no,\n", roads, scene)
}

test "--pallet rounds up each stock and both totals, even if a pallet is one kit" with scenarios {
  expected = """
    1,009 people in 2 villages, a budget of 2.00 and a limit of 30 minutes

                                      Old plan   New plan
    Depots                                   2          2
    Cost                                  2.00       2.00
    People within the limit              1,009      1,009
      whichever depot is lost            1,009      1,009
    Person-minutes to the primary     5,045.00   5,045.00
      average minutes                     5.00       5.00
      people left out, with no road          0          0
    Person-minutes to the backup     20,270.00  20,270.00
      average minutes                    20.09      20.09
      people left out, with no road          0          0

    Sites
    Site  Cost  Old plan  New plan
    Hall  1.00  open      open
    Fort  1.00  open      open

    Assignments under the old plan
    Village  People  Primary  Minutes  Backup  Minutes  Within the limit
    Town      1,000  Hall        5.00  Fort      20.00  both
    Cove          9  Fort        5.00  Hall      30.00  both

    Assignments under the new plan
    Village  People  Primary  Minutes  Backup  Minutes  Within the limit
    Town      1,000  Hall        5.00  Fort      20.00  both
    Cove          9  Fort        5.00  Hall      30.00  both

    Supply
                                      Old plan  New plan
    People supplied within the limit     1,009     1,009
      at worst                           1,009     1,009
    People with nothing                      0         0
      at worst                               0         0
    Kits to stock                        2,112     2,112

    Stock under the new plan
    Depot  Capacity  Usual  Stock  Pallets  When lost
    Hall      5,000  1,000  1,056       22  Fort
    Fort          -      9  1,056       22  Hall

    Losses under the new plan
    Depot lost  Within the limit  Beyond it  With nothing
    Hall                   1,009          0             0
    Fort                   1,009          0             0

    """
  with_town_and_cove(() => {
    expect run_command("{usual} --stock --pallet 48") == CommandResult { stdout: expected }

    unrounded = expected.replace("2,112", "2,018").replace("1,056       22", "1,009    1,009")
    expect run_command("{usual} --stock --pallet 1") == CommandResult { stdout: unrounded }
  })
}

test "--pallet leaves a stock of zero, Usual and When lost as they are" with scenarios {
  expected = """
    108 people in 2 villages, a budget of 4.00 and a limit of 30 minutes

                                     Old plan  New plan
    Depots                                  4         4
    Cost                                 4.00      4.00
    People within the limit               108       108
      whichever depot is lost             101       101
    Person-minutes to the primary      540.00    540.00
      average minutes                    5.00      5.00
      people left out, with no road         0         0
    Person-minutes to the backup     1,010.00  1,010.00
      average minutes                   10.00     10.00
      people left out, with no road         7         7

    Sites
    Site   Cost  Old plan   New plan
    Hall   1.00  committed  committed
    Barn   1.00  committed  committed
    Shed   1.00  committed  committed
    Jetty  1.00  committed  committed

    Assignments under the old plan
    Village  People  Primary  Minutes  Backup  Minutes  Within the limit
    Town        101  Hall        5.00  Barn      10.00  both
    Isle          7  Jetty       5.00  -             -  primary only

    Assignments under the new plan
    Village  People  Primary  Minutes  Backup  Minutes  Within the limit
    Town        101  Hall        5.00  Barn      10.00  both
    Isle          7  Jetty       5.00  -             -  primary only

    Supply
                                      Old plan  New plan
    People supplied within the limit       108       108
      at worst                             101       101
    People with nothing                      0         0
      at worst                               7         7
    Kits to stock                          500       500

    Stock under the new plan
    Depot  Capacity  Usual  Stock  Pallets  When lost
    Hall          -    101    200        2  -
    Barn        900      0    200        2  Hall
    Shed        400      0      0        0  -
    Jetty         -      7    100        1  -

    Losses under the new plan
    Depot lost  Within the limit  Beyond it  With nothing
    Hall                     108          0             0
    Barn                     108          0             0
    Shed                     108          0             0
    Jetty                    101          0             7

    """
  sites = "Hall,1,yes,\nBarn,1,yes,900\nShed,1,yes,400\nJetty,1,yes,\n"
  roads = "Town,Hall,5\nTown,Barn,10\nTown,Shed,15\nIsle,Jetty,5\n"
  with_stock_lists("Town,101\nIsle,7\n", sites, roads, () => {
    expect run_command("{lists} --budget 4 --limit 30 --pallet 100 --stock")
      == CommandResult { stdout: expected }
  })
}

test "the column of pallets is there even with no depots" with scenarios {
  expected = """
    1,009 people in 2 villages, a budget of 0.00 and a limit of 30 minutes

                                     Old plan  New plan
    Depots                                  0         0
    Cost                                 0.00      0.00
    People within the limit                 0         0
      whichever depot is lost               0         0
    Person-minutes to the primary        0.00      0.00
      average minutes                       -         -
      people left out, with no road     1,009     1,009
    Person-minutes to the backup         0.00      0.00
      average minutes                       -         -
      people left out, with no road     1,009     1,009

    Sites
    Site  Cost  Old plan  New plan

    Assignments under the old plan
    Village  People  Primary  Minutes  Backup  Minutes  Within the limit
    Town      1,000  -              -  -             -  neither
    Cove          9  -              -  -             -  neither

    Assignments under the new plan
    Village  People  Primary  Minutes  Backup  Minutes  Within the limit
    Town      1,000  -              -  -             -  neither
    Cove          9  -              -  -             -  neither

    Supply
                                      Old plan  New plan
    People supplied within the limit         0         0
      at worst                               0         0
    People with nothing                  1,009     1,009
      at worst                           1,009     1,009
    Kits to stock                            0         0

    Stock under the new plan
    Depot  Capacity  Usual  Stock  Pallets  When lost

    Losses under the new plan
    Depot lost  Within the limit  Beyond it  With nothing

    """
  with_town_and_cove(() => {
    expect run_command("{lists} --budget 0 --limit 30 --stock --pallet 48")
      == CommandResult { stdout: expected }
  })
}

test "--pallet never rounds a stock past its depot's capacity" with scenarios {
  expected = """
    Kits to stock                       11,000    11,000

    Stock under the new plan
    Depot  Capacity  Usual  Stock  Pallets  When lost
    Hall      5,000  1,000  5,000        1  Fort
    Fort          -      9  6,000        1  Hall

    """
  with_town_and_cove(() => {
    expect run_command("{usual} --stock --pallet 6000").stdout.contains(expected)
  })
}

test "refuses --pallet without --stock, or with a bad size" with scenarios {
  with_town_and_cove(() => {
    expect run_command("{usual} --pallet 48") == refused("--pallet needs --stock (see --help)")
    for size in ["0", "2.5", "-48", "1.000", "1,000", "many"] {
      expect run_command("{usual} --stock --pallet {size}")
        == refused("--pallet has to be a whole number of at least 1 (see --help)")
    }
  })
}

test "a pallet, a population and a capacity are all written alike" with scenarios {
  expected = """
    250 people in 1 village, a budget of 2.00 and a limit of 30 minutes

                                     Old plan  New plan
    Depots                                  1         2
    Cost                                 1.00      2.00
    People within the limit               250       250
      whichever depot is lost               0       250
    Person-minutes to the primary    1,250.00  1,250.00
      average minutes                    5.00      5.00
      people left out, with no road         0         0
    Person-minutes to the backup         0.00  5,000.00
      average minutes                       -     20.00
      people left out, with no road       250         0

    Sites
    Site  Cost  Old plan  New plan
    Hall  1.00  open      open
    Fort  1.00  -         open

    Assignments under the old plan
    Village  People  Primary  Minutes  Backup  Minutes  Within the limit
    Town        250  Hall        5.00  -             -  primary only

    Assignments under the new plan
    Village  People  Primary  Minutes  Backup  Minutes  Within the limit
    Town        250  Hall        5.00  Fort      20.00  both

    Supply
                                      Old plan  New plan
    People supplied within the limit       250       250
      at worst                               0       250
    People with nothing                      0         0
      at worst                             250         0
    Kits to stock                          288       576

    Stock under the new plan
    Depot  Capacity  Usual  Stock  Pallets  When lost
    Hall        300    250    288        6  -
    Fort          -      0    288        6  Hall

    Losses under the new plan
    Depot lost  Within the limit  Beyond it  With nothing
    Hall                     250          0             0
    Fort                     250          0             0

    """
  sites = "Hall,1,no, 0300.00 \nFort,1,no,\"\"\n"
  with_stock_lists("Town,+250.0\n", sites, "Town,Hall,5\nTown,Fort,20\n", () => {
    expect run_command("{usual} --stock --pallet +048.00") == CommandResult { stdout: expected }
    expect run_command("{usual} --stock --pallet 1e3")
      == refused("--pallet has to be a whole number of at least 1 (see --help)")
  })
}

test "the report's stocks are exact, even if they don't fit in 64 bits" with scenarios {
  expected = """
    9,223,372,036,854,775,807 people in 1 village, a budget of 2.00 and a limit of 0 minutes

                                                      Old plan                   New plan
    Depots                                                   2                          2
    Cost                                                  2.00                       2.00
    People within the limit          9,223,372,036,854,775,807  9,223,372,036,854,775,807
      whichever depot is lost        9,223,372,036,854,775,807  9,223,372,036,854,775,807
    Person-minutes to the primary                         0.00                       0.00
      average minutes                                     0.00                       0.00
      people left out, with no road                          0                          0
    Person-minutes to the backup                          0.00                       0.00
      average minutes                                     0.00                       0.00
      people left out, with no road                          0                          0

    Sites
    Site  Cost  Old plan   New plan
    Hall  1.00  committed  committed
    Fort  1.00  committed  committed

    Assignments under the old plan
    Village                     People  Primary  Minutes  Backup  Minutes  Within the limit
    Town     9,223,372,036,854,775,807  Hall        0.00  Fort       0.00  both

    Assignments under the new plan
    Village                     People  Primary  Minutes  Backup  Minutes  Within the limit
    Town     9,223,372,036,854,775,807  Hall        0.00  Fort       0.00  both

    Supply
                                                        Old plan                    New plan
    People supplied within the limit   9,223,372,036,854,775,807   9,223,372,036,854,775,807
      at worst                         9,223,372,036,854,775,807   9,223,372,036,854,775,807
    People with nothing                                        0                           0
      at worst                                                 0                           0
    Kits to stock                     36,893,488,147,419,103,224  36,893,488,147,419,103,224

    Stock under the new plan
    Depot  Capacity                      Usual                       Stock  Pallets  When lost
    Hall          -  9,223,372,036,854,775,807  18,446,744,073,709,551,612        2  -
    Fort          -                          0  18,446,744,073,709,551,612        2  Hall

    Losses under the new plan
    Depot lost           Within the limit  Beyond it  With nothing
    Hall        9,223,372,036,854,775,807          0             0
    Fort        9,223,372,036,854,775,807          0             0

    """
  most = Int.max_value()
  roads = "Town,Hall,0\nTown,Fort,0\n"
  with_stock_lists("Town,{most}\n", "Hall,1,yes,\nFort,1,yes,\n", roads, () => {
    expect run_command("{lists} --budget 2 --limit 0 --stock --pallet {most - 1}")
      == CommandResult { stdout: expected }
  })
}
