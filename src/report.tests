import ./samples

test "shows missing roads, commitments, and a plan with no depots" {
  region = samples.region([1000, 2, 7], [[10, 45.5, none], [1, 1, 1]], budget: 1, committed: [0])
  expect compare(Plan.new(region, []), Plan.new(region, [0])) == """
    1,009 people in 3 villages, a budget of 1.00 and a limit of 30 minutes

                                     Old plan   New plan
    Depots                                  0          1
    Cost                                 0.00       1.00
    People within the limit                 0      1,000
      whichever depot is lost               0          0
    Person-minutes to the primary        0.00  10,091.00
      average minutes                       -      10.07
      people left out, with no road     1,009          7
    Person-minutes to the backup         0.00       0.00
      average minutes                       -          -
      people left out, with no road     1,009      1,009

    Sites
    Site  Cost  Old plan  New plan
    s0    1.00  -         committed

    Assignments under the old plan
    Village  People  Primary  Minutes  Backup  Minutes  Within the limit
    v0        1,000  -              -  -             -  neither
    v1            2  -              -  -             -  neither
    v2            7  -              -  -             -  neither

    Assignments under the new plan
    Village  People  Primary  Minutes  Backup  Minutes  Within the limit
    v0        1,000  s0         10.00  -             -  primary only
    v1            2  s0         45.50  -             -  neither
    v2            7  -              -  -             -  neither

    """
}

test "with no depots, everyone has nothing, and two tables have only their headings" {
  plan = Plan.new(samples.with_capacities(samples.region([1000], [[10]], budget: 0), [none]), [])
  expect compare(plan, plan).cut_text("\n\nSupply\n").1 == """
                                      Old plan  New plan
    People supplied within the limit         0         0
      at worst                               0         0
    People with nothing                  1,000     1,000
      at worst                           1,000     1,000
    Kits to stock                            0         0

    Stock under the new plan
    Depot  Capacity  Usual  Stock  When lost

    Losses under the new plan
    Depot lost  Within the limit  Beyond it  With nothing

    """
}

test "the kits to stock are exact, even if they don't fit in 64 bits" {
  plain = samples.region([Int.max_value()], [[0], [0], [0]], budget: 3)
  plan = Plan.new(samples.with_capacities(plain, [Int.max_value(), none, none]), [0, 1, 2])
  expect compare(plan, plan).contains("  18,446,744,073,709,551,614\n")
}
