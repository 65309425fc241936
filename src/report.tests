import ./samples

test "shows missing roads, commitments, and a plan with no depots" {
  region = samples.region([1000, 2, 7], [[10, 45.5, none], [1, 1, 1]], budget: 1, committed: [0])
  expect compare(Plan.new(region, []), Plan.new(region, [0])) == """
    1,009 people in 3 villages, a budget of 1.00 and a limit of 30 minutes

                                     Old plan   New plan
    Depots                                  0          1
    Cost                                 0.00       1.00
    People within the limit                 0      1,000
      whichever depot is lost               0          0
    Person-minutes to the primary        0.00  10,091.00
      average minutes                       -      10.07
      people left out, with no road     1,009          7
    Person-minutes to the backup         0.00       0.00
      average minutes                       -          -
      people left out, with no road     1,009      1,009

    Sites
    Site  Cost  Old plan  New plan
    s0    1.00  -         committed

    Assignments under the old plan
    Village  People  Primary  Minutes  Backup  Minutes  Within the limit
    v0        1,000  -              -  -             -  neither
    v1            2  -              -  -             -  neither
    v2            7  -              -  -             -  neither

    Assignments under the new plan
    Village  People  Primary  Minutes  Backup  Minutes  Within the limit
    v0        1,000  s0         10.00  -             -  primary only
    v1            2  s0         45.50  -             -  neither
    v2            7  -              -  -             -  neither

    """
}
