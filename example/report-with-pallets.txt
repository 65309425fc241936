4,700 people in 6 villages, a budget of 10,000.00 and a limit of 40 minutes

                                   Old plan    New plan
Depots                                    3           3
Cost                               9,500.00    9,500.00
People within the limit               4,610       4,610
  whichever depot is lost             2,750       4,350
Person-minutes to the primary     80,200.00  103,900.00
  average minutes                     17.06       22.11
  people left out, with no road           0           0
Person-minutes to the backup     178,900.00  135,300.00
  average minutes                     38.06       28.79
  people left out, with no road           0           0

Sites
Site            Cost  Old plan   New plan
Harbour     4,000.00  committed  committed
Anse Rouge  3,000.00  open       -
Crossroads  3,000.00  -          open
Sugar Mill  2,500.00  open       open

Assignments under the old plan
Village       People  Primary     Minutes  Backup      Minutes  Within the limit
Anse Rouge     1,800  Anse Rouge     0.00  Harbour       15.00  both
Belle Rive       950  Harbour       20.00  Anse Rouge    35.00  both
Cap Vert         400  Sugar Mill    25.50  Anse Rouge    47.00  primary only
Deux Sources   1,200  Sugar Mill    30.00  Anse Rouge    57.00  primary only
Étang            260  Sugar Mill    30.00  Anse Rouge    77.00  primary only
Fond Noir         90  Sugar Mill    80.00  Anse Rouge   127.00  neither

Assignments under the new plan
Village       People  Primary     Minutes  Backup      Minutes  Within the limit
Anse Rouge     1,800  Harbour       15.00  Crossroads    25.00  both
Belle Rive       950  Crossroads    18.00  Harbour       20.00  both
Cap Vert         400  Crossroads    22.00  Sugar Mill    25.50  both
Deux Sources   1,200  Sugar Mill    30.00  Crossroads    32.00  both
Étang            260  Sugar Mill    30.00  Crossroads    52.00  primary only
Fond Noir         90  Sugar Mill    80.00  Crossroads   102.00  neither

Supply
                                  Old plan  New plan
People supplied within the limit     4,610     4,610
  at worst                           2,750     3,960
People with nothing                      0         0
  at worst                           1,200       200
Kits to stock                        7,000     7,500

Stock under the new plan
Depot       Capacity  Usual  Stock  Pallets  When lost
Harbour            -  1,800  3,000        6  Crossroads
Crossroads     2,500  1,350  2,500        5  Harbour
Sugar Mill     2,000  1,550  2,000        4  Harbour

Losses under the new plan
Depot lost  Within the limit  Beyond it  With nothing
Harbour                3,960        540           200
Crossroads             4,610         90             0
Sugar Mill             4,300        400             0
