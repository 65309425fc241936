# Siting Relief Depots

Before storm season, a relief charity can afford to stock only a few of its possible sites as depots.
A storm may then destroy any one of them. This command chooses the sites so that as many people as
possible still have a depot within reach, whichever one is lost.

You give it lists of villages, sites and roads, a budget, and a limit on how long a trip may take. It
prints a report that compares two plans.
- **The old plan** is what the charity's old Python module, legacy/depot_siting.py, chooses. It starts
  with the sites that the charity has already committed to, and keeps adding whichever site helps most.
- **The new plan** is this command's choice. It uses the same travel times, and also allows for the loss
  of a depot. It fits the budget and includes the committed sites, and every village that the old plan
  had within the limit stays within it.

Under either plan, a village's **primary** is its nearest open depot. Its **backup** is the next
nearest, where its people would go if the primary were lost.

The command can also work out how many relief kits to put in each depot, and how many pallets to order.

## An example
The folder example/ has three lists, which begin as follows. villages.csv says how many people live in
each village.

    name,population
    Anse Rouge,1800
    Belle Rive,950
    Cap Vert,400

sites.csv says what each site costs, and whether you've already committed to it. Its capacities are
only needed for planning the stock.

    name,cost,committed,capacity
    Harbour,4000,yes,
    Anse Rouge,3000,no,1500
    Crossroads,3000,no,2500

roads.csv says how many minutes each road takes, in either direction.

    from,to,minutes
    Harbour,Anse Rouge,15
    Harbour,Belle Rive,20
    Anse Rouge,Crossroads,25

Run these commands from the top of the project. Building needs Python 3.11 or later and a C compiler,
and the program needs the folder main.foreign that's built beside it.

    stet build
    tmp/main --villages example/villages.csv --sites example/sites.csv --roads example/roads.csv \
      --budget 10000 --limit 40

The report begins like this.

    4,700 people in 6 villages, a budget of 10,000.00 and a limit of 40 minutes

                                       Old plan    New plan
    Depots                                    3           3
    Cost                               9,500.00    9,500.00
    People within the limit               4,610       4,610
      whichever depot is lost             2,750       4,350
    Person-minutes to the primary     80,200.00  103,900.00
      average minutes                     17.06       22.11
      people left out, with no road           0           0
    Person-minutes to the backup     178,900.00  135,300.00
      average minutes                     38.06       28.79
      people left out, with no road           0           0

    Sites
    Site            Cost  Old plan   New plan
    Harbour     4,000.00  committed  committed
    Anse Rouge  3,000.00  open       -
    Crossroads  3,000.00  -          open
    Sugar Mill  2,500.00  open       open

The new plan opens Crossroads in place of Anse Rouge. For the same money, 1,600 more people stay within
40 minutes of a depot whichever one is lost, though the average trip to a primary is five minutes
longer. The report goes on to give each village's primary and backup, and all of it is in
example/report.txt.

**If you list more than 20 uncommitted sites, the new plan may be far from the best,** because the
command can't then try every plan. It warns you of that. Leave out any site that you can't afford. If
you still get the warning, run it again with only the 20 likeliest uncommitted sites, and compare the
reports. "Measured times and misses" shows how much is at stake.

## Options, warnings and errors
| Option | What it holds |
|-|-|
| `--villages` | CSV with the columns `name` and `population` |
| `--sites` | CSV with `name`, `cost` and `committed`, which is `yes` or `no` |
| `--roads` | CSV with `from`, `to` and `minutes`. A road runs both ways |
| `--budget` | The most that the sites may cost, committed ones included. To limit the number of depots instead, give each site a cost of 1 |
| `--limit` | The longest trip, in minutes, that counts as within reach |
| `--stock` | Optional. Plans the kits too, as "Planning the stock" explains |
| `--pallet` | Optional, and needs `--stock`. The number of kits on one pallet, as "Ordering by the pallet" explains |

A site with a village's name is in that village. Any other name on a road is a junction. Read the
warnings, which point to names that may be misspelled: a village or a site that's on no road, and a
junction that doesn't join two other places. Such a village or site is still planned for.

Two names that differ only in capitals, such as "Anse" and "anse" or "Étang" and "étang", are refused,
wherever they are in the three lists. **Any other misspelling that's repeated on roads to two places
still becomes a junction,** with no warning of it, and the village or site loses those roads. Even a
curly apostrophe in place of a straight one makes another name.

**A row that spans lines gets a warning,** in any of the lists, and even if it's the header:

    depots: warning: sites.csv: quotation marks join lines 3 to 4 into one row

In CSV, a cell that begins with `"` runs on to the closing `"`, even on a later line. If that's one long
note, all is well. But if you used `"` as a ditto mark, the rows after the first, up to the last line
named, were read as part of that cell. They're then missing from both plans, even a committed site.
Write the words out, and run it again. These warnings come before any others.

Costs and minutes have up to two decimal places, and no mark between thousands. Any number with more
than two digits after its point is refused, even 4.000, while 4, 4.0 and 4.00 are all four.

The exit code is 2 for bad input, 1 if the Python module fails, and 3 if the report can't be written.

## How it chooses
Plans are compared by an order of priorities. With `--stock`, six more come ahead of the ones here.

The best plan has the most people within the limit whichever depot is lost. Ties go to the most
people within the limit, the most with any road to a depot and the least population-weighted time to
it, then those last two for the backup, and then the lowest cost.

That order has some effects that you might not expect.
- The new plan may give a large village a backup before it brings a smaller one, which the old plan
  also left out, within the limit. It may also have a longer average trip.
- A village with no people keeps the coverage, or the road to a depot, that the old plan gave it, but
  wins no more.
- Money is left unspent if no site would help. A depot that isn't committed is closed if that saves
  money and leaves nobody worse off.

**With at most 20 uncommitted sites, the new plan is the best of all that keep the rules** (they're
listed under "What's proved"). If several tie on everything, cost included, it's the old plan if
that's among them. Otherwise it's the one with the fewest depots, and then the one that opens the
first-listed site at which they differ.

**With more than 20, the new plan may not be the best, and it can be far from it.** A warning says
so. The search then opens, closes or exchanges one site at a time. When none of those helps, it tries
to replace one depot with two sites. For that it picks the most promising first site, and doesn't try
every pair.

## Planning the stock
With `--stock`, the list of sites needs a column `capacity`: the most kits that the site can hold, one
for each person. Write it as you would a population, or leave it blank for no limit. Zero is allowed.
Without the option, the column is ignored, and a depot can serve any number of people.

**Who is supplied.** A plan faces these situations: no depot is lost, or any one of its depots is,
committed or not. Each starts afresh, and goes through every trip between a village and a remaining
depot, quickest first, even beyond the limit. Ties go to the first-listed village, and then the
first-listed site. On each trip the depot hands out what the village still needs, or what its capacity
still allows, whichever is fewer. So a village may draw on several depots.

**The new plan.** Six priorities come before the others. Lower is better.

1. People with nothing, at worst.
2. People with nothing, with no depot lost.
3. The extra people with nothing when a depot is lost, compared with none lost, added up over the
   plan's depots.
4. People not supplied within the limit, at worst. This includes those with nothing.
5. People not supplied within the limit, with no depot lost.
6. The extra people not supplied within the limit, added up as in 3.

The worst situation comes first. So with no depot lost the new plan may leave more people with nothing
than the old one, but only if it leaves fewer at worst.

Every rule for the sites still binds, so the figure for "whichever depot is lost" is at least the old
plan's, even where that costs supply. That figure, coverage, primaries, backups and the old plan all
ignore capacity, even a capacity of zero.

The plan is still the best of all with at most 20 uncommitted sites. With more, every move is judged
by the longer order, but to replace one depot with two, the first of them is picked by travel time
alone.

**A 21st uncommitted site can leave many more people with nothing,** even if it's too dear to open,
because every plan is then no longer tried. So the advice about more than 20 sites matters most here:
leave out those that you can't afford, and compare the report with one for the 20 likeliest.

**The report** ends with three more tables. These are from example/report-with-stock.txt.

    Supply
                                      Old plan  New plan
    People supplied within the limit     4,610     4,610
      at worst                           2,750     3,960
    People with nothing                      0         0
      at worst                           1,200       200
    Kits to stock                        6,700     7,250

    Stock under the new plan
    Depot       Capacity  Usual  Stock  When lost
    Harbour            -  1,800  2,750  Crossroads
    Crossroads     2,500  1,350  2,500  Harbour
    Sugar Mill     2,000  1,550  2,000  Harbour

    Losses under the new plan
    Depot lost  Within the limit  Beyond it  With nothing
    Harbour                3,960        540           200
    Crossroads             4,610         90             0
    Sugar Mill             4,300        400             0

Usual is what a depot hands out with no depot lost. **Stock is what to put in it:** the most that it
hands out in any situation. When lost is the first-listed depot whose loss calls for that much, or "-"
if Stock equals Usual. "Kits to stock" adds up a plan's stock. Kits cost nothing from the budget.

## Ordering by the pallet
With `--stock --pallet 500`, each depot's stock is rounded up to whole pallets of 500 kits. Zero, or a
stock that's whole pallets already, stays as it is. The size is a whole number of at least 1, written
as a population is. This is from example/report-with-pallets.txt.

    Stock under the new plan
    Depot       Capacity  Usual  Stock  Pallets  When lost
    Harbour            -  1,800  3,000        6  Crossroads
    Crossroads     2,500  1,350  2,500        5  Harbour
    Sugar Mill     2,000  1,550  2,000        4  Harbour

Stock is the rounded figure, and Pallets is how many to order. "Kits to stock" adds up the rounded
stocks, for both plans. Nothing else changes: the sites, the supply, Usual and When lost are all as
they are without the option.

**Rounding stops at a depot's capacity.** If a depot needs 2,550 kits and holds 2,600, its Stock is
2,600. Pallets is still 6, since 5 wouldn't be enough, so 400 of the kits that you order won't fit
there. "Kits to stock" leaves those out, and is then less than your order. It can only happen at a
depot whose capacity isn't whole pallets, and its Stock then equals its Capacity.

## What's proved
Whenever there's a report, this is true of the two plans that it's made from.

**Where they come from**
- Both plans are for the budget and the limit on the command line, and for the lists that were read
  from the three files that it names.
- Python is asked once, about exactly those lists. The travel times are the ones that it returned,
  and the old plan is the one that it chose.

**The rules, going by those times**
- Both plans fit the budget, include every committed site, and list no site twice.
- Every village that the old plan covers within the limit is still covered.
- Every village that has a road to a depot under the old plan still has one, even if nobody lives
  there. It may be another depot, and a trip that was beyond the limit may get longer.
- In both plans, a village's primary is its nearest open depot. Its backup is the next nearest, and
  is always a different depot. It has a primary if roads lead to any depot, and a backup if they lead
  to two. A tie goes to the site that's listed first.
- At least as many people as under the old plan stay within the limit whichever depot is lost.

"Covered" and "within the limit" go by travel time alone here, even with `--stock`. They don't say
that the depot has kits for those people.

**The search**
- With any number of sites, the new plan is never worse than the old one, by the whole order of
  priorities above, which with `--stock` begins with supply.
- With `--stock`, the new plan's worst situation leaves no more people with nothing than the old
  plan's worst does. If those are equal, it also leaves no more with nothing when no depot is lost.
- The search ends, and then no single opening, closing or exchange that keeps the rules would give a
  better plan.
- With at most 20 uncommitted sites, no plan that keeps the rules is better than the new one, and a
  tie is settled as described above.

**The stock, with `--stock`**
- In each situation, the kits are handed out as described above, over every trip in Python's table.
- Each person is counted exactly once, as supplied within the limit, beyond it or not at all.
- Nobody gets nothing while a remaining depot that they have a road to has capacity to spare.
- Before any rounding, a depot's stock is the most that it hands out in any situation, and never
  exceeds its capacity.
- That stock does as well as full depots would, whichever depot is lost, or none. Each village gets
  just as many kits, and the total supplied within the limit is the same. Some may still get nothing.

**Rounding, with `--pallet`**
- The size of a pallet plays no part in choosing the sites.
- A depot's pallets are the fewest that hold what it needs. Its stock is all of their kits, or its
  capacity if that's less.
- Rounding never lowers a stock, adds less than one pallet to it, and never takes it past the capacity.
- The rounded stocks also do as well as full depots would.

**Where the proofs stop.** They begin once the files and the options have been read, and end before
the report is put together. So the ways of working out supply, stock and pallets are proved, but it's
only tested that the report applies them to the right plan, with your size of pallet, and shows and
adds up their answers correctly. A run that succeeds is proved to print the whole report.

The proofs say nothing of what happens inside Python, or of how long a run takes. Nor do they say that
good input always gets a report.

## What's checked on every run
If one of these checks fails, no plan is printed.
- Python's plan names different sites, fits the budget and includes the commitments. That's why the
  old plan keeps those rules.
- Python's table has a possible time, or no road, for each site and village. A time that's possible
  but wrong would get through.
- No total overflows. Input that's too large for that is refused at the start.

## What's only tested
No proof covers the things in this table.

| What | How | Where |
|-|-|-|
| Reading the files, and refusing bad ones, and numbers such as 4.000 | Hand-made cases | src/reading.tests, src/survey.tests, src/command/input.tests |
| That spacing, invisible marks and how an accent is typed never make another place, that a slip on one road gets a warning, and that one in capitals is refused | On 150 drawn regions | src/name.tests, src/survey.tests, test/spellings.py |
| That each row that spans lines gets one warning, with the right lines | Drawn notes and blank lines in all three lists, and drawn names against Python's reader | src/command/warnings.tests, test/spellings.py |
| The exit codes, as when Python raises an exception or is killed | Hand-made cases | src/command/failures.tests, test/run.sh, test/killed_python.py |
| That Python's times are the quickest routes, and that it adds the site that helps most | Against a plain model, on 5,000 drawn networks with junctions, islands, repeated roads and roads of no minutes | test/legacy.py |
| That good input gets a report, and the report's text, totals and warnings | Every cell against that model, on 300 such regions with fractional costs and times, each also with 21 uncommitted sites, and one of 2,500 villages | test/drawn_regions.py, test/large_region.py |
| With more than 20 uncommitted sites, which move the search makes, and that it replaces one depot with two when it should | Against a search that builds every plan that it considers | src/search.tests |
| How close the new plan then comes to the best | The two tables of misses above | test/search_quality.py, test/supply_quality.py |
| That 200 villages and 20 uncommitted sites take under 10 seconds without `--stock` | With money for half of the sites, and for all | test/largest_district.py |
| That the three tables for `--stock` show the proved figures, and their "When lost" and "Kits to stock" | Every cell against the model, on the same regions with drawn capacities | test/drawn_regions.py, test/large_region.py |
| Reading the size of a pallet, and refusing a bad one or one without `--stock` | Hand-made cases, and many spellings against the reader of populations | src/number.tests, src/pallet.tests, src/command/pallets.tests |
| That with `--pallet` the report shows the proved stocks and pallets and their totals, and that the rest of it doesn't change | Every cell against the model, and against the report without the option, on 300 drawn regions and with figures past 64 bits. Against the model on 2,500 villages | test/pallets.py, test/large_region.py |
| That with `--stock`, 200 villages and 20 or 40 uncommitted sites take under 10 seconds | With money for six, and too few kits, about enough or plenty, with and without islands | test/stock_speed.py |
| That with `--stock`, an island or a remote village at most doubles the time | On grids of 2,500 and 1,296 villages | test/island_speed.py |
| That with `--stock`, money is never left for a site that would supply more people in any situation | On drawn regions with a large island | src/choice.tests |

## Measured times and misses
### Misses without `--stock`
test/search_quality.py tries every plan that keeps the rules, on 80 drawn districts of 60 villages,
with money for about six sites. A miss is how many more of the district's people the best plan gives
a backup within the limit.

| Uncommitted sites | Costs | Plan | Districts with no miss | Average miss | Worst miss |
|-|-|-|-:|-:|-:|
| 20 | Equal | Old | 13 of 80 | 7.4% | 30.2% |
| 20 | Equal | New | 80 of 80 | 0% | 0% |
| 20 | From 2 to 6 | Old | 3 of 80 | 20.7% | 63.4% |
| 20 | From 2 to 6 | New | 80 of 80 | 0% | 0% |
| 21 | Equal | Old | 11 of 80 | 7.5% | 30.2% |
| 21 | Equal | New | 61 of 80 | 0.7% | 7.2% |
| 21 | From 2 to 6 | Old | 1 of 80 | 20.7% | 45.0% |
| 21 | From 2 to 6 | New | 42 of 80 | 1.6% | 17.2% |

With more than 20, these figures aren't a bound, and the miss can be 100%. Say that a hub reaches
three villages and costs the whole budget, which would also pay for two small sites in each village.
Exchanges keep the hub, and nobody has a backup, since no two small sites can replace it.

### Misses with `--stock`
test/supply_quality.py adds a 21st site, which is too dear to open, to 40 drawn districts of 60
villages and 20 sites, with money for about six. Capacities run from zero to twice the average. A miss
is how many more people then get nothing at worst, as a share of the district. These figures aren't a
bound either.

| Costs | Six average sites hold kits for | Districts with a miss | Average miss, of all 40 | Worst miss |
|-|-:|-:|-:|-:|
| Equal | 60% of the people | 18 of 40 | 2.1% | 11.5% |
| Equal | 100% | 8 of 40 | 2.9% | 31.0% |
| Equal | 120% | 6 of 40 | 1.4% | 20.5% |
| From 2 to 6 | 60% | 21 of 40 | 3.9% | 39.1% |
| From 2 to 6 | 100% | 7 of 40 | 2.1% | 54.0% |
| From 2 to 6 | 120% | 4 of 40 | 1.2% | 35.3% |

### Times without `--stock`
200 villages and 20 uncommitted sites take about 2 seconds if the budget would pay for them all, and
less if it's tight. That time halves with each site fewer, and grows in step with the villages, to
about 25 seconds for 2,500.

Exchanges are quicker. 2,500 villages and 250 sites take about 3 seconds. 10,000 villages and 1,000
sites take about two minutes and 650 MB, and more than half of that time is Python's.

### Times with `--stock`
These are the slowest times seen on drawn regions. Capacities and the limit can change them several
times over, but an island makes little difference, with a site on it or without. For 200 villages they
leave out Python's time, which grows with the number of roads.

| Villages | Uncommitted sites | Committed sites | Money for | Time |
|-:|-:|-:|-|-:|
| 200 | 20 | up to 10 | 6 more | under 1 second |
| 200 | 20 | up to 300 | 6 more | 5 seconds |
| 200 | 20 | up to 10 | 10 more | 2 seconds |
| 200 | 20 | up to 10 | all | 4 seconds |
| 200 | 40 | up to 10 | 6, 10 or 20 more | under 1 second |
| 2,500 | 20 | 0 | 6 | 2 seconds |
| 2,500 | 20 | 0 | all | 30 seconds |
| 2,500 | 248 | 2 | about 15 | 11 seconds |
| 2,500 | 250 | 0 | 40 | 6 seconds with no capacities, and 30 if kits are short |
| 4,900 | 488 | 2 | about 30 | 95 seconds with no capacities, and 14 minutes if they're tight, in 160 MB |

### Repeating the measurements
This prints the figures in the first table of misses.

    stet build && (cd tmp && PROGRAM=./main ../test/search_quality.py)

The other scripts run in the same way. test/supply_quality.py gives the second table,
`test/stock_speed.py 10` times 200 villages with money for ten, and test/island_speed.py times 2,500
villages with money for 40, with and without an island.

## Changing the program
A change has to pass `stet prove --thorough`, and then `stet test --thorough --scripts`. NOTES.md has the
rules that it has to keep. src/main.stet runs the command, and these modules in src/ do its jobs.

| Job | Modules |
|-|-|
| Reading and checking the input | reading, survey, checks, warning, name, number |
| Getting the times and the old plan from Python | baseline, old_module |
| Describing a region and a plan | region, delivery, island, plan, assignment |
| Choosing the new plan | choice, search, score |
| Judging plans by supply, as the top of screen.stet explains | screen, shortfall, unsupplied, headcount, supply, floor, missing_kits, blame |
| Working out the stock, and writing the report | stock, pallet, report |
| Stating the charity's rules for the proofs | priorities, ledger |

A module's tests are beside it, and those in src/command/ run the whole command. The scripts in test/
try the built program. The spec functions and the slow models, src/model.tests and test/model.py, are
kept apart from the code that they check, so that one slip can't change both.
