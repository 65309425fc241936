# Reviews

## 2027-01-08, of 1e06ce6
One bug, which is about time. I saw no wrong figure and no panic.

### Bug: with `--stock`, one island village turns 4 seconds into more than 90
**Input.** This writes v.csv, s.csv and r.csv: 2,500 villages on a grid, and 250 sites with no limit on
their capacity.

    import random
    g, n = random.Random(1), range(50)
    v, s, r = (open(f"{name}.csv", "w") for name in "vsr")
    places = [f"v{x}_{y}" for x in n for y in n]
    print("name,population", *(f"{p},{g.randint(50, 2000)}" for p in places), sep="\n", file=v)
    print("from,to,minutes", *(f"v{x}_{y},v{x + a}_{y + 1 - a},{g.randint(5, 25)}"
        for x in n for y in n for a in (1, 0) if x + a < 50 and y + 1 - a < 50), sep="\n", file=r)
    print("name,cost,committed,capacity", *(f"{p},1,no," for p in g.sample(places, 250)), sep="\n", file=s)

Run this, then add the line `Isle,50` to v.csv, and run it again.

    tmp/main --villages v.csv --sites s.csv --roads r.csv --budget 40 --limit 400 --stock

**The right answer** is the same plan in about the same time, with 50 more people who get nothing.
NOTES.md allows a village that's on no road, and no choice of sites can change anything for this one.

**What it did.** The report was right, but it took 25 times as long. The first three runs below chose
the same sites, and the two with `--stock` among them gave the same stocks.

| Input | Time |
|-|-:|
| Without Isle | 4 seconds |
| With Isle, and without `--stock` | 4 seconds |
| With Isle | 94 seconds |
| With Isle, a site there (`Isle,1,no,` in s.csv) and a budget of 41 | 104 seconds |

With a budget of 60 and a limit of 120, Isle took it from 7 seconds to 185. With 15 and 200, it went
from 8 to 28, where README.md's "slowest time seen" for that size is 9. Those four were timed beside
other runs.

### For the owner to decide
Each of these is deliberate or already named in README.md or NOTES.md, but could hurt a user.

1. **"Kits to stock" can still differ from the order,** which is what the pallet ticket set out to end.
   On example/ with `--budget 10000 --limit 40 --stock --pallet 48`, the report says to order 153
   pallets, or 7,344 kits, but "Kits to stock" is 7,284. Two of the three stocks stop at their capacity
   and aren't whole pallets, and there's no warning. The old plan's total is cut in the same way, with
   no table to show it. The ticket's rounding and the rule on capacity conflict here, as NOTES.md says.
2. **With more than 20 uncommitted sites, many people may needlessly get nothing.** README.md says that
   this hasn't been measured. I drew 80 districts of 60 villages and 20 sites, with costs from 2 to 6
   and a budget of 24, and added a 21st site that was too dear to open. In 8 of them, more people then
   got nothing at worst. In the worst it was 18,237 in place of 2,149, a miss of 24% of the district.
   The usual warning was the only sign.
3. **`--stock` takes minutes when kits are short and there are many depots.** 2,500 villages and 250
   sites, with money for 60 that hold kits for about 80% of the people, took 164 seconds, and 5 without
   the option. README.md's table stops at about 30 depots.
4. **A site that can hold nothing may be bought as a backup.** Town has 100 people. H is 5 minutes away
   with no limit, Shed is 10 minutes away with a capacity of 0, and each costs 1. With `--stock`, the
   new plan pays for Shed, and the top of the report has all 100 within the limit "whichever depot is
   lost". Only the supply tables show that all 100 get nothing if H is.
5. **A curly apostrophe on two roads loses both, with no warning.** With the village `L'Anse`, and the
   roads `L’Anse,H,5`, `L’Anse,F,5`, `L'Anse,G,90` and `G,H,1`, the report puts the village 90 minutes
   from any depot, and not 5. The owner has accepted repeated misspellings, but an editor can make this
   one by itself, and it's hard to see.

### What else I tried
- 3,000 small drawn regions against a model that I wrote afresh, taking only the old plan's sites from
  the report. They had ties, islands, zeros, totals at the edge of 64 bits and pallets up to 2^63 - 1.
  I compared the figures, assignments, supply, stocks and pallets. The new plan was the best of all with
  up to 7 sites, and no single move improved it with 22 to 26. There were no differences.
- 33 ways to write a number, each as a pallet, a population, a capacity and a budget. `--pallet` with
  no value, with no `--stock`, and with no depots.
- Lists with a BOM, CRLF, bare CRs, other encodings, stray quotes, short and long rows, a repeated
  header, no rows and odd names. Lists through a pipe or a link, the report piped back in, a full disk,
  and a depot_siting.py in the working folder.
- Times for about 30 regions of 200 to 2,500 villages, with 20 to 250 sites.

## 2027-01-08, a second review, of 7db9b75
No new bug. The code hasn't changed since the review above, so its bug and its questions still stand.
That bug also shows with just 20 uncommitted sites. For 200 villages with money for all 20, a village
on no road took `--stock` from 3 seconds to 19, timed beside other runs.

### For the owner to decide
Each of these follows from a ticket, NOTES.md or the rules of CSV, but could hurt a user. None gives a
warning. The worst is first. Unless a header is shown, a site's row is `name,cost,committed,capacity`.

1. **With `--stock`, one loss that can't be helped stops the plan from guarding against smaller ones.**
   Town has 1,000 people, and is 5 minutes from each of `Store,3,no,`, `Barn,3,no,`, `A,1,no,10` and
   `B,1,no,10`. With a budget of 100 and a limit of 30, the new plan is Store and Barn, and everyone is
   supplied whichever is lost. Now add Isle, with 1,000 people and just one road, of 5 minutes to
   `Pier,1,no,`. The plan becomes Store, A and Pier. If Store is lost, 990 people in Town get nothing,
   though 95 of the budget is unspent and Barn costs 3. The ticket counts only the worst situation,
   which is now the loss of Pier. Should the other losses count next, ahead of travel time and cost?
2. **With money for one depot, `--stock` ignores capacity, and can give up a warehouse for a shed.**
   Town has 1,000 people, and is 5 minutes from `Store,3,no,` and `Shed,2,no,10`. With a budget of 4
   and a limit of 30, the old plan opens Store and supplies everyone. The new plan opens Shed and says
   to stock 10 kits, so 990 get nothing with no depot lost. Any plan of one depot supplies nobody at
   worst, so they all tie on supply. NOTES.md allows this. Should the usual supply break such a tie?
3. **Ditto marks in an ignored column can lose a row, even a committed site.** Take these sites:

       name,cost,committed,owner
       Anse,1,no,parish
       Baie,1,no,"
       Cap,1,yes,"

   The villages are `Anse,100`, `Baie,200` and `Cap,300`, the roads are `Anse,Baie,10` and
   `Baie,Cap,60`, the budget is 2 and the limit is 30. Neither plan has Cap, and 300 people are within
   the limit, against 600 with the word `same` for each mark. A road is lost in the same way. It's valid
   CSV, in which the two marks quote one cell, and Python reads it so too. But a list typed by hand could
   have it, and only an odd number of marks is refused. Should a cell that spans lines get a warning?
4. **The order of handing out can understate who could be supplied within the limit.** Near and Far have
   100 people each, and the sites are `A,1,yes,100` and `B,1,yes,100`. The roads are `Near,A,10`,
   `Near,B,11` and `Far,A,25`, and the limit is 30. Near takes all of A's kits, so Far goes 46 minutes
   to B, and the report has 100 supplied within the limit. Sending Near to B would make it 200.
5. **A village just beyond the limit can be sent any distance.** Town has 1,000 people and Hill has 900.
   A, B and C each cost 1, and the roads are `Town,A,5`, `Town,B,6`, `Hill,C,31` and `Hill,Town,600`.
   With a budget of 2 and a limit of 30, Hill's trip goes from 31 minutes to 605, so that Town has a
   backup. The owner allowed longer trips, but this is close to the island that they'd never cut off.
6. **More spellings lose roads as the curly apostrophe does,** and some can't be seen at all. I saw it
   with a joiner (U+200C or U+200D) after a name, a no-break hyphen, the Persian ک for the Arabic ك, and
   the Turkish `IŞIK` for `Işık`. NOTES.md names the last, but its "Names that look the same are the
   same place" promises too much.
7. **Of two rows for one road, the quicker always counts.** Adding `H,A,120` below `A,H,10`, as for a
   damaged bridge, leaves the trip at 10 minutes. That's right if they are two roads.

### What else I tried
- The old plan's sites, which the review above took from the report, against a fresh model on 1,000
  drawn regions of up to 34 sites. There were no differences.
- The same regions with their roads shuffled, reversed, repeated and split at junctions, their columns
  reordered, and notes that hold quotes, numbers or a whole CSV list. No report changed.
- Words such as `null` and `NA` as a capacity, ten ways to write a commitment, a spreadsheet's blank
  rows and totals, one file as both villages and sites, and names with wide, right-to-left or control
  characters. The line that an error names, after blank lines and a cell of two lines.
- Running it through a link and the PATH, with Python's variables set, with each standard stream closed,
  and twelve times at once. Four signals, during Python's work and during the search, left nothing running.
- Sizes: nearly a million roads took 70 seconds, and 2,500 villages that are all sites took 38. With
  10,000 villages and 1,000 sites it took 150, near README.md's "about two minutes".
- The tickets' limits of 10 seconds for 200 villages, on 99 inputs with up to 180 committed sites. The
  slowest took under 4.
