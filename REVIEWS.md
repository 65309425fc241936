# Reviews

## 2027-01-08, of 1e06ce6
One bug, which is about time. I saw no wrong figure and no panic.

### Bug: with `--stock`, one island village turns 4 seconds into more than 90
**Input.** This writes v.csv, s.csv and r.csv: 2,500 villages on a grid, and 250 sites with no limit on
their capacity.

    import random
    g, n = random.Random(1), range(50)
    v, s, r = (open(f"{name}.csv", "w") for name in "vsr")
    places = [f"v{x}_{y}" for x in n for y in n]
    print("name,population", *(f"{p},{g.randint(50, 2000)}" for p in places), sep="\n", file=v)
    print("from,to,minutes", *(f"v{x}_{y},v{x + a}_{y + 1 - a},{g.randint(5, 25)}"
        for x in n for y in n for a in (1, 0) if x + a < 50 and y + 1 - a < 50), sep="\n", file=r)
    print("name,cost,committed,capacity", *(f"{p},1,no," for p in g.sample(places, 250)), sep="\n", file=s)

Run this, then add the line `Isle,50` to v.csv, and run it again.

    tmp/main --villages v.csv --sites s.csv --roads r.csv --budget 40 --limit 400 --stock

**The right answer** is the same plan in about the same time, with 50 more people who get nothing.
NOTES.md allows a village that's on no road, and no choice of sites can change anything for this one.

**What it did.** The report was right, but it took 25 times as long. The first three runs below chose
the same sites, and the two with `--stock` among them gave the same stocks.

| Input | Time |
|-|-:|
| Without Isle | 4 seconds |
| With Isle, and without `--stock` | 4 seconds |
| With Isle | 94 seconds |
| With Isle, a site there (`Isle,1,no,` in s.csv) and a budget of 41 | 104 seconds |

With a budget of 60 and a limit of 120, Isle took it from 7 seconds to 185. With 15 and 200, it went
from 8 to 28, where README.md's "slowest time seen" for that size is 9. Those four were timed beside
other runs.

### For the owner to decide
Each of these is deliberate or already named in README.md or NOTES.md, but could hurt a user.

1. **"Kits to stock" can still differ from the order,** which is what the pallet ticket set out to end.
   On example/ with `--budget 10000 --limit 40 --stock --pallet 48`, the report says to order 153
   pallets, or 7,344 kits, but "Kits to stock" is 7,284. Two of the three stocks stop at their capacity
   and aren't whole pallets, and there's no warning. The old plan's total is cut in the same way, with
   no table to show it. The ticket's rounding and the rule on capacity conflict here, as NOTES.md says.
2. **With more than 20 uncommitted sites, many people may needlessly get nothing.** README.md says that
   this hasn't been measured. I drew 80 districts of 60 villages and 20 sites, with costs from 2 to 6
   and a budget of 24, and added a 21st site that was too dear to open. In 8 of them, more people then
   got nothing at worst. In the worst it was 18,237 in place of 2,149, a miss of 24% of the district.
   The usual warning was the only sign.
3. **`--stock` takes minutes when kits are short and there are many depots.** 2,500 villages and 250
   sites, with money for 60 that hold kits for about 80% of the people, took 164 seconds, and 5 without
   the option. README.md's table stops at about 30 depots.
4. **A site that can hold nothing may be bought as a backup.** Town has 100 people. H is 5 minutes away
   with no limit, Shed is 10 minutes away with a capacity of 0, and each costs 1. With `--stock`, the
   new plan pays for Shed, and the top of the report has all 100 within the limit "whichever depot is
   lost". Only the supply tables show that all 100 get nothing if H is.
5. **A curly apostrophe on two roads loses both, with no warning.** With the village `L'Anse`, and the
   roads `L’Anse,H,5`, `L’Anse,F,5`, `L'Anse,G,90` and `G,H,1`, the report puts the village 90 minutes
   from any depot, and not 5. The owner has accepted repeated misspellings, but an editor can make this
   one by itself, and it's hard to see.

### What else I tried
- 3,000 small drawn regions against a model that I wrote afresh, taking only the old plan's sites from
  the report. They had ties, islands, zeros, totals at the edge of 64 bits and pallets up to 2^63 - 1.
  I compared the figures, assignments, supply, stocks and pallets. The new plan was the best of all with
  up to 7 sites, and no single move improved it with 22 to 26. There were no differences.
- 33 ways to write a number, each as a pallet, a population, a capacity and a budget. `--pallet` with
  no value, with no `--stock`, and with no depots.
- Lists with a BOM, CRLF, bare CRs, other encodings, stray quotes, short and long rows, a repeated
  header, no rows and odd names. Lists through a pipe or a link, the report piped back in, a full disk,
  and a depot_siting.py in the working folder.
- Times for about 30 regions of 200 to 2,500 villages, with 20 to 250 sites.
