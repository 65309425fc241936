# Notes

## Open questions about the spec
None.

## Rules that must always hold
1. A plan's sites fit the budget and include every committed site, and none is listed twice.
2. A village's primary is its nearest open depot. Its backup is the next nearest, and is never the
   same depot.
3. No village that the old plan covered within the time limit loses that coverage, and none that could
   reach a depot is left unable to reach any.
4. The new plan is never worse than the old one by the order of priorities in README.md. With `--stock`
   or without, it keeps rules 1 to 3, and at least as many people stay within reach whichever depot is
   lost. With `--stock`, it also leaves no more people with nothing at worst than the old plan does.
   No single opening, closing or exchange that keeps these rules would improve it, and with at most 20
   uncommitted sites, no plan that keeps them is better.
5. The report is about the lists that were read, and its times and its old plan are Python's.
6. No report comes from lines that were joined into one row without a warning.
7. In every situation each person is counted exactly once, and nobody gets nothing while a remaining
   depot that they can reach has capacity to spare.
8. A depot's stock never exceeds its capacity, and is enough to supply everyone whom the report counts
   as supplied, whichever depot is lost. So rounding to pallets never lowers a stock, and stops at the
   capacity, where the part pallet counts as one to order. It always adds less than one pallet.
9. The size of a pallet never changes which sites are chosen, or who is supplied.

## Other rules
- For the old plan, the site that "helps most" brings the most people within the limit, then gives the
  most any road to a depot, then saves the most travel time. Cost only decides whether it still fits.
- A trip of exactly the limit is within it.
- Of two rows for one road, the quicker counts.
- Losing a depot closes no road.
- "Kits to stock" and a rounded stock are exact even if they don't fit in 64 bits, and capacities may
  add up to any amount. The size of a pallet has to fit in 64 bits, as a population does.
- A population, a capacity or a pallet may be written as 1e+05, but not as 1e5. One of more than 15
  digits can't have a point or an exponent.
- Spaces of any kind around a name are dropped, a run of them inside it is one space, an accent may be
  typed apart from its letter, and invisible marks for line breaks and direction are ignored. Accents,
  punctuation, joiners and different letters that look alike still tell two names apart.
- Capitals go by Unicode's rules for all languages. So "Straße" is refused beside "STRASSE", and also
  beside "Strasse", while the Turkish İ and ı aren't paired with i and I.
- A line ends in LF or CR LF, for warnings as for errors. A lone CR inside quotation marks ends none.
- Column names may be in any case and order, and other columns are ignored.
- These are refused: a missing column, two columns with the same name, a list with no villages or no
  sites, a name that's blank or listed twice, a negative number, commitments that cost more than the
  budget, and populations, costs or times whose totals wouldn't fit in 64 bits.
