# Notes

## Open questions about the spec
None.

## Rules that must always hold
1. The chosen sites never cost more than the budget.
2. Every site that we've already committed to is in the plan.
3. A village's backup is never the same depot as its primary.
4. No village that the old plan covered within the time limit loses that coverage.
5. A village's primary is its nearest open depot, and its backup is the next nearest.
6. At least as many people as under the old plan stay within reach whichever depot is lost.
7. The new plan is never worse than the old one by the order of priorities in README.md, and no
   single opening, closing or exchange that keeps these rules would improve it.
8. No plan lists a site twice.
9. The report is about the lists that were read, and its times and its old plan are Python's.
10. No village that could reach a depot under the old plan is left unable to reach any.
11. With at most 20 uncommitted sites, no plan that keeps these rules is better than the new one.
12. No depot's stock exceeds its capacity, and that stock is enough to supply everyone whom the
    report counts as supplied, whichever depot is lost.
13. In every situation each person is counted exactly once, and nobody gets nothing while a remaining
    depot that they can reach has capacity to spare.
14. With `--stock`, the new plan keeps every rule for its sites, rule 6 included, and at worst leaves
    no more people with nothing than the old plan does at worst.
15. The size of a pallet never changes which sites are chosen, or who is supplied.
16. Rounding never lowers a depot's stock, and always adds less than one pallet to it.
17. No report comes from lines that were joined into one row without a warning.
18. Rounding stops at a depot's capacity, and the part pallet counts as one to order.

## Other rules
- Backups come first, after supply if there's `--stock`. The new plan may give a large village a backup
  before it brings a smaller one, which the old plan also left out, within the limit. It may also have
  a longer average trip.
- With `--stock`, the worst situation comes first. So with no depot lost the new plan may leave more
  people with nothing than the old one, but only if it leaves fewer at worst.
- A depot with a capacity of zero still counts for coverage, and as a primary or a backup.
- "Kits to stock" and a rounded stock are exact even if they don't fit in 64 bits, and capacities may
  add up to any amount. The size of a pallet has to fit in 64 bits, as a population does.
- For the old plan, the site that "helps most" brings the most people within the limit, then gives the
  most any road to a depot, then saves the most travel time. Cost only decides whether it still fits.
- A trip of exactly the limit is within it.
- A village with no people keeps the coverage, or the road to a depot, that the old plan gave it,
  but wins no more.
- A village that the old plan left beyond the limit may get another depot, and a longer trip.
- Of two depots that are equally near, the one that's listed first is the primary.
- Losing a depot closes no road. Without `--stock`, a depot can serve any number of people.
- Money is left unspent if no site would help. A depot that isn't committed is closed if that
  saves money and leaves nobody worse off.
- Spaces of any kind around a name are dropped, a run of them inside it is one space, an accent may be
  typed apart from its letter, and invisible marks for line breaks and direction are ignored. Accents,
  punctuation, joiners and different letters that look alike still tell two names apart.
- Of two rows for one road, the quicker counts.
- Capitals go by Unicode's rules for all languages. So "Straße" is refused beside "STRASSE", and also
  beside "Strasse", while the Turkish İ and ı aren't paired with i and I.
- A village or a site that no road names gets a warning, and is still planned for.
- A junction that doesn't join two other places gets a warning, since it may be a misspelled name.
- A line ends in LF or CR LF, for warnings as for errors. A lone CR inside quotation marks ends none.
- Column names may be in any case and order, and other columns are ignored.
- These are refused: a missing column, two columns with the same name, a list with no villages or no
  sites, a name that's blank or listed twice, a negative number, commitments that cost more than the
  budget, and populations, costs or times whose totals wouldn't fit in 64 bits.
