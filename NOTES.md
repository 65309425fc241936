# Notes

## Open questions about the spec
- **Is the budget money, or a number of depots?** Taken as money: each site has a cost. With every
  cost set to 1, it's a number of depots.
- **What comes first when the budget can't give everyone two depots within the limit?** Taken from
  the spec's first line: the most people who stay within reach whichever depot is lost. So the new
  plan may give a large village a backup before it gives a smaller one, which the old plan also left
  out, its first depot. It may also have a longer average trip than the old plan.
- **What did the old module mean by "helps most"?** Taken as the most people brought within the
  limit, then the most given any road to a depot, then the most travel time saved. Cost only decides
  whether a site still fits.

## Rules that must always hold
1. The chosen sites never cost more than the budget.
2. Every site that we've already committed to is in the plan.
3. A village's backup is never the same depot as its primary.
4. No village that the old plan covered within the time limit loses that coverage.
5. A village's primary is its nearest open depot, and its backup is the next nearest.
6. The new plan never leaves fewer people within reach after a depot is lost than the old one could
   count on: at least as many have two depots within the limit.
