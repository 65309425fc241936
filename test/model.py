"""A slow, plain model of the rules. It shares no code with the program.

Costs and times are in hundredths. Sites and villages go by their positions in the lists.
"""
from collections import namedtuple
from itertools import combinations

# A region with capacities has its stock planned. A site's is None if it has no limit. It may also
# have a pallet, which is the number of kits on one.
Region = namedtuple(
    "Region",
    "villages people sites costs committed roads budget limit capacities pallet",
    defaults=[None, None],
)
Supply = namedtuple("Supply", "within beyond nothing handed_out")

# The charity's priorities after supply, in order. Lower is better.
Rank = namedtuple("Rank", "exposed out_of_reach no_primary primary_time no_backup backup_time cost")

# With the stock planned, three priorities come first for the people with nothing, and then three
# for those who aren't supplied within the limit.
LackRank = namedtuple("LackRank", "worst usual extra")
StockRank = namedtuple("StockRank", "nothing not_within after_supply")


def travel_times(region):
    """Returns times[site][village], by trying every road until none shortens any trip."""
    rows = []
    for site in region.sites:
        known, before = {site: 0}, None
        while known != before:
            before = dict(known)
            for one, other, time in region.roads:
                for start, end in [(one, other), (other, one)]:
                    if start in known and (end not in known or known[start] + time < known[end]):
                        known[end] = known[start] + time
        rows.append([known.get(village) for village in region.villages])
    return rows


def trips(times, depots, village):
    """Returns each (time, depot) that the village has a road to, the nearest and earliest first."""
    every_trip = [(times[depot][village], depot) for depot in depots]
    return sorted(trip for trip in every_trip if trip[0] is not None)


def cost(region, depots):
    return sum(region.costs[depot] for depot in depots)


def old_plan(region, times):
    """Adds one site at a time, and judges each by the whole plan that it would make."""

    def shortfall(depots):
        beyond_limit = without_road = total_time = 0
        for village, people in enumerate(region.people):
            options = [time for time, _ in trips(times, depots, village)]
            beyond_limit += 0 if options and options[0] <= region.limit else people
            without_road += 0 if options else people
            total_time += people * options[0] if options else 0
        return beyond_limit, without_road, total_time

    depots = list(region.committed)
    while True:
        larger = [depots + [site] for site in range(len(region.sites)) if site not in depots]
        affordable = [plan for plan in larger if cost(region, plan) <= region.budget]
        best = min([depots] + affordable, key=shortfall)  # The first of equals wins.
        if best == depots:
            return depots
        depots = best


def rank(region, times, depots):
    exposed = out_of_reach = 0
    without_road, total_time = [0, 0], [0, 0]  # for the primary, and for the backup
    for village, people in enumerate(region.people):
        options = [time for time, _ in trips(times, depots, village)]
        within = sum(time <= region.limit for time in options)
        exposed += people if within < 2 else 0
        out_of_reach += people if within < 1 else 0
        for choice in (0, 1):
            if choice < len(options):
                total_time[choice] += people * options[choice]
            else:
                without_road[choice] += people
    primary, backup = zip(without_road, total_time)
    return Rank(exposed, out_of_reach, *primary, *backup, cost(region, depots))


def supply(region, times, depots, lost):
    needs, handed_out, within, beyond = list(region.people), dict.fromkeys(depots, 0), 0, 0
    remaining = [depot for depot in depots if depot != lost]
    for time, village, depot in sorted(
        (time, village, depot)
        for village in range(len(region.villages))
        for time, depot in trips(times, remaining, village)
    ):
        kits = needs[village]
        if region.capacities[depot] is not None:
            kits = min(kits, region.capacities[depot] - handed_out[depot])
        needs[village] -= kits
        handed_out[depot] += kits
        within += kits if time <= region.limit else 0
        beyond += kits if time > region.limit else 0
    return Supply(within, beyond, sum(needs), handed_out)


def situations(region, times, depots):
    """Returns the supply for each depot lost, in the order of the sites, after that for None."""
    return {lost: supply(region, times, depots, lost) for lost in [None, *sorted(depots)]}


def round_up(region, depot, needed):
    """Returns the depot's stock once it's rounded, and how many pallets that takes."""
    pallets, loose = divmod(needed, region.pallet)
    if loose == 0:
        return needed, pallets
    rounded, capacity = needed - loose + region.pallet, region.capacities[depot]
    return rounded if capacity is None or rounded <= capacity else capacity, pallets + 1


def priorities(region, times, depots):
    """The whole order, which begins with supply if the stock is planned. Lower is better."""
    if region.capacities is None:
        return rank(region, times, depots)
    within, _, nothing, _ = zip(*situations(region, times, depots).values())
    not_within = [sum(region.people) - count for count in within]
    return StockRank(lack_rank(nothing), lack_rank(not_within), rank(region, times, depots))


def lack_rank(counts):
    usual, *losses = counts
    return LackRank(max(counts), usual, sum(count - usual for count in losses))


def covered(region, times, depots):
    return {
        village
        for depot in depots
        for village, time in enumerate(times[depot])
        if time is not None and time <= region.limit
    }


def connected(region, times, depots):
    return {village for village in range(len(region.villages)) if trips(times, depots, village)}


def keeps_rules(region, times, depots, old_depots):
    return (
        cost(region, depots) <= region.budget
        and set(region.committed) <= set(depots)
        and covered(region, times, old_depots) <= covered(region, times, depots)
        and connected(region, times, old_depots) <= connected(region, times, depots)
        and rank(region, times, depots).exposed <= rank(region, times, old_depots).exposed
    )


def best_plan(region, times, old_depots):
    """Lists every plan that keeps the rules, and takes the first by the charity's order."""
    sites = range(len(region.sites))

    def order(depots):
        are_closed = [site not in depots for site in sites]
        is_new = set(depots) != set(old_depots)
        return priorities(region, times, depots), is_new, len(depots), are_closed

    plans = (list(plan) for size in range(len(sites) + 1) for plan in combinations(sites, size))
    return min((plan for plan in plans if keeps_rules(region, times, plan, old_depots)), key=order)
