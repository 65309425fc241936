"""Draws regions for the tests, and varies them."""
import math
from itertools import product

from model import Region


def draw_region(rng):
    """A small region that may have junctions, islands, loops, repeated roads, roads of no minutes,
    free sites, empty villages, sites in villages, and places that are on no road.
    """
    places = [f"{rng.choice(['Anse', 'anse', 'Île', 'Bel, Air'])} {at}" for at in range(14)]
    villages = rng.sample(places, rng.randint(1, 8))
    sites = rng.sample(places, rng.randint(1, 8))

    # Amounts are a few multiples of one step, so ties and exact fits are common. Some are a
    # hundredth more, so near misses are too.
    def amount(step, most):
        return step * rng.randint(0, most) + (rng.random() < 0.1)

    time_step, cost_step = rng.choices([1, 10, 100, 335, 123_457], k=2)
    ends = [rng.choices(places, k=2) for _ in range(rng.randint(0, 28))]
    ends += [rng.sample(pair, 2) for pair in ends if rng.random() < 0.2]
    rng.shuffle(ends)

    costs = [amount(cost_step, 4) for _ in sites]
    committed = [site for site in range(len(sites)) if rng.random() < 0.15]
    most_people = rng.choice([3, 3000])
    return Region(
        villages=villages,
        people=[rng.randint(0, most_people) for _ in villages],
        sites=sites,
        costs=costs,
        committed=committed,
        roads=[(start, end, amount(time_step, 5)) for start, end in ends],
        budget=sum(costs[site] for site in committed) + amount(cost_step, 8),
        limit=amount(time_step, 7),
    )


def draw_district(rng, sites, draw_cost):
    """60 villages in a square 100 minutes wide, each with roads to its four nearest. Some of them
    have a site, and there's money for about six.
    """
    spots = {f"v{at}": (rng.uniform(0, 100), rng.uniform(0, 100)) for at in range(60)}
    roads = []
    for name, spot in spots.items():
        distances = sorted((math.dist(spot, there), other) for other, there in spots.items())
        roads += [(name, other, round(100 * distance)) for distance, other in distances[1:5]]

    return Region(
        villages=list(spots),
        people=[rng.randint(50, 2000) for _ in spots],
        sites=rng.sample(list(spots), sites),
        costs=[100 * draw_cost(rng) for _ in range(sites)],
        committed=[],
        roads=roads,
        budget=100 * 24,
        limit=100 * 40,
    )


def draw_dense(rng, uncommitted, affordable, committed=0, roadless=0):
    """200 villages, each with a road to every site, except that the first `roadless` have none.
    There's money for the committed sites, and for `affordable` more.
    """
    villages = [f"v{at}" for at in range(200)]
    sites = [f"s{at}" for at in range(uncommitted + committed)]
    return Region(
        villages=villages,
        people=[rng.randint(1, 2000) for _ in villages],
        sites=sites,
        costs=[100] * len(sites),
        committed=list(range(committed)),
        roads=[(*ends, rng.randint(2000, 5900)) for ends in product(villages[roadless:], sites)],
        budget=100 * (committed + affordable),
        limit=100 * 30,
    )


def with_capacities(rng, region):
    """Sites may hold nothing, have no limit, hold just enough for a village, or any other amount."""

    def capacity():
        amounts = [rng.randint(0, sum(region.people) // share) for share in (1, 2, 3)]
        return rng.choice([0, None, rng.choice(region.people), *amounts])

    return region._replace(capacities=[capacity() for _ in region.sites])


def with_island(region, people, capacities=(), time=0):
    """Adds a village whose only roads lead to new sites, and the money to open one of those."""
    name = f"Isle {len(region.villages)}"
    piers = [f"{name} Pier {at}" for at in range(len(capacities))]
    return region._replace(
        villages=region.villages + [name],
        people=region.people + [people],
        sites=region.sites + piers,
        costs=region.costs + [100] * len(piers),
        capacities=region.capacities + list(capacities),
        roads=region.roads + [(name, pier, time) for pier in piers],
        budget=region.budget + (100 if piers else 0),
    )


def with_remote_village(region, people):
    """Adds a village whose only road is longer than the limit."""
    return region._replace(
        villages=region.villages + ["Peak"],
        people=region.people + [people],
        roads=region.roads + [("Peak", region.villages[0], region.limit + 1)],
    )


def with_pallet(rng, region):
    """A pallet may hold one kit, a few, just a village's worth, or more than any depot needs."""
    sizes = [1, 2, 3, 48, 500, rng.choice(region.people), sum(region.people) + 1]
    return region._replace(pallet=rng.choice([size for size in sizes if size >= 1]))
