#!/usr/bin/env python3
"""Plans a large region with the built program, and checks the printed report against the rules.

The villages are on a grid whose roads take the same time all along a row or a column of gaps, so
the true travel times are known without searching for routes. An argument sets the grid's width.
"""
import itertools
import random
import sys

sys.dont_write_bytecode = True

import model
from program import run_program
from report_check import check_report

WIDTH = int(sys.argv[1]) if len(sys.argv) > 1 else 50

rng = random.Random(1)
xs, ys = (list(itertools.accumulate(rng.randint(5, 25) for _ in range(WIDTH))) for _ in "xy")
places = {f"{x}/{y}": (x, y) for x in xs for y in ys}
people = [rng.randint(0, 2000) for _ in places]
costs = {name: rng.randint(2, 6) for name in rng.sample(list(places), len(places) // 10)}


def time_between(a, b):
    return 100 * (abs(places[a][0] - places[b][0]) + abs(places[a][1] - places[b][1]))


ends = [(f"{a}/{y}", f"{b}/{y}") for a, b in zip(xs, xs[1:]) for y in ys]
ends += [(f"{x}/{a}", f"{x}/{b}") for a, b in zip(ys, ys[1:]) for x in xs]
region = model.Region(
    villages=list(places),
    people=people,
    sites=list(costs),
    costs=[100 * cost for cost in costs.values()],
    committed=[0, 1],
    roads=[(a, b, time_between(a, b)) for a, b in ends],
    budget=100 * (WIDTH * WIDTH // 40),
    limit=100 * 200,
)
times = [[time_between(site, village) for village in places] for site in costs]


def at_worst(region, depots):
    reached = model.priorities(region, times, depots)
    return reached.nothing.worst, reached.not_within.worst


report, _ = run_program(region)
old, new = check_report(region, times, report)
assert model.rank(region, times, new).exposed < model.rank(region, times, old).exposed

# The depots that the budget pays for hold about one and a half kits for each person.
share = sum(people) * 400 // region.budget
region = region._replace(capacities=[rng.randint(share, 2 * share) for _ in costs])
old, new = check_report(region, times, run_program(region)[0])
assert at_worst(region, new) < at_worst(region, old)

region = region._replace(pallet=500)
assert check_report(region, times, run_program(region)[0]) == (old, new)
