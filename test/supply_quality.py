#!/usr/bin/env python3
"""Measures how much supply a 21st uncommitted site can cost, though it's too dear to open.

With 20 sites the plan is the best of all, so any difference is the search's. It prints the figures
that README.md gives, and fails if they get worse. Run it as search_quality.py says.
"""
import random
import sys

sys.dont_write_bytecode = True

import model
from program import run_program
from regions import draw_district
from report_check import check_report

DISTRICTS = 40


def draw_with_capacities(seed, draw_cost, percent):
    """Six average sites hold kits for that percentage of the people."""
    rng = random.Random(seed)
    region = draw_district(rng, 20, draw_cost)
    average = sum(region.people) * percent // 600
    return region._replace(capacities=[rng.randint(0, 2 * average) for _ in region.sites])


def with_dear_site(region):
    return region._replace(
        sites=region.sites + [next(name for name in region.villages if name not in region.sites)],
        costs=region.costs + [region.budget + 1],
        capacities=region.capacities + [None],
    )


def priorities_reached(region):
    times = model.travel_times(region)
    _, new = check_report(region, times, run_program(region)[0])
    return model.priorities(region, times, new)


def miss(region):
    """How many more of the people get nothing at worst with the 21st site, in percent."""
    best, found = priorities_reached(region), priorities_reached(with_dear_site(region))
    assert best <= found
    return 100 * (found[0] - best[0]) / sum(region.people)


COSTS = {"Equal costs": lambda rng: 4, "Unequal costs": lambda rng: rng.randint(2, 6)}

for title, percent, most in [
    ("Equal costs", 60, (18, 2.1, 11.5)),
    ("Equal costs", 100, (8, 2.9, 31.0)),
    ("Equal costs", 120, (6, 1.4, 20.5)),
    ("Unequal costs", 60, (21, 3.9, 39.1)),
    ("Unequal costs", 100, (7, 2.1, 54.0)),
    ("Unequal costs", 120, (4, 1.2, 35.3)),
]:
    misses = [miss(draw_with_capacities(seed, COSTS[title], percent)) for seed in range(DISTRICTS)]
    worse = DISTRICTS - misses.count(0)
    average, worst = round(sum(misses) / DISTRICTS, 1), round(max(misses), 1)
    print(
        f"{title}, kits for {percent}%: worse in {worse} of {DISTRICTS},"
        f" average miss {average}%, worst {worst}% (seed {misses.index(max(misses))})"
    )
    assert all(figure <= limit for figure, limit in zip((worse, average, worst), most))
