#!/usr/bin/env python3
"""Measures how much supply a 21st uncommitted site can cost, though it's too dear to open.

With 20 sites the plan is the best of all, so any difference is the search's. It prints the figures
that README.md gives, and fails if they get worse. Run it as search_quality.py says.
"""
import random
import sys

sys.dont_write_bytecode = True

import model
from program import run_program
from quality import Summary, check_no_worse, sum_up
from regions import draw_district
from report_check import check_report

DISTRICTS = 40


def draw_with_capacities(seed, draw_cost, percent):
    """Six average sites hold kits for that percentage of the people."""
    rng = random.Random(seed)
    region = draw_district(rng, 20, draw_cost)
    average = sum(region.people) * percent // 600
    return region._replace(capacities=[rng.randint(0, 2 * average) for _ in region.sites])


def with_dear_site(region):
    return region._replace(
        sites=region.sites + [next(name for name in region.villages if name not in region.sites)],
        costs=region.costs + [region.budget + 1],
        capacities=region.capacities + [None],
    )


def priorities_reached(region):
    times = model.travel_times(region)
    _, new = check_report(region, times, run_program(region)[0])
    return model.priorities(region, times, new)


def miss(region):
    """How many more of the people get nothing at worst with the 21st site, in percent."""
    best, found = priorities_reached(region), priorities_reached(with_dear_site(region))
    assert best <= found
    return 100 * (found.nothing.worst - best.nothing.worst) / sum(region.people)


COSTS = {"Equal costs": lambda rng: 4, "Unequal costs": lambda rng: rng.randint(2, 6)}

for title, percent, most in [
    ("Equal costs", 60, Summary(missed=18, average=2.1, worst=11.5)),
    ("Equal costs", 100, Summary(missed=8, average=2.9, worst=31.0)),
    ("Equal costs", 120, Summary(missed=6, average=1.4, worst=20.5)),
    ("Unequal costs", 60, Summary(missed=21, average=3.9, worst=39.1)),
    ("Unequal costs", 100, Summary(missed=7, average=2.1, worst=54.0)),
    ("Unequal costs", 120, Summary(missed=4, average=1.2, worst=35.3)),
]:
    misses = [miss(draw_with_capacities(seed, COSTS[title], percent)) for seed in range(DISTRICTS)]
    check_no_worse(sum_up(f"{title}, kits for {percent}%", misses), most)
