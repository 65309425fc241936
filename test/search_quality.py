#!/usr/bin/env python3
"""Measures how far the search falls short, by trying every plan on drawn districts.

It prints the figures that README.md gives, and fails if they get worse. To see them, build the
program, and run this in an empty folder with the program's path in PROGRAM.
"""
import random
import sys

sys.dont_write_bytecode = True

import model
from program import run_program
from quality import Summary, check_no_worse, sum_up
from regions import draw_district
from report_check import check_report

DISTRICTS = 80


def most_people_with_a_backup(region, times, old):
    """Tries every plan that keeps the rules. Villages are bits."""

    def covered(depots):
        return sum(1 << village for village in model.covered(region, times, depots))

    def connected(depots):
        return sum(1 << village for village in model.connected(region, times, depots))

    reach, required = [covered([site]) for site in range(len(region.sites))], covered(old)
    roads, had_road = [connected([site]) for site in range(len(region.sites))], connected(old)
    backed_up = set()

    def extend(first_site, money, once, twice, has_road):
        if once & required == required and has_road & had_road == had_road:
            backed_up.add(twice)
        for site in range(first_site, len(reach)):
            if region.costs[site] <= money:
                left = money - region.costs[site]
                again = once & reach[site]
                extend(site + 1, left, once | reach[site], twice | again, has_road | roads[site])

    extend(0, region.budget, 0, 0, 0)
    return max(
        sum(people for village, people in enumerate(region.people) if villages >> village & 1)
        for villages in backed_up
    )


def misses(region):
    """How many more of the people the best plan backs up than the old and the new, in percent."""
    times = model.travel_times(region)
    old, new = check_report(region, times, run_program(region)[0])
    best, people = most_people_with_a_backup(region, times, old), sum(region.people)
    reached = [people - model.rank(region, times, depots).exposed for depots in (old, new)]
    assert max(reached) <= best
    return [100 * (best - count) / people for count in reached]


def measure(title, sites, draw_cost):
    """Prints the summary of each plan's misses, and returns the new plan's."""
    districts = [draw_district(random.Random(seed), sites, draw_cost) for seed in range(DISTRICTS)]
    old, new = zip(*map(misses, districts))
    sum_up(f"{title}, {sites} sites, old plan", old)
    return sum_up(f"{title}, {sites} sites, new plan", new)


# With 21 sites, the program no longer tries every plan.
for title, draw_cost, most in [
    ("Equal costs", lambda rng: 4, Summary(missed=19, average=0.7, worst=7.2)),
    ("Unequal costs", lambda rng: rng.randint(2, 6), Summary(missed=38, average=1.6, worst=17.2)),
]:
    assert measure(title, 20, draw_cost) == Summary(missed=0, average=0, worst=0)
    check_no_worse(measure(title, 21, draw_cost), most)
