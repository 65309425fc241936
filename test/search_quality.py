#!/usr/bin/env python3
"""Measures how far the search falls short, by trying every plan on drawn districts.

It prints the figures that README.md gives, and fails if they get worse. To see them, build the
program, and run this in an empty folder with the program's path in PROGRAM.
"""
import random
import sys

sys.dont_write_bytecode = True

import model
from program import run_program
from regions import draw_district
from report_check import check_report

DISTRICTS = 80


def most_people_with_a_backup(region, times, old):
    """Tries every plan that keeps the rules. Villages are bits."""

    def covered(depots):
        return sum(1 << village for village in model.covered(region, times, depots))

    def connected(depots):
        return sum(1 << village for village in model.connected(region, times, depots))

    reach, required = [covered([site]) for site in range(len(region.sites))], covered(old)
    roads, had_road = [connected([site]) for site in range(len(region.sites))], connected(old)
    backed_up = set()

    def extend(first_site, money, once, twice, has_road):
        if once & required == required and has_road & had_road == had_road:
            backed_up.add(twice)
        for site in range(first_site, len(reach)):
            if region.costs[site] <= money:
                left = money - region.costs[site]
                again = once & reach[site]
                extend(site + 1, left, once | reach[site], twice | again, has_road | roads[site])

    extend(0, region.budget, 0, 0, 0)
    return max(
        sum(people for village, people in enumerate(region.people) if villages >> village & 1)
        for villages in backed_up
    )


def misses(region):
    """How many more of the people the best plan backs up than the old and the new, in percent."""
    times = model.travel_times(region)
    old, new = check_report(region, times, run_program(region)[0])
    best, people = most_people_with_a_backup(region, times, old), sum(region.people)
    reached = [people - model.rank(region, times, depots).exposed for depots in (old, new)]
    assert max(reached) <= best
    return [100 * (best - count) / people for count in reached]


def measure(title, sites, draw_cost):
    """Returns how often the new plan is the best, and its average and worst miss."""
    districts = [draw_district(random.Random(seed), sites, draw_cost) for seed in range(DISTRICTS)]
    for plan, found in zip(["old", "new"], zip(*map(misses, districts))):
        best = found.count(0)
        average, worst = round(sum(found) / DISTRICTS, 1), round(max(found), 1)
        print(
            f"{title}, {sites} sites, {plan} plan: the best in {best} of {DISTRICTS},"
            f" average miss {average}%, worst {worst}% (seed {found.index(max(found))})"
        )
    return best, average, worst


# With 21 sites, the program no longer tries every plan.
for title, draw_cost, (least_best, most_average, most_worst) in [
    ("Equal costs", lambda rng: 4, (61, 0.7, 7.2)),
    ("Unequal costs", lambda rng: rng.randint(2, 6), (42, 1.6, 17.2)),
]:
    assert measure(title, 20, draw_cost) == (DISTRICTS, 0, 0)

    best, average, worst = measure(title, 21, draw_cost)
    assert best >= least_best and average <= most_average and worst <= most_worst
