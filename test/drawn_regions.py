#!/usr/bin/env python3
"""Runs the built program on small, awkward regions, and checks its output against the model.

An argument sets how many regions are drawn.
"""
import random
import sys

sys.dont_write_bytecode = True

import model
from program import run_program
from regions import draw_region, with_capacities
from report_check import check_report
from seeds import check_each_seed

COUNT = int(sys.argv[1]) if len(sys.argv) > 1 else 300


def uncommitted(region):
    return len(region.sites) - len(region.committed)


def with_21_uncommitted(region, cost):
    """Adds sites that are on no road, until there are too many to try every plan."""
    added = [f"Barn {at}" for at in range(21 - uncommitted(region))]
    return region._replace(sites=region.sites + added, costs=region.costs + [cost] * len(added))


def warnings_for(region):
    on_roads = dict.fromkeys(place for road in region.roads for place in road[:2])
    places = dict.fromkeys(region.villages + region.sites)
    links = {frozenset(road[:2]) for road in region.roads if road[0] != road[1]}
    warnings = [
        f'a road ends at "{name}", which isn\'t a village or a site'
        for name in on_roads
        if name not in places and sum(name in link for link in links) < 2
    ]
    warnings += [f'no road leads to "{name}"' for name in places if name not in on_roads]
    if uncommitted(region) > 20:
        warnings += ["more than 20 sites are uncommitted, so the plan may not be the best"]
    return [f"depots: warning: {warning}" for warning in warnings]


def one_move_away(region, depots):
    closings = [[depot for depot in depots if depot != closed] for closed in depots]
    for rest in [depots] + closings:
        yield rest
        yield from (rest + [site] for site in range(len(region.sites)) if site not in depots)


def check(region):
    """Returns whether the new plan differs from the old."""
    report, warnings = run_program(region)
    assert warnings.splitlines() == warnings_for(region), warnings

    times = model.travel_times(region)
    old, new = check_report(region, times, report)
    assert old == sorted(model.old_plan(region, times))
    if uncommitted(region) <= 20:
        assert new == model.best_plan(region, times, old)
    reached = model.priorities(region, times, new)
    for other in one_move_away(region, new):
        if model.keeps_rules(region, times, other, old):
            assert reached <= model.priorities(region, times, other), other
    return old != new


def draw_variants(rng):
    """One region, with few sites and with many, and each of those with capacities too."""
    region = draw_region(rng)
    plain = [region, with_21_uncommitted(region, cost=region.budget + 1)]
    return plain + [with_capacities(rng, each) for each in plain]


# For each region, whether each of its variants changed the old plan.
changes = check_each_seed(COUNT, draw_variants, lambda _, variants: list(map(check, variants)))
assert min(map(sum, zip(*changes))) >= COUNT // 4, "too few regions gave the search anything to do"

# The largest totals that are accepted still come out exact.
MOST = 2**63 - 1
for people, time in [(1, MOST), (MOST, 1), (7, MOST // 7)]:
    region = model.Region(
        villages=["Anse 1"],
        people=[people],
        sites=["Port 2", "Mill 3"],
        costs=[MOST, 0],
        committed=[],
        roads=[("Anse 1", "Port 2", time), ("Port 2", "Mill 3", 0)],
        budget=MOST,
        limit=MOST,
    )
    for plain in (region, with_21_uncommitted(region, cost=0)):
        check(plain)
        for capacity in (None, MOST):
            check(plain._replace(capacities=[capacity] * len(plain.sites)))
