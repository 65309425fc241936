#!/usr/bin/env python3
"""Tests that --stock takes under 10 seconds for 200 villages, with 20 or 40 uncommitted sites and
money for six of them.

Every site is within the limit of some villages, or of all of them, so that the rules allow nearly
every plan. One village is on no road, so there's always someone left to supply. It's the processor's
time that's measured, since other tests run beside this one. An argument sets how many sites there's
money for, and then the times are only printed.
"""
import os
import random
import sys
from itertools import product

sys.dont_write_bytecode = True

import model
from report_check import check_report, run_program

AFFORDABLE = int(sys.argv[1]) if len(sys.argv) > 1 else 6


def seconds_used():
    return os.times().children_user + os.times().children_system


def draw_region(rng, uncommitted, committed):
    villages = [f"v{at}" for at in range(200)]
    sites = [f"s{at}" for at in range(uncommitted + committed)]
    return model.Region(
        villages=villages,
        people=[rng.randint(1, 2000) for _ in villages],
        sites=sites,
        costs=[100] * len(sites),
        committed=list(range(committed)),
        roads=[(*ends, rng.randint(2000, 5900)) for ends in product(villages[1:], sites)],
        budget=100 * (committed + AFFORDABLE),
        limit=None,
    )


rng = random.Random(1)
for uncommitted, committed in product((20, 40), (0, 10)):
    plain = draw_region(rng, uncommitted, committed)
    times = model.travel_times(plain)
    share = sum(plain.people) // (committed + AFFORDABLE)
    slowest = 0

    # The depots hold too few kits, about enough, or plenty.
    for limit, most in product((30, 60), (share, 2 * share, 20 * share)):
        capacities = [rng.randint(most // 4, most) for _ in plain.sites]
        region = plain._replace(limit=100 * limit, capacities=capacities)
        start = seconds_used()
        report, _ = run_program(region)
        slowest = max(slowest, seconds_used() - start)
        check_report(region, times, report)

    print(f"{uncommitted} uncommitted sites and {committed} committed: {slowest:.1f} seconds")
    assert slowest < 10 or AFFORDABLE > 6
