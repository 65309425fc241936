#!/usr/bin/env python3
"""Tests that --stock takes under 10 seconds for 200 villages, with 20 or 40 uncommitted sites and
money for six of them.

Every site is within the limit of some villages, or of all of them, so that the rules allow nearly
every plan. Each region is timed with no island, with one that has no site, and with a large one that
has a site, whose loss is the worst of any plan. It's the processor's time that's measured, since
other tests run beside this one. An argument sets how many sites there's money for, and then each run
may take ten minutes.
"""
import contextlib
import multiprocessing
import os
import random
import sys
import tempfile
from itertools import product

sys.dont_write_bytecode = True

import model
from program import run_timed
from regions import draw_dense, with_island
from report_check import check_report

AFFORDABLE = int(sys.argv[1]) if len(sys.argv) > 1 else 6


def variants(region):
    """The drawn region's first village is on no road."""
    mainland = region._replace(villages=region.villages[1:], people=region.people[1:])
    with_pier = with_island(mainland, sum(region.people), [None])
    return [mainland, region, with_pier._replace(committed=region.committed + [len(region.sites)])]


def time_run(region, times):
    with tempfile.TemporaryDirectory(dir=".") as folder, contextlib.chdir(folder):
        report, _, seconds = run_timed(region, most_seconds=10 if AFFORDABLE <= 6 else 600)
    check_report(region, times, report)
    return seconds


os.environ["PROGRAM"] = os.path.abspath(os.environ["PROGRAM"])
rng = random.Random(1)
for uncommitted, committed in product((20, 40), (0, 10)):
    plain = draw_dense(rng, uncommitted, AFFORDABLE, committed, roadless=1)
    plain = plain._replace(capacities=[None] * len(plain.sites))
    tables = [model.travel_times(region) for region in variants(plain)]
    share = sum(plain.people) // (committed + AFFORDABLE)
    runs = []

    # The depots hold too few kits, about enough, or plenty. If they're alike, many plans tie.
    for limit, most in product((30, 60), (share, 2 * share, 20 * share)):
        drawn = [rng.randint(most // 4, most) for _ in plain.sites]
        for capacities in (drawn, [drawn[0]] * len(drawn)):
            region = plain._replace(limit=100 * limit, capacities=capacities)
            runs += zip(variants(region), tables)

    with multiprocessing.get_context("fork").Pool(3) as pool:
        slowest = max(pool.starmap(time_run, runs))
    print(f"{uncommitted} uncommitted sites and {committed} committed: {slowest:.1f} seconds")
