#!/usr/bin/env python3
"""Tests that 200 villages and 20 uncommitted sites take under 10 seconds, whatever the budget.

Every village has a road to every site, and the larger budget pays for all 1,048,576 plans. It's the
processor's time that's measured, since other tests run beside this one. Without --thorough, the
scripts get a development build, which is about three times as slow.
"""
import os
import random
import sys

sys.dont_write_bytecode = True

import model
from report_check import check_report, run_program


def seconds_used():
    return os.times().children_user + os.times().children_system


rng = random.Random(1)
villages, sites = [f"v{at}" for at in range(200)], [f"s{at}" for at in range(20)]
for budget in (10, 20):
    region = model.Region(
        villages=villages,
        people=[rng.randint(1, 2000) for _ in villages],
        sites=sites,
        costs=[100] * len(sites),
        committed=[],
        roads=[(village, site, rng.randint(2000, 5900)) for village in villages for site in sites],
        budget=100 * budget,
        limit=100 * 30,
    )
    start = seconds_used()
    report, warnings = run_program(region)
    seconds = seconds_used() - start
    assert seconds < 10, f"a budget of {budget} took {seconds:.1f} seconds"
    assert "depots:" not in warnings, warnings  # A development build adds a note on slow tasks.
    check_report(region, model.travel_times(region), report)
