#!/usr/bin/env python3
"""Tests that 200 villages and 20 uncommitted sites take under 10 seconds, whatever the budget.

Every village has a road to every site, and the larger budget pays for all 1,048,576 plans. It's the
processor's time that's measured, since other tests run beside this one. Without --thorough, the
scripts get a development build, which is about three times as slow.
"""
import random
import sys

sys.dont_write_bytecode = True

import model
from program import run_timed
from regions import draw_dense
from report_check import check_report

rng = random.Random(1)
for affordable in (10, 20):
    region = draw_dense(rng, uncommitted=20, affordable=affordable)
    report, warnings, _ = run_timed(region, most_seconds=10)
    assert "depots:" not in warnings, warnings  # A development build adds a note on slow tasks.
    check_report(region, model.travel_times(region), report)
