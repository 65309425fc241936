#!/usr/bin/env python3
"""Runs the built program on drawn regions with and without --pallet, and compares the reports.

Every cell is also checked against the model. An argument sets how many regions are drawn.
"""
import random
import re
import sys

sys.dont_write_bytecode = True

import model
from program import run_program
from regions import draw_region, with_capacities, with_pallet
from report_check import check_report
from seeds import check_each_seed

COUNT = int(sys.argv[1]) if len(sys.argv) > 1 else 300


def take_apart(report):
    """Returns the new plan's stocks, and all that rounding mustn't change."""
    start, stock_table, losses = report.rsplit("\n\n", 2)
    header, *rows = (re.split(r"  +", line) for line in stock_table.splitlines()[1:])
    depots = [dict(zip(header, row, strict=True)) for row in rows]
    stocks = [int(depot.pop("Stock").replace(",", "")) for depot in depots]
    for depot in depots:
        depot.pop("Pallets", None)

    # A longer total may widen the columns of its table.
    start = re.sub(r"  +", "  ", start.rsplit("\nKits to stock", 1)[0])
    return stocks, (start, depots, losses)


def check(region):
    """Returns how many stocks rose to whole pallets, and how many stopped at a capacity."""
    report, warnings = run_program(region)
    plain_report, plain_warnings = run_program(region._replace(pallet=None))
    _, new = check_report(region, model.travel_times(region), report)

    (stocks, rest), (needs, plain_rest) = take_apart(report), take_apart(plain_report)
    assert (rest, warnings) == (plain_rest, plain_warnings)

    raised = stopped = 0
    for depot, needed, stock in zip(new, needs, stocks, strict=True):
        assert needed <= stock < needed + region.pallet
        assert region.capacities[depot] is None or stock <= region.capacities[depot]
        if stock % region.pallet != 0:
            stopped += 1
        elif stock > needed:
            raised += 1
    return raised, stopped


def draw_with_pallet(rng):
    return with_pallet(rng, with_capacities(rng, draw_region(rng)))


counts = check_each_seed(COUNT, draw_with_pallet, lambda _, region: check(region))
assert min(map(sum, zip(*counts))) >= COUNT // 4, "too few stocks were raised, or stopped short"

# The largest figures that are accepted still come out exact.
MOST = 2**63 - 1
region = model.Region(
    villages=["Anse 1"],
    people=[MOST],
    sites=["Port 2", "Mill 3"],
    costs=[0, 0],
    committed=[0, 1],
    roads=[("Anse 1", "Port 2", 1), ("Port 2", "Mill 3", 0)],
    budget=0,
    limit=1,
)
for capacity in (None, MOST):
    for pallet in (1, 2, MOST - 1, MOST):
        check(region._replace(capacities=[capacity, None], pallet=pallet))
