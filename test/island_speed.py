#!/usr/bin/env python3
"""Tests that people whom no plan can help don't slow --stock down.

It's the processor's time that's measured, since other tests run beside this one.
"""
import random
import sys
import time

sys.dont_write_bytecode = True

import model
from program import run_timed
from regions import with_island, with_remote_village


def draw_grid(width, budget):
    """A tenth of the villages have a site, with no limit on its capacity."""
    rng, steps = random.Random(1), range(width)
    villages = [f"v{x}_{y}" for x in steps for y in steps]
    people = [rng.randint(50, 2000) for _ in villages]
    roads = [
        (f"v{x}_{y}", f"v{to_x}_{to_y}", 100 * rng.randint(5, 25))
        for x in steps
        for y in steps
        for to_x, to_y in [(x + 1, y), (x, y + 1)]
        if max(to_x, to_y) < width
    ]
    sites = rng.sample(villages, len(villages) // 10)
    return model.Region(
        villages=villages,
        people=people,
        sites=sites,
        costs=[100] * len(sites),
        committed=[],
        roads=roads,
        budget=100 * budget,
        limit=100 * 400,
        capacities=[None] * len(sites),
    )


def compare(plain, others):
    """Each of the others may add as much time again as the whole plain run takes."""
    start = time.monotonic()
    usual = run_timed(plain, most_seconds=10).seconds
    whole_run = time.monotonic() - start  # Only this includes the old module's share.
    print(f"{len(plain.villages):,} villages: {usual:.1f} seconds")
    for title, region in others.items():
        print(f"  with {title}: ", end="", flush=True)
        seconds = run_timed(region, most_seconds=usual + whole_run).seconds
        print(f"{seconds:.1f} seconds")


grid = draw_grid(50, budget=40)
compare(
    grid,
    {
        "an island": with_island(grid, 50),
        "an island that has a site": with_island(grid, 50, [None]),
    },
)

# The other ways in which people can be beyond help, on a smaller grid to save Python's time.
grid = draw_grid(36, budget=25)
archipelago = grid
for at in range(12):
    archipelago = with_island(archipelago, 50 + at, [[], [None], [10], [10, 20]][at % 4])

with_pier = with_island(grid, 50, [None])
compare(
    grid,
    {
        "an island whose site is too small": with_island(grid, 50, [10]),
        "an island whose site is too dear": with_pier._replace(costs=grid.costs + [10**6]),
        "an island whose site is too far": with_island(grid, 50, [None], time=grid.limit + 1),
        "twelve islands": archipelago,
        "a village that's beyond the limit of every site": with_remote_village(grid, 50),
    },
)
