#!/usr/bin/env python3
"""Plans a large region with the built program, and checks the printed report against the rules.

The villages are on a grid whose roads take the same time all along a row or a column of gaps, so
the true travel times are known without searching for routes. An argument sets the grid's width.
"""
import itertools
import os
import random
import re
import subprocess
import sys

WIDTH = int(sys.argv[1]) if len(sys.argv) > 1 else 50
BUDGET = WIDTH * WIDTH // 40
LIMIT = 200

rng = random.Random(1)
xs, ys = (list(itertools.accumulate(rng.randint(5, 25) for _ in range(WIDTH))) for _ in "xy")
places = {f"{x}/{y}": (x, y) for x in xs for y in ys}
people = {name: rng.randint(0, 2000) for name in places}
costs = {name: rng.randint(2, 6) for name in rng.sample(list(places), len(places) // 10)}
committed = list(costs)[:2]


def minutes(a, b):
    return abs(places[a][0] - places[b][0]) + abs(places[a][1] - places[b][1])


def write_csv(name, header, rows):
    with open(f"{name}.csv", "w") as file:
        file.writelines(",".join(map(str, row)) + "\n" for row in [header, *rows])
    return [f"--{name}", f"{name}.csv"]


def run_program():
    roads = [(f"{a}/{y}", f"{b}/{y}", b - a) for a, b in zip(xs, xs[1:]) for y in ys]
    roads += [(f"{x}/{a}", f"{x}/{b}", b - a) for a, b in zip(ys, ys[1:]) for x in xs]
    sites = [(name, cost, "yes" if name in committed else "no") for name, cost in costs.items()]
    command = [os.environ["PROGRAM"], "--budget", str(BUDGET), "--limit", str(LIMIT)]
    command += write_csv("villages", ["name", "population"], people.items())
    command += write_csv("sites", ["name", "cost", "committed"], sites)
    command += write_csv("roads", ["from", "to", "minutes"], roads)
    return subprocess.run(command, stdout=subprocess.PIPE, text=True, check=True).stdout


def cells(section):
    return [re.split(r"  +", line.strip()) for line in section.splitlines()]


def number(cell):
    return float(cell.replace(",", ""))


def check_plan(figures, depots, assignments):
    """Returns the villages that have one depot within the limit, and how many people have two."""
    assert sum(costs[depot] for depot in depots) == figures["Cost"] <= BUDGET
    assert set(committed) <= set(depots)
    assert [row[0] for row in assignments] == list(places)

    covered, safe, primary_total, backup_total = set(), 0, 0, 0
    for village, _, primary, primary_time, backup, backup_time, _ in assignments:
        first, second = sorted(minutes(village, depot) for depot in depots)[:2]
        assert primary != backup and primary in depots and backup in depots
        assert number(primary_time) == minutes(village, primary) == first
        assert number(backup_time) == minutes(village, backup) == second
        primary_total += people[village] * first
        backup_total += people[village] * second
        if first <= LIMIT:
            covered.add(village)
        if second <= LIMIT:
            safe += people[village]

    assert figures["People within the limit"] == sum(people[village] for village in covered)
    assert figures["whichever depot is lost"] == safe
    assert figures["Person-minutes to the primary"] == primary_total
    assert figures["Person-minutes to the backup"] == backup_total
    return covered, safe


_, summary, site_table, *assignment_tables = map(cells, run_program().split("\n\n"))
(old_covered, old_safe), (new_covered, new_safe) = [
    check_plan(
        {row[0]: number(row[1 + plan]) for row in summary[1:]},
        [row[0] for row in site_table[2:] if row[2 + plan] != "-"],
        table[2:],
    )
    for plan, table in enumerate(assignment_tables)
]
assert old_covered <= new_covered
assert new_safe > old_safe
