#!/usr/bin/env python3
"""Kills Python's process while it's planning, as the system does when memory runs out."""
import os
import signal
import subprocess
import sys
import time

sys.dont_write_bytecode = True

import model
from program import command_for

# Python would take minutes over this: a line of 2,000 villages, with a free site in each.
names = [f"v{at}" for at in range(2000)]
region = model.Region(
    villages=names,
    people=[1] * len(names),
    sites=names,
    costs=[0] * len(names),
    committed=[],
    roads=[(start, end, 100) for start, end in zip(names, names[1:])],
    budget=0,
    limit=0,
)


def busy_helper(program):
    """Returns a process below the program that has computed for a second, if there is one yet."""
    listing = subprocess.check_output(["ps", "-A", "-o", "pid=,ppid=,time="], text=True)
    rows = [line.split() for line in listing.splitlines()]
    family = [str(program.pid)]
    for member in family:
        for pid, parent, cpu_time in rows:
            if parent == member:
                if cpu_time.split(".")[0].strip("0:"):
                    return int(pid)
                family.append(pid)
    return None


program = subprocess.Popen(
    command_for(region), stdout=subprocess.PIPE, stderr=subprocess.PIPE, text=True
)
try:
    while (python := busy_helper(program)) is None:
        assert program.poll() is None, "the program ended before Python could be killed"
        time.sleep(0.1)
    os.kill(python, signal.SIGKILL)
    report, errors = program.communicate(timeout=60)
finally:
    program.kill()

assert (program.returncode, report) == (1, ""), f"exit code {program.returncode}: {errors}"
assert errors.endswith("depots: the old Python module failed: it ended without an answer\n"), errors
