"""Runs the built program on a model.Region."""
import csv
import os
import resource
import subprocess
from collections import namedtuple

TimedRun = namedtuple("TimedRun", "report warnings seconds")


def run_program(region):
    """Returns what the program prints, and its warnings. It has to succeed."""
    outcome = subprocess.run(command_for(region), capture_output=True, encoding="utf-8")
    assert outcome.returncode == 0, outcome.stderr
    return outcome.stdout, outcome.stderr


def run_timed(region, most_seconds):
    """Returns a TimedRun, with the processor's time. A run that takes too long is stopped."""

    def seconds_used():
        return os.times().children_user + os.times().children_system

    def set_limit():
        # Python's process gets the same limit, and may need longer than the program does.
        resource.setrlimit(resource.RLIMIT_CPU, (round(most_seconds) + 30,) * 2)

    command, start = command_for(region), seconds_used()
    outcome = subprocess.run(command, capture_output=True, encoding="utf-8", preexec_fn=set_limit)
    seconds = seconds_used() - start
    assert seconds < most_seconds, f"it ran for {seconds:.1f} seconds, of {most_seconds:.1f} allowed"
    assert outcome.returncode == 0, outcome.stderr
    return TimedRun(outcome.stdout, outcome.stderr, seconds)


def command_for(region):
    """Writes the region's three files, and returns the command line that plans it."""
    sites = [
        (name, decimal(cost), "yes" if site in region.committed else "no")
        for site, (name, cost) in enumerate(zip(region.sites, region.costs))
    ]
    roads = [(start, end, decimal(time)) for start, end, time in region.roads]
    command = [os.environ["PROGRAM"]]
    command += ["--budget", decimal(region.budget), "--limit", decimal(region.limit)]
    command += write_csv("villages", ["name", "population"], zip(region.villages, region.people))
    if region.capacities is None:
        command += write_csv("sites", ["name", "cost", "committed"], sites)
    else:
        sites = [(*site, capacity) for site, capacity in zip(sites, region.capacities, strict=True)]
        command += write_csv("sites", ["name", "cost", "committed", "capacity"], sites)
        command += ["--stock"]
    if region.pallet is not None:
        command += ["--pallet", str(region.pallet)]
    command += write_csv("roads", ["from", "to", "minutes"], roads)
    return command


def write_csv(name, header, rows):
    with open(f"{name}.csv", "w", encoding="utf-8", newline="") as file:
        csv.writer(file).writerows([header, *rows])
    return [f"--{name}", f"{name}.csv"]


def decimal(hundredths):
    return f"{hundredths // 100}.{hundredths % 100:02}"
