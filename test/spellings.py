#!/usr/bin/env python3
"""Tests that how a name is written can't quietly change the map, on drawn regions."""
import csv
import random
import subprocess
import sys
import unicodedata

sys.dont_write_bytecode = True

import model
from program import command_for, run_program
from regions import draw_region
from seeds import check_each_seed

SPACES = [chr(code) for code in range(0x10000) if unicodedata.category(chr(code)) == "Zs"]
SPACES += ["\t", "\n"]
INVISIBLE = [
    unicodedata.lookup(name)
    for name in [
        "SOFT HYPHEN",
        "ZERO WIDTH SPACE",
        "ZERO WIDTH NO-BREAK SPACE",
        "WORD JOINER",
        "LEFT-TO-RIGHT MARK",
        "RIGHT-TO-LEFT MARK",
        "ARABIC LETTER MARK",
        "LEFT-TO-RIGHT EMBEDDING",
        "POP DIRECTIONAL FORMATTING",
        "FIRST STRONG ISOLATE",
        "POP DIRECTIONAL ISOLATE",
    ]
]


def respelled(rng, name):
    def spaces(least):
        return "".join(rng.choices(SPACES, k=rng.randint(least, 2)))

    letters = [spaces(1) if letter == " " else letter for letter in name]
    text = unicodedata.normalize(rng.choice(["NFC", "NFD"]), "".join(letters))
    text = spaces(0) + text + spaces(0)
    at = rng.randint(0, len(text))
    return text[:at] + rng.choice(["", rng.choice(INVISIBLE)]) + text[at:]


def joined_row_warnings():
    """The warnings that are due for the lists that were last written, going by Python's reader."""
    for name in ("villages.csv", "sites.csv", "roads.csv"):
        with open(name, encoding="utf-8", newline="") as file:
            reader = csv.reader(file)
            ends = [reader.line_num for _ in reader]
        for before, last in zip([0] + ends, ends):
            if last > before + 1:
                lines = f"lines {before + 1} to {last}"
                yield f"depots: warning: {name}: quotation marks join {lines} into one row\n"


def check_respellings(rng, region):
    """Each mention of a name gets other spaces, invisible marks or ways of typing its accents.
    Nothing may change, except that a row with a line break in a name gets its warning.
    """
    pasted = region._replace(
        villages=[respelled(rng, name) for name in region.villages],
        sites=[respelled(rng, name) for name in region.sites],
        roads=[(respelled(rng, a), respelled(rng, b), time) for a, b, time in region.roads],
    )
    report, warnings = run_program(region)
    outcome = run_program(pasted)
    assert outcome == (report, "".join(joined_row_warnings()) + warnings), ascii(pasted)


def check_slip(rng, region):
    """One end of one road is mistyped. A warning has to name it."""
    roads = [list(road) for road in region.roads]
    road, end = rng.choice(roads), rng.randrange(2)
    name = road[end]
    road[end] = rng.choice([name[1:], name[1] + name[0] + name[2:], name + "."])
    _, warnings = run_program(region._replace(roads=roads))
    assert f'"{road[end]}"' in warnings, f"no warning of {road[end]!r}"


def check_capitals(rng, region):
    """A name gets other capitals on some of its roads. That's refused if both spellings remain."""
    roads = [list(road) for road in region.roads]
    name = rng.choice(roads)[rng.randrange(2)]
    slip = rng.choice([name.upper(), name.swapcase(), name[0].swapcase() + name[1:]])
    mentions = [(road, end) for road in roads for end in (0, 1) if road[end] == name]
    count = rng.randint(1, len(mentions))
    for road, end in rng.sample(mentions, count):
        road[end] = slip

    command = command_for(region._replace(roads=roads))
    outcome = subprocess.run(command, capture_output=True, encoding="utf-8")
    if count < len(mentions) or name in region.villages + region.sites:
        assert (outcome.returncode, outcome.stdout) == (2, ""), f"{slip!r} wasn't refused"
        assert all(word in outcome.stderr for word in (name, slip, "capitals")), outcome.stderr
    else:
        assert outcome.stdout == run_program(region)[0]


def check(rng, region):
    check_respellings(rng, region)
    if region.roads:
        check_slip(rng, region)
        check_capitals(rng, region)


check_each_seed(150, draw_region, check)
