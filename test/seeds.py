"""Repeats a check on drawn input."""
import random
import sys


def check_each_seed(count, draw, check):
    """Returns `check(rng, draw(rng))` for each seed. A failure prints its seed and input."""
    results = []
    for seed in range(count):
        rng = random.Random(seed)
        drawn = draw(rng)
        try:
            results.append(check(rng, drawn))
        except Exception:
            print(f"seed {seed}: {drawn}", file=sys.stderr)
            raise
    return results
