"""Sums up how far a plan falls short of the best, over many drawn districts."""
from collections import namedtuple

# How many districts had a miss, and the average and worst of all, in percent of the people.
Summary = namedtuple("Summary", "missed average worst")


def sum_up(title, misses):
    """Prints and returns the summary. There's a miss for each seed, which may be zero."""
    count, worst = len(misses), max(misses)
    summary = Summary(count - misses.count(0), round(sum(misses) / count, 1), round(worst, 1))
    print(
        f"{title}: a miss in {summary.missed} of {count} and none in {count - summary.missed},"
        f" average miss {summary.average}%, worst {summary.worst}% (seed {misses.index(worst)})"
    )
    return summary


def check_no_worse(summary, most):
    assert all(figure <= limit for figure, limit in zip(summary, most)), f"{summary} exceeds {most}"
