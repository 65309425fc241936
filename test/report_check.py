"""Checks every cell of a printed report against the model."""
import re

import model


def amount(hundredths):
    return f"{hundredths // 100:,}.{hundredths % 100:02}"


def check_report(region, times, report):
    """Returns the old plan's depots and the new plan's, once they're known to keep the rules.

    Only the choice of sites is taken from the report. All the rest of it is worked out again.
    """
    sections = [
        [re.split(r"  +", line.strip()) for line in section.splitlines()]
        for section in report.split("\n\n")
    ]
    old, new = (
        [region.sites.index(row[0]) for row in sections[2][2:] if row[column] != "-"]
        for column in (2, 3)
    )
    expected = [
        [[heading(region)]],
        [["Old plan", "New plan"], *zip(LABELS, *(figures(region, times, p) for p in (old, new)))],
        [["Sites"], *site_rows(region, old, new)],
        [["Assignments under the old plan"], *assignment_rows(region, times, old)],
        [["Assignments under the new plan"], *assignment_rows(region, times, new)],
    ]
    if region.capacities is not None:
        before, after = (model.situations(region, times, depots) for depots in (old, new))
        supply_rows = zip(SUPPLY_LABELS, *(supply_figures(region, s) for s in (before, after)))
        expected += [
            [["Supply"], ["Old plan", "New plan"], *supply_rows],
            [["Stock under the new plan"], *stock_rows(region, after)],
            [["Losses under the new plan"], *loss_rows(region, after)],
        ]
    for section, expected_section in zip(sections, expected, strict=True):
        for row, expected_row in zip(section, expected_section, strict=True):
            assert row == list(expected_row), f"expected {expected_row}, but got {row}"

    assert model.keeps_rules(region, times, old, old) and model.keeps_rules(region, times, new, old)
    assert model.priorities(region, times, new) <= model.priorities(region, times, old)
    return old, new


def heading(region):
    people, villages = sum(region.people), len(region.villages)
    limit = amount(region.limit).replace(",", "").rstrip("0").rstrip(".")
    return (
        f"{people:,} {'person' if people == 1 else 'people'}"
        f" in {villages:,} {'village' if villages == 1 else 'villages'},"
        f" a budget of {amount(region.budget)}"
        f" and a limit of {limit} minutes"
    )


LABELS = [
    "Depots",
    "Cost",
    "People within the limit",
    "whichever depot is lost",
    "Person-minutes to the primary",
    "average minutes",
    "people left out, with no road",
    "Person-minutes to the backup",
    "average minutes",
    "people left out, with no road",
]


def figures(region, times, depots):
    rank, people = model.rank(region, times, depots), sum(region.people)
    cells = [f"{len(depots):,}", amount(rank.cost)]
    cells += [f"{people - rank.out_of_reach:,}", f"{people - rank.exposed:,}"]
    for time, left in [(rank.primary_time, rank.no_primary), (rank.backup_time, rank.no_backup)]:
        served = people - left
        average = amount((2 * time + served) // (2 * served)) if served else "-"  # A half goes up.
        cells += [amount(time), average, f"{left:,}"]
    return cells


def site_rows(region, old, new):
    yield ["Site", "Cost", "Old plan", "New plan"]
    for site in sorted({*old, *new}):
        state = "committed" if site in region.committed else "open"
        states = [state if site in depots else "-" for depots in (old, new)]
        yield [region.sites[site], amount(region.costs[site]), *states]


def assignment_rows(region, times, depots):
    yield ["Village", "People", "Primary", "Minutes", "Backup", "Minutes", "Within the limit"]
    for village, name in enumerate(region.villages):
        nearest = model.trips(times, depots, village)[:2]
        cells = [cell for time, depot in nearest for cell in (region.sites[depot], amount(time))]
        cells += ["-"] * (4 - len(cells))
        within = sum(time <= region.limit for time, _ in nearest)
        yield [name, f"{region.people[village]:,}", *cells, REACH[within]]


REACH = ["neither", "primary only", "both"]

SUPPLY_LABELS = [
    "People supplied within the limit",
    "at worst",
    "People with nothing",
    "at worst",
    "Kits to stock",
]


def stock(situations, depot):
    return max(supply.handed_out[depot] for supply in situations.values())


def stock_and_pallets(region, situations, depot):
    """Returns just the stock if there are no pallets."""
    kits = stock(situations, depot)
    return [kits] if region.pallet is None else model.round_up(region, depot, kits)


def supply_figures(region, situations):
    within, _, nothing, _ = zip(*situations.values())
    depots = situations[None].handed_out
    kits = sum(stock_and_pallets(region, situations, depot)[0] for depot in depots)
    return [f"{count:,}" for count in (within[0], min(within), nothing[0], max(nothing), kits)]


def stock_rows(region, situations):
    pallets = [] if region.pallet is None else ["Pallets"]
    yield ["Depot", "Capacity", "Usual", "Stock", *pallets, "When lost"]
    for depot, usual in sorted(situations[None].handed_out.items()):
        kits, capacity = stock(situations, depot), region.capacities[depot]
        lost = next(lost for lost in situations if situations[lost].handed_out[depot] == kits)
        numbers = [capacity, usual, *stock_and_pallets(region, situations, depot)]
        counts = ["-" if count is None else f"{count:,}" for count in numbers]
        yield [region.sites[depot], *counts, "-" if lost is None else region.sites[lost]]


def loss_rows(region, situations):
    yield ["Depot lost", "Within the limit", "Beyond it", "With nothing"]
    for lost, supply in situations.items():
        if lost is not None:
            yield [region.sites[lost], *(f"{count:,}" for count in supply[:3])]
