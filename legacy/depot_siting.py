"""The old planner: road travel times, and depots chosen one at a time.

Times and costs may be in any unit, as long as each is used throughout. Sites and villages are
identified by their positions in the lists that are passed in.
"""
import heapq
from collections import defaultdict


def travel_times(roads, sites, villages):
    """Returns times[site][village] by the quickest route, or None where there is no route.

    Each road is (place, place, time), and runs both ways. `sites` and `villages` are place names.
    """
    neighbors = defaultdict(list)
    for start, end, time in roads:
        neighbors[start].append((end, time))
        neighbors[end].append((start, time))

    rows = []
    for site in sites:
        reached = _times_from(site, neighbors)
        rows.append([reached.get(village) for village in villages])
    return rows


def _times_from(origin, neighbors):
    """Dijkstra's algorithm. Returns the time to each place that can be reached."""
    reached = {}
    queue = [(0, origin)]
    while queue:
        time, place = heapq.heappop(queue)
        if place in reached:
            continue
        reached[place] = time
        for neighbor, road_time in neighbors[place]:
            if neighbor not in reached:
                heapq.heappush(queue, (time + road_time, neighbor))
    return reached


def choose_sites(times, populations, costs, committed, budget, limit):
    """Returns the committed sites, followed by the others that are chosen, in the order added.

    Adds the affordable site that helps most, until none helps. A tie goes to the earliest site.
    """
    chosen = list(committed)
    left = budget - sum(costs[site] for site in chosen)
    if left < 0:
        raise ValueError("the committed sites cost more than the budget")

    nearest = [None] * len(populations)
    for site in chosen:
        nearest = _shorter_times(nearest, times[site])

    while True:
        best_site, best_benefit = None, (0, 0, 0)
        for site, cost in enumerate(costs):
            if cost <= left and site not in chosen:
                benefit = _benefit(times[site], nearest, populations, limit)
                if benefit > best_benefit:
                    best_site, best_benefit = site, benefit
        if best_site is None:
            return chosen

        chosen.append(best_site)
        left -= costs[best_site]
        nearest = _shorter_times(nearest, times[best_site])


def _shorter_times(nearest, site_times):
    return [
        time if _is_shorter(time, current) else current
        for time, current in zip(site_times, nearest)
    ]


def _is_shorter(time, current):
    return time is not None and (current is None or time < current)


def _benefit(site_times, nearest, populations, limit):
    """Returns (people brought within the limit, people given a first route, person-time saved)."""
    covered = connected = saved = 0
    for time, current, people in zip(site_times, nearest, populations):
        if not _is_shorter(time, current):
            continue
        if time <= limit and (current is None or current > limit):
            covered += people
        if current is None:
            connected += people
            saved -= people * time
        else:
            saved += people * (current - time)
    return covered, connected, saved
