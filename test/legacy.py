#!/usr/bin/env python3
"""Tests the old Python module by itself."""
import random
import sys
import unittest
from pathlib import Path

sys.dont_write_bytecode = True
sys.path.insert(0, str(Path(__file__).resolve().parent.parent / "legacy"))

import model
from depot_siting import choose_sites, travel_times
from regions import draw_region


class TravelTimes(unittest.TestCase):
    def test_takes_the_quickest_route_in_either_direction(self):
        roads = [("A", "B", 50), ("fork", "A", 10), ("B", "fork", 15), ("A", "fork", 12)]
        self.assertEqual(travel_times(roads, ["A", "B"], ["B", "A"]), [[25, 0], [0, 25]])

    def test_has_no_time_where_there_is_no_route(self):
        roads = [("A", "B", 5), ("C", "D", 5)]
        self.assertEqual(travel_times(roads, ["A", "E"], ["D", "E"]), [[None, None], [None, 0]])


def choose(times, populations, budget, costs=None, committed=()):
    return choose_sites(times, populations, costs or [1] * len(times), committed, budget, limit=30)


class ChooseSites(unittest.TestCase):
    def test_prefers_coverage_to_a_short_trip(self):
        self.assertEqual(choose([[0, 31], [30, 30]], [100, 1], budget=1), [1])

    def test_prefers_a_first_route_to_a_short_trip(self):
        self.assertEqual(choose([[0, None], [30, 500]], [100, 1], budget=1), [1])

    def test_weights_time_by_population(self):
        self.assertEqual(choose([[0, 20], [25, 0]], [1, 2], budget=2), [1, 0])

    def test_takes_the_earliest_of_equals_and_stops_when_nothing_helps(self):
        self.assertEqual(choose([[10], [10], [20]], [5], budget=3), [0])

    def test_skips_a_site_that_the_rest_of_the_budget_cannot_pay_for(self):
        times = [[20], [0], [10]]
        self.assertEqual(choose(times, [5], budget=5, costs=[3, 3, 2], committed=[0]), [0, 2])

    def test_refuses_commitments_over_the_budget(self):
        with self.assertRaises(ValueError):
            choose([[1], [1]], [5], budget=1, committed=[0, 1])


class AgainstTheModel(unittest.TestCase):
    regions = [draw_region(random.Random(seed)) for seed in range(5000)]

    def test_the_times_are_the_quickest_routes(self):
        for region in self.regions:
            times = travel_times(region.roads, region.sites, region.villages)
            self.assertEqual(times, model.travel_times(region), region)

    def test_each_site_that_is_added_is_the_one_that_helps_most(self):
        for region in self.regions:
            times = model.travel_times(region)
            chosen = choose_sites(
                times, region.people, region.costs, region.committed, region.budget, region.limit
            )
            self.assertEqual(chosen, model.old_plan(region, times), region)

    def test_the_drawn_regions_have_the_awkward_cases(self):
        def on_roads(region):
            return {place for road in region.roads for place in road[:2]}

        def has_island(region):
            return set(region.sites + region.villages) <= on_roads(region) and any(
                None in row for row in model.travel_times(region)
            )

        cases = {
            "a junction": lambda r: on_roads(r) - set(r.sites + r.villages),
            "an island with roads": has_island,
            "a village on no road": lambda r: set(r.villages) - on_roads(r),
            "a repeated road": lambda r: len({frozenset(x[:2]) for x in r.roads}) < len(r.roads),
            "a road of no minutes": lambda r: any(road[2] == 0 for road in r.roads),
            "a trip of the limit": lambda r: any(r.limit in row for row in model.travel_times(r)),
        }
        for name, has_case in cases.items():
            self.assertGreater(sum(1 for region in self.regions if has_case(region)), 100, name)


unittest.main()
