#!/usr/bin/env python3
"""Tests the old Python module by itself."""
import sys
import unittest
from pathlib import Path

sys.dont_write_bytecode = True
sys.path.insert(0, str(Path(__file__).resolve().parent.parent / "legacy"))

from depot_siting import choose_sites, travel_times


class TravelTimes(unittest.TestCase):
    def test_takes_the_quickest_route_in_either_direction(self):
        roads = [("A", "B", 50), ("fork", "A", 10), ("B", "fork", 15), ("A", "fork", 12)]
        self.assertEqual(travel_times(roads, ["A", "B"], ["B", "A"]), [[25, 0], [0, 25]])

    def test_has_no_time_where_there_is_no_route(self):
        roads = [("A", "B", 5), ("C", "D", 5)]
        self.assertEqual(travel_times(roads, ["A", "E"], ["D", "E"]), [[None, None], [None, 0]])


def choose(times, populations, budget, costs=None, committed=()):
    return choose_sites(times, populations, costs or [1] * len(times), committed, budget, limit=30)


class ChooseSites(unittest.TestCase):
    def test_prefers_coverage_to_a_short_trip(self):
        self.assertEqual(choose([[0, 31], [30, 30]], [100, 1], budget=1), [1])

    def test_prefers_a_first_route_to_a_short_trip(self):
        self.assertEqual(choose([[0, None], [30, 500]], [100, 1], budget=1), [1])

    def test_weights_time_by_population(self):
        self.assertEqual(choose([[0, 20], [25, 0]], [1, 2], budget=2), [1, 0])

    def test_takes_the_earliest_of_equals_and_stops_when_nothing_helps(self):
        self.assertEqual(choose([[10], [10], [20]], [5], budget=3), [0])

    def test_skips_a_site_that_the_rest_of_the_budget_cannot_pay_for(self):
        times = [[20], [0], [10]]
        self.assertEqual(choose(times, [5], budget=5, costs=[3, 3, 2], committed=[0]), [0, 2])

    def test_refuses_commitments_over_the_budget(self):
        with self.assertRaises(ValueError):
            choose([[1], [1]], [5], budget=1, committed=[0, 1])


unittest.main()
