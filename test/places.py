#!/usr/bin/env python3
"""Runs --places on large levels, and follows each rounded path over a height map of its own."""
import json
import math
import sys
import time

sys.dont_write_bytecode = True
from levels import grid, hills
from program import length_of, points_of, run


def check_rounding(lines, rounded, places):
    """Compares the lines that were printed without --places and with it."""
    assert len(rounded) == len(lines)
    for before, line in zip(lines, rounded):
        assert {**line, "waypoints": before["waypoints"]} == before
        exact, points = points_of(before), points_of(line)
        assert len(points) == len(exact) and (points[0], points[-1]) == (exact[0], exact[-1])
        assert length_of(line) < line["old_length"] + 0.0001
        for point, was in zip(points, exact):
            assert point == was or all(
                round(a, places) == a and abs(a - b) < 0.5 / 10 ** places + 1e-9
                for a, b in zip(point, was))


def hills_with_pillars(size, trip_count):
    level, trips, follow = hills(size, trip_count, lambda x, y: x % 7 > 1 or y % 5 > 1)
    lines = run(level, trips)
    for places in [2, 1]:
        rounded = run(level, trips, "--places", str(places))
        check_rounding(lines, rounded, places)
        assert len(json.dumps(rounded)) < 0.9 * len(json.dumps(lines))
        for line in rounded:
            follow(line, 0.05 + 1e-9)


def a_million_triangles(trip_count):
    level, trips, follow = hills(750, trip_count, lambda x, y: math.hypot(x - 375, y - 375) > 140)
    lines = run(level, trips, "--direct")
    started = time.monotonic()
    rounded = run(level, trips, "--places", "1", "--direct")
    assert time.monotonic() - started < trip_count  # A second a trip, even counting the loading.
    check_rounding(lines, rounded, 1)
    for line in rounded:
        follow(line, 0.05 + 1e-9)


def one_long_steep_hall():
    """Of 100,000 waypoints, half would be rounded off the floor. Rounding the others soon makes
    the path as long as the old one, which is nearly straight."""
    trip = {"name": "hall", "from": [0, 0.9, 0], "to": [99_999, 0.2, 0]}
    level = grid(99_999, 1, lambda x, y: True, lambda x, y: x % 3 * 2)
    for vertex in level["vertices"]:
        vertex[0] = round(vertex[0] + vertex[0] % 3 * 0.01 * (vertex[0] % 5), 3)
    [line] = run(level, [trip], "--places", "1")
    check_rounding(run(level, [trip]), [line], 1)
    assert len(line["waypoints"]) == 100_000 and line["old_length"] - line["new_length"] > 0.09
    assert abs(length_of(line) - line["old_length"]) < 0.0001


hills_with_pillars(size=300, trip_count=200)
a_million_triangles(trip_count=60)
one_long_steep_hall()
