#!/usr/bin/env python3
"""Runs the built program on large levels, and follows each path over a height map of its own."""
import json
import math
import os
import random
import subprocess
import time

random.seed(1)


def run(level, trips, *options):
    for name, value in [("level.json", level), ("trips.json", trips)]:
        with open(name, "w") as file:
            file.write(json.dumps(value))
    command = [os.environ["PROGRAM"], *options, "level.json", "trips.json"]
    output = subprocess.run(command, check=True, stdout=subprocess.PIPE, timeout=300).stdout
    lines = [json.loads(line) for line in output.splitlines()]
    assert len(lines) == len(trips)
    for trip, line in zip(trips, lines):
        points = [waypoint["at"] for waypoint in line["waypoints"]]
        length = sum(map(math.dist, points, points[1:]))
        assert points[0] == trip["from"] and points[-1] == trip["to"], trip
        assert abs(length - line[line["path"] + "_length"]) < 0.001, trip
        assert length < line["old_length"] + 0.001, trip
    return lines


def run_rounded(lines, places, *options):
    """Runs the latest files again with --places, and compares that with the lines they gave."""
    command = [os.environ["PROGRAM"], "--places", str(places), *options, "level.json", "trips.json"]
    output = subprocess.run(command, check=True, stdout=subprocess.PIPE, timeout=300).stdout
    rounded = [json.loads(line) for line in output.splitlines()]
    assert len(rounded) == len(lines)
    for before, line in zip(lines, rounded):
        assert {**line, "waypoints": before["waypoints"]} == before
        exact, points = ([point["at"] for point in each["waypoints"]] for each in [before, line])
        assert len(points) == len(exact) and (points[0], points[-1]) == (exact[0], exact[-1])
        assert sum(map(math.dist, points, points[1:])) < line["old_length"] + 0.0001
        for point, was in zip(points, exact):
            assert point == was or all(
                round(a, places) == a and abs(a - b) < 0.5 / 10 ** places + 1e-9
                for a, b in zip(point, was))
    return rounded


def grid(width, depth, is_floor, height):
    vertices = [[x, y, height(x, y)] for y in range(depth + 1) for x in range(width + 1)]
    triangles = []
    for y in range(depth):
        for x in range(width):
            if is_floor(x, y):
                low, high = y * (width + 1) + x, (y + 1) * (width + 1) + x
                triangles += [[low, low + 1, high + 1], [low, high + 1, high]]
    return {"vertices": vertices, "triangles": triangles}


def hills(size, trip_count, is_floor):
    """Returns a level, some trips, and a function that checks a line against the height map."""
    def height(x, y):
        return round(2 * math.sin(x / 5) * math.cos(y / 7), 3)

    def ground(x, y):
        column, row = math.floor(x), math.floor(y)
        east, north = x - column, y - row
        middle = height(column + 1, row) if east > north else height(column, row + 1)
        most, least = max(east, north), min(east, north)
        return (height(column, row) * (1 - most) + middle * (most - least)
                + height(column + 1, row + 1) * least)

    def somewhere():
        while True:
            x, y = (random.randrange(size * 1000) / 1000 for _ in "xy")
            if is_floor(int(x), int(y)):
                return [x, y, round(ground(x, y), 3)]

    def follow(line, tolerance):
        hair = [-1e-9, 1e-9]
        points = [waypoint["at"] for waypoint in line["waypoints"]]
        for start, end in zip(points, points[1:]):
            for share in [0.1, 0.5, 0.9]:
                x, y, z = (a + (b - a) * share for a, b in zip(start, end))
                assert any(is_floor(int(x + dx), int(y + dy)) for dx in hair for dy in hair)
                assert abs(z - ground(x, y)) < tolerance, line["trip"]

    trips = [{"name": str(i), "from": somewhere(), "to": somewhere()} for i in range(trip_count)]
    return grid(size, size, is_floor, height), trips, follow


def hills_with_pillars(size, trip_count):
    level, trips, follow = hills(size, trip_count, lambda x, y: x % 7 > 1 or y % 5 > 1)
    lines = run(level, trips)
    for line in lines:
        follow(line, 0.002)
    assert all(line["path"] == "new" for line in lines)

    rounded = run_rounded(lines, 2)
    assert len(json.dumps(rounded)) < 0.9 * len(json.dumps(lines))
    for line in rounded + run_rounded(lines, 1):
        follow(line, 0.05 + 1e-9)

    for usual, line in zip(lines, run(level, trips, "--direct")):
        assert line["floor_check"]["direct"] == "passed"
        if line["direct_length"] <= usual["new_length"]:
            assert line["path"] == "direct"
            follow(line, 0.05 + 1e-9)
        else:
            assert line["path"] == "new" and line["waypoints"] == usual["waypoints"]


def a_million_triangles(trip_count):
    """A pit blocks many of the lines, so their corridors are moved a long way over open floor."""
    level, trips, follow = hills(750, trip_count, lambda x, y: math.hypot(x - 375, y - 375) > 140)
    assert len(level["triangles"]) > 1_000_000
    started = time.monotonic()
    lines = run(level, trips, "--direct")
    assert time.monotonic() - started < trip_count  # A second a trip, even counting the loading.
    for line in lines:
        assert line["floor_check"]["direct"] == "passed"
        follow(line, 0.05 + 1e-9)

    started = time.monotonic()
    rounded = run_rounded(lines, 1, "--direct")
    assert time.monotonic() - started < trip_count
    for line in rounded:
        follow(line, 0.05 + 1e-9)


def one_long_hall():
    """The corridor has 200,000 triangles, and reaches the largest coordinate."""
    trip = {"name": "hall", "from": [0, 0.9, 0], "to": [100_000, 0.2, 0]}
    [line] = run(grid(100_000, 1, lambda x, y: True, lambda x, y: 0), [trip])
    assert line["path"] == "new" and len(line["waypoints"]) == 2


def one_long_bumpy_hall():
    """Of 100,000 changes of slope, the path needs two at a step. It bends twice at a pillar."""
    trip = {"name": "hall", "from": [0, 1.2, 0], "to": [100_000, 1.2, 1]}
    level = grid(100_000, 3, lambda x, y: (x, y) != (50_000, 1),
                 lambda x, y: 1 if x > 99_990 else x % 2 * 0.04)
    [line] = run(level, [trip], "--direct")
    assert line["path"] == "direct" and len(line["waypoints"]) == 6


def one_long_steep_hall():
    """Of 100,000 waypoints, half would be rounded off the floor. Rounding the others soon makes
    the path as long as the old one, which is nearly straight."""
    trip = {"name": "hall", "from": [0, 0.9, 0], "to": [99_999, 0.2, 0]}
    level = grid(99_999, 1, lambda x, y: True, lambda x, y: x % 3 * 2)
    for vertex in level["vertices"]:
        vertex[0] = round(vertex[0] + vertex[0] % 3 * 0.01 * (vertex[0] % 5), 3)
    [line] = run_rounded(run(level, [trip]), 1)
    points = [waypoint["at"] for waypoint in line["waypoints"]]
    assert len(points) == 100_000 and line["old_length"] - line["new_length"] > 0.09
    assert abs(sum(map(math.dist, points, points[1:])) - line["old_length"]) < 0.0001


def ladder_at_a_hub(spokes):
    """Every triangle of the floor is under the ladder's foot, and it takes two doors to part them."""
    half = spokes // 2
    rim = [[x, -1, 0] for x in range(half)] + [[x, 1, 0] for x in reversed(range(half))]
    hub, loft = [1, 0, 0], [[0, 0, 3], [2, 0, 3], [0, 2, 3]]
    level = {
        "vertices": rim + [hub] + loft,
        "triangles": [[spokes, i, (i + 1) % spokes] for i in range(spokes)]
        + [[spokes + 1, spokes + 2, spokes + 3]],
        "doors": [{"name": "first", "edge": [spokes, 0]}],
        "ladders": [{"name": "up", "bottom": hub, "top": [1, 0, 3]}],
    }
    trips = [{"name": "down", "from": [0, 0, 3], "to": [1, 0.5, 0]}]
    [line] = run(level, trips)
    assert line["new_length"] == 4.5
    [line] = run(level, trips, "--direct")
    assert line["direct_length"] == 4.5

    level["doors"].append({"name": "second", "edge": [spokes, half]})
    try:
        run(level, [])
        raise AssertionError("the level was accepted")
    except subprocess.CalledProcessError as error:
        assert error.returncode == 2 and error.stdout == b""


hills_with_pillars(size=300, trip_count=200)
a_million_triangles(trip_count=60)
one_long_hall()
one_long_bumpy_hall()
one_long_steep_hall()
ladder_at_a_hub(spokes=200_000)
