#!/usr/bin/env python3
"""Runs the built program on large levels, and follows each path over a height map of its own."""
import math
import subprocess
import sys
import time

sys.dont_write_bytecode = True
from levels import grid, hills
from program import run


def hills_with_pillars(size, trip_count):
    level, trips, follow = hills(size, trip_count, lambda x, y: x % 7 > 1 or y % 5 > 1)
    lines = run(level, trips)
    for line in lines:
        follow(line, 0.002)
    assert all(line["path"] == "new" for line in lines)

    for usual, line in zip(lines, run(level, trips, "--direct")):
        assert line["floor_check"]["direct"] == "passed"
        if line["direct_length"] <= usual["new_length"]:
            assert line["path"] == "direct"
            follow(line, 0.05 + 1e-9)
        else:
            assert line["path"] == "new" and line["waypoints"] == usual["waypoints"]


def a_million_triangles(trip_count):
    """A pit blocks many of the lines, so their corridors are moved a long way over open floor."""
    level, trips, follow = hills(750, trip_count, lambda x, y: math.hypot(x - 375, y - 375) > 140)
    assert len(level["triangles"]) > 1_000_000
    started = time.monotonic()
    lines = run(level, trips, "--direct")
    assert time.monotonic() - started < trip_count  # A second a trip, even counting the loading.
    for line in lines:
        assert line["floor_check"]["direct"] == "passed"
        follow(line, 0.05 + 1e-9)


def one_long_hall():
    """The corridor has 200,000 triangles, and reaches the largest coordinate."""
    trip = {"name": "hall", "from": [0, 0.9, 0], "to": [100_000, 0.2, 0]}
    [line] = run(grid(100_000, 1, lambda x, y: True, lambda x, y: 0), [trip])
    assert line["path"] == "new" and len(line["waypoints"]) == 2


def one_long_bumpy_hall():
    """Of 100,000 changes of slope, the path needs two at a step. It bends twice at a pillar."""
    trip = {"name": "hall", "from": [0, 1.2, 0], "to": [100_000, 1.2, 1]}
    level = grid(100_000, 3, lambda x, y: (x, y) != (50_000, 1),
                 lambda x, y: 1 if x > 99_990 else x % 2 * 0.04)
    [line] = run(level, [trip], "--direct")
    assert line["path"] == "direct" and len(line["waypoints"]) == 6


def a_hall_of_needless_climbs(cells):
    """The hall's far wall zigzags, so each shelf on its near wall is quicker than the midpoints."""
    level = grid(cells, 1, lambda x, y: True, lambda x, y: 0)
    for vertex in level["vertices"]:
        vertex[1] *= 1 + vertex[0] % 2 * 8
    level["ladders"] = [{"name": "shelf", "bottom": [x, 0, 0], "top": [x, 0, 0.06]}
                        for x in range(1, cells)]
    for x in range(1, cells):
        first = len(level["vertices"])
        level["vertices"] += [[x, 0, 0.06], [x, -0.1, 0.06], [x + 0.1, 0, 0.06]]
        level["triangles"].append([first, first + 1, first + 2])
    [line] = run(level, [{"name": "hall", "from": [0, 0, 0], "to": [cells, 0, 0]}], "--direct")
    assert line["old_length"] == line["new_length"] == cells and len(line["waypoints"]) == 2


def ladder_at_a_hub(spokes):
    """Every triangle of the floor is under the ladder's foot, and it takes two doors to part them."""
    half = spokes // 2
    rim = [[x, -1, 0] for x in range(half)] + [[x, 1, 0] for x in reversed(range(half))]
    hub, loft = [1, 0, 0], [[0, 0, 3], [2, 0, 3], [0, 2, 3]]
    level = {
        "vertices": rim + [hub] + loft,
        "triangles": [[spokes, i, (i + 1) % spokes] for i in range(spokes)]
        + [[spokes + 1, spokes + 2, spokes + 3]],
        "doors": [{"name": "first", "edge": [spokes, 0]}],
        "ladders": [{"name": "up", "bottom": hub, "top": [1, 0, 3]}],
    }
    trips = [{"name": "down", "from": [0, 0, 3], "to": [1, 0.5, 0]}]
    [line] = run(level, trips)
    assert line["new_length"] == 4.5
    [line] = run(level, trips, "--direct")
    assert line["direct_length"] == 4.5

    level["doors"].append({"name": "second", "edge": [spokes, half]})
    try:
        run(level, [])
        raise AssertionError("the level was accepted")
    except subprocess.CalledProcessError as error:
        assert error.returncode == 2 and error.stdout == b""


hills_with_pillars(size=300, trip_count=200)
a_million_triangles(trip_count=60)
one_long_hall()
one_long_bumpy_hall()
a_hall_of_needless_climbs(cells=100_000)
ladder_at_a_hub(spokes=200_000)
