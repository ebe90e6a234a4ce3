#!/usr/bin/env python3
"""Times --places on long halls, where rounding one waypoint can be what lets the next be rounded."""
import json
import os
import subprocess
import sys

sys.dont_write_bytecode = True
from levels import run


def hall(sections):
    """Each section is the two ends of an edge across the hall."""
    vertices = [end for section in sections for end in section]
    triangles = [corners for a in range(0, len(vertices) - 2, 2)
                 for corners in ([a, a + 1, a + 3], [a, a + 3, a + 2])]
    return {"vertices": vertices, "triangles": triangles}


def quickly_rounded(places, *options):
    """Runs the latest files again. This takes a tenth of a second, but minutes if it's quadratic."""
    command = [os.environ["PROGRAM"], "--places", str(places), *options, "level.json", "trips.json"]
    output = subprocess.run(command, check=True, stdout=subprocess.PIPE, timeout=5).stdout
    return [waypoint["at"] for waypoint in json.loads(output)["waypoints"]]


def hall_to_a_mound(cells):
    flat = [[[x, 0, 0], [x, 2.25, 0]] for x in range(-cells, 1)]
    level = hall(flat + [[[1, 0, 2], [1, 2.25, 0.5]], [[2, -0.5, 0], [2, 2.25, 1]]])
    trip = {"name": "hall", "from": [-cells, 1.125, 0], "to": [2, 0.875, 0.5]}
    run(level, [trip])
    expected = ([trip["from"]] + [[x / 2, 1.13, 0] for x in range(1 - 2 * cells, 1)]
                + [[0.5, 1.13, 0.25], [1, 1.125, 1.25], [1.5, 1.125, 1.5], trip["to"]])
    assert quickly_rounded(2) == quickly_rounded(2, "--direct") == expected


hall_to_a_mound(cells=8000)
