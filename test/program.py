"""Runs the built program for the scripts."""
import json
import math
import os
import subprocess
import tempfile


def run(level, trips, *options, timeout=300):
    """Returns the line that's printed for each trip, and checks its ends and its length."""
    with tempfile.TemporaryDirectory(dir=".") as folder:
        paths = [os.path.join(folder, name) for name in ["level.json", "trips.json"]]
        for path, value in zip(paths, [level, trips]):
            with open(path, "w") as file:
                file.write(json.dumps(value))
        command = [os.environ["PROGRAM"], *options, *paths]
        output = subprocess.run(command, check=True, stdout=subprocess.PIPE, timeout=timeout).stdout

    lines = [json.loads(line) for line in output.splitlines()]
    assert len(lines) == len(trips)
    for trip, line in zip(trips, lines):
        points = points_of(line)
        assert points[0] == trip["from"] and points[-1] == trip["to"], trip
        assert length_of(line) < line["old_length"] + 0.001, trip
        if "--places" not in options:  # A line's lengths are from before rounding.
            assert abs(length_of(line) - line[line["path"] + "_length"]) < 0.001, trip
    return lines


def points_of(line):
    return [waypoint["at"] for waypoint in line["waypoints"]]


def length_of(line):
    points = points_of(line)
    return sum(map(math.dist, points, points[1:]))
