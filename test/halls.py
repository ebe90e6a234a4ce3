#!/usr/bin/env python3
"""Times --places on long halls, where rounding one waypoint can make room for the next."""
import itertools
import random
import sys

sys.dont_write_bytecode = True
from program import points_of, run

random.seed(1)

# In seconds. A hall takes a tenth of one, but minutes if rounding is quadratic.
TIME_LIMIT = 5


def hall(sections):
    """Each section is the two ends of an edge across the hall."""
    vertices = [end for section in sections for end in section]
    triangles = [corners for a in range(0, len(vertices) - 2, 2)
                 for corners in ([a, a + 1, a + 3], [a, a + 3, a + 2])]
    return {"vertices": vertices, "triangles": triangles}


def hall_to_a_mound(cells):
    flat = [[[x, 0, 0], [x, 2.25, 0]] for x in range(-cells, 1)]
    level = hall(flat + [[[1, 0, 2], [1, 2.25, 0.5]], [[2, -0.5, 0], [2, 2.25, 1]]])
    trip = {"name": "hall", "from": [-cells, 1.125, 0], "to": [2, 0.875, 0.5]}
    run(level, [trip])
    expected = ([trip["from"]] + [[x / 2, 1.13, 0] for x in range(1 - 2 * cells, 1)]
                + [[0.5, 1.13, 0.25], [1, 1.125, 1.25], [1.5, 1.125, 1.5], trip["to"]])
    for options in [[], ["--direct"]]:
        [line] = run(level, [trip], "--places", "2", *options, timeout=TIME_LIMIT)
        assert points_of(line) == expected


def random_hall(cells):
    """The mound keeps the trip on its old path, so rounding has under 0.1 mm of length to spend.
    That may only be enough to start in a long cell, and to spread from there in either direction."""
    lengths = random.choices([0.6, 0.8, 1], k=random.choice([1, 1, 2, 7])) * cells
    for _ in range(random.choice([0, 1, 2, 20])):
        lengths[random.randrange(cells)] = random.randrange(2, 40)
    xs = [round(x, 1) for x in itertools.accumulate(lengths[:cells], initial=0)]
    sections = [[[-x, 0, 0], [-x, 2.25, 0]] for x in reversed(xs)]
    sections += [[[1, 0, 2], [1, 2.25, 0.5]], [[2, -0.5, 0], [2, 2.25, 1]]]
    level = hall(sections)
    level["doors"] = [{"name": "door", "edge": [2 * i, 2 * i + 1]}
                      for i in random.sample(range(1, cells - 1), random.choice([0, 0, 1000]))]
    if random.random() < 0.3:  # A carpet lies 3 cm over the floor, so there are two ways along.
        first, carpet = len(level["vertices"]), hall(sections)
        level["vertices"] += [[x, y, z + 0.03] for x, y, z in carpet["vertices"]]
        level["triangles"] += [[first + a for a in corners] for corners in carpet["triangles"]]

    ends = [[-xs[-1], 1.125, random.randrange(50) / 1000], [2, 0.875, 0.5]]
    random.shuffle(ends)
    trips = [{"name": "hall", "from": ends[0], "to": ends[1]}]
    run(level, trips)
    run(level, trips, "--places", "2", *random.choice([[], ["--direct"]]), timeout=TIME_LIMIT)


hall_to_a_mound(cells=8000)
for _ in range(30):
    random_hall(cells=8000)
