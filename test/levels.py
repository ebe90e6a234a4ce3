"""Makes large levels for the scripts."""
import math
import random

random.seed(1)


def grid(width, depth, is_floor, height):
    vertices = [[x, y, height(x, y)] for y in range(depth + 1) for x in range(width + 1)]
    triangles = []
    for y in range(depth):
        for x in range(width):
            if is_floor(x, y):
                low, high = y * (width + 1) + x, (y + 1) * (width + 1) + x
                triangles += [[low, low + 1, high + 1], [low, high + 1, high]]
    return {"vertices": vertices, "triangles": triangles}


def hills(size, trip_count, is_floor):
    """Returns a level, some trips, and a function that checks a line against the height map."""
    def height(x, y):
        return round(2 * math.sin(x / 5) * math.cos(y / 7), 3)

    def ground(x, y):
        column, row = math.floor(x), math.floor(y)
        east, north = x - column, y - row
        middle = height(column + 1, row) if east > north else height(column, row + 1)
        most, least = max(east, north), min(east, north)
        return (height(column, row) * (1 - most) + middle * (most - least)
                + height(column + 1, row + 1) * least)

    def somewhere():
        while True:
            x, y = (random.randrange(size * 1000) / 1000 for _ in "xy")
            if is_floor(int(x), int(y)):
                return [x, y, round(ground(x, y), 3)]

    def follow(line, tolerance):
        hair = [-1e-9, 1e-9]
        points = [waypoint["at"] for waypoint in line["waypoints"]]
        for start, end in zip(points, points[1:]):
            for share in [0.1, 0.5, 0.9]:
                x, y, z = (a + (b - a) * share for a, b in zip(start, end))
                assert any(is_floor(int(x + dx), int(y + dy)) for dx in hair for dy in hair)
                assert abs(z - ground(x, y)) < tolerance, line["trip"]

    trips = [{"name": str(i), "from": somewhere(), "to": somewhere()} for i in range(trip_count)]
    return grid(size, size, is_floor, height), trips, follow
