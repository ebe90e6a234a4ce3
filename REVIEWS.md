# Reviews

## 2027-01-07, after `--places`
One bug was found, and it's one of speed. No path broke a rule.

### Bug: `--places` can take minutes for one trip down a long hall
This makes a flat, straight hall of `n` one-meter cells, with a mound at its far end, and one trip
along it. The new path is longer over the mound, so the trip keeps its old path.

    import json, sys
    n = int(sys.argv[1])
    v = [[x, y, 0] for x in range(-n, 1) for y in (0, 2.25)]
    v += [[1, 0, 2], [1, 2.25, 0.5], [2, -0.5, 0], [2, 2.25, 1]]
    t = [c for a in range(0, len(v) - 2, 2) for c in ([a, a + 1, a + 3], [a, a + 3, a + 2])]
    json.dump({"vertices": v, "triangles": t}, open("level.json", "w"))
    json.dump([{"name": "hall", "from": [-n, 1.125, 0], "to": [2, 0.875, 0.5]}],
              open("trips.json", "w"))

Then run `tmp/main --places 2 level.json trips.json`.

**The right answer** is the trip's line in well under a second. README.md says that the option added
1 to 4 seconds to a hard path of over 100,000 waypoints, and these have at most 16,005.

**What it did:** it printed the line, but twice the hall took four times as long.

| `n` | Triangles | Without rounding | `--places 2` |
|-|-|-|-|
| 250 | 504 | 0.01 s | 0.3 s |
| 1,000 | 2,004 | 0.01 s | 4 s |
| 2,000 | 4,004 | 0.02 s | 17 s |
| 4,000 | 8,004 | 0.02 s | 66 s |
| 8,000 | 16,004 | 0.05 s | 269 s |

It's as slow with `--direct`. It isn't just this mound: of about 5,000 random ones that kept the old
path, about 120 were slow like this, some with one place and some with two. It takes a long hall to
matter, and it wasn't seen on open ground.

### For the owner to decide
README.md or NOTES.md allows each of these, but they could hurt.

1. **A floor that's drawn twice lets characters through a closed door, with no warning.** Take a
   hall from x = 0 to 6, 2 m wide, with a door across it at x = 3. Add a copy of the floor with its
   own vertices and no door. The level is accepted, and the trip from `[1,0.5,0]` to `[5,0.5,0]`
   goes straight through, with no pause and both checks `passed`. A trip's end on two floors counts
   as being on whichever suits it, though a ladder's end there is refused. Should such a trip, or
   such a level, be refused too?
2. **A character can go through a wide door and come back, for nothing.** Take a door of four edges
   along x = 0, from y = 0 to 4, with a floor 1 m deep on one side and 0.3 m on the other. The trip
   from `[-0.1,0.2,0]` to `[-0.1,3.8,0]` pauses for the door twice, even with `--direct`, though the
   straight line is open. Doors are free in the old search. Should they cost something?
3. **With `--places`, adding `--direct` can make the printed path longer.** This is the second open
   question in NOTES.md, and it does happen: on about 1 random path in 2,000. The worst that was
   looked at was 4.9 cm longer, on a trip of 3.2 m at one place.
4. **A sliver of a triangle can bring back a whole trip's zigzag.** On levels that could have
   slivers, about 1 new path in 1,000 failed the floor check and gave way. None did where every
   triangle was over 1 cm wide. The line says `off_floor`, but not which triangle is to blame.

### What was tried
- About 295,000 trips on 15,000 random levels, each run plain, with `--direct`, with `--places` and
  with both. They had holes, thin walls, doors, ladders, steps, hills, slivers, spirals over
  themselves, cells from 3 mm to 100 m, far coordinates, and ends on vertices, on edges and 5 cm off
  the floor. A separate checker, in exact arithmetic, followed each printed path. It checked the
  ends, pauses and lengths, that `unreachable` was true, that a direct path was straight if it could
  be and bent only at a wall, and that no waypoint kept digits that it could lose. Whether a new
  path is the shortest in its corridor wasn't checked again.
- Timing on curves, spirals, stairs, ramps and fans of 20,000 or more triangles, on wide floors of
  up to 240,000, and on 15,000 halls with a repeating pattern. None of these was slow.
- Odd values for `--places`, odd numbers and names, repeated fields, empty and cut-off files, files
  that are pipes, a link to the program, a full disk, and the program's output as its input.
