# Reviews

## 2027-01-07, after `--places`
One bug was found, and it's one of speed. No path broke a rule.

### Bug: `--places` can take minutes for one trip down a long hall
This makes a flat, straight hall of `n` one-meter cells, with a mound at its far end, and one trip
along it. The new path is longer over the mound, so the trip keeps its old path.

    import json, sys
    n = int(sys.argv[1])
    v = [[x, y, 0] for x in range(-n, 1) for y in (0, 2.25)]
    v += [[1, 0, 2], [1, 2.25, 0.5], [2, -0.5, 0], [2, 2.25, 1]]
    t = [c for a in range(0, len(v) - 2, 2) for c in ([a, a + 1, a + 3], [a, a + 3, a + 2])]
    json.dump({"vertices": v, "triangles": t}, open("level.json", "w"))
    json.dump([{"name": "hall", "from": [-n, 1.125, 0], "to": [2, 0.875, 0.5]}],
              open("trips.json", "w"))

Then run `tmp/main --places 2 level.json trips.json`.

**The right answer** is the trip's line in well under a second. README.md says that the option added
1 to 4 seconds to a hard path of over 100,000 waypoints, and these have at most 16,005.

**What it did:** it printed the line, but twice the hall took four times as long.

| `n` | Triangles | Without rounding | `--places 2` |
|-|-|-|-|
| 250 | 504 | 0.01 s | 0.3 s |
| 1,000 | 2,004 | 0.01 s | 4 s |
| 2,000 | 4,004 | 0.02 s | 17 s |
| 4,000 | 8,004 | 0.02 s | 66 s |
| 8,000 | 16,004 | 0.05 s | 269 s |

It's as slow with `--direct`. It isn't just this mound: of about 5,000 random ones that kept the old
path, about 120 were slow like this, some with one place and some with two. It takes a long hall to
matter, and it wasn't seen on open ground.

### For the owner to decide
README.md or NOTES.md allows each of these, but they could hurt.

1. **A floor that's drawn twice lets characters through a closed door, with no warning.** Take a
   hall from x = 0 to 6, 2 m wide, with a door across it at x = 3. Add a copy of the floor with its
   own vertices and no door. The level is accepted, and the trip from `[1,0.5,0]` to `[5,0.5,0]`
   goes straight through, with no pause and both checks `passed`. A trip's end on two floors counts
   as being on whichever suits it, though a ladder's end there is refused. Should such a trip, or
   such a level, be refused too?
2. **A character can go through a wide door and come back, for nothing.** Take a door of four edges
   along x = 0, from y = 0 to 4, with a floor 1 m deep on one side and 0.3 m on the other. The trip
   from `[-0.1,0.2,0]` to `[-0.1,3.8,0]` pauses for the door twice, even with `--direct`, though the
   straight line is open. Doors are free in the old search. Should they cost something?
3. **With `--places`, adding `--direct` can make the printed path longer.** This is the second open
   question in NOTES.md, and it does happen: on about 1 random path in 2,000. The worst that was
   looked at was 4.9 cm longer, on a trip of 3.2 m at one place.
4. **A sliver of a triangle can bring back a whole trip's zigzag.** On levels that could have
   slivers, about 1 new path in 1,000 failed the floor check and gave way. None did where every
   triangle was over 1 cm wide. The line says `off_floor`, but not which triangle is to blame.

### What was tried
- About 295,000 trips on 15,000 random levels, each run plain, with `--direct`, with `--places` and
  with both. They had holes, thin walls, doors, ladders, steps, hills, slivers, spirals over
  themselves, cells from 3 mm to 100 m, far coordinates, and ends on vertices, on edges and 5 cm off
  the floor. A separate checker, in exact arithmetic, followed each printed path. It checked the
  ends, pauses and lengths, that `unreachable` was true, that a direct path was straight if it could
  be and bent only at a wall, and that no waypoint kept digits that it could lose. Whether a new
  path is the shortest in its corridor wasn't checked again.
- Timing on curves, spirals, stairs, ramps and fans of 20,000 or more triangles, on wide floors of
  up to 240,000, and on 15,000 halls with a repeating pattern. None of these was slow.
- Odd values for `--places`, odd numbers and names, repeated fields, empty and cut-off files, files
  that are pipes, a link to the program, a full disk, and the program's output as its input.

## 2027-01-07, a second review of the same code
No new bug was found. The one above is still open, since no code has changed.

### For the owner to decide
1. **A character can climb a ladder and come straight back down, just to cross an empty room.** This
   is a room of 20 by 20 m, with a ladder to a loft:

       {"vertices": [[0,0,0], [20,0,0], [20,20,0], [0,20,0], [0,0,3], [3,0,3], [0,3,3]],
        "triangles": [[0,1,2], [0,2,3], [4,5,6]],
        "ladders": [{"name": "loft", "bottom": [1,1,0], "top": [1,1,3]}]}

   The trip from `[3,1,0]` to `[1,3,0]` is 2.83 m over open floor. It gets this path of 10 m, with
   or without `--direct`, and every check says `passed`:

       [{"at":[3,1,0]}, {"at":[1,1,0]}, {"at":[1,1,3],"ladder":"loft"},
        {"at":[1,1,0],"ladder":"loft"}, {"at":[1,3,0]}]

   It takes a ladder whose end is on a shared edge or vertex of large triangles, which README.md
   calls clear. Here 1.4% of random trips across the room did it, or 0.8% with the ladder in the
   corner at `[0,0,0]`. It happens in a room of 8 m too. With the ladder a millimeter off the
   diagonal, none did, and the trip above is a straight line.

   Players would see this, and no document warns of it. It isn't listed as a bug only because the
   old path makes the same climb, SPEC.md says to use the same ladders as before, and NOTES.md says
   that the old module stands. Should the old search change, or may a new path leave out such a climb?
2. **Two trips in a row can take a character through a thin wall.** Two rooms meet at a wall along
   x = 4, and the east one is sealed. The trip from `[3,1,0]` to `[5,1,0]` is `unreachable`. But the
   trips from `[3,1,0]` to `[4,1,0]`, and from there to `[5,1,0]`, both pass. NOTES.md allows it,
   since an end on a wall is on whichever side suits. It matters if the game starts a trip where the
   last one ended, as at a switch on a wall. Should the line warn of such an end?

### What was tried
- About 600,000 trips on 40,000 random levels, with and without `--direct`. They had long, irregular
  triangles, holes, thin walls, doors, ladders and bumps, and two thirds were spirals that pass over
  themselves, 99 km out. Separate slow models checked what the last review hadn't:
  - The old path is the shortest by midpoints, and a new path is the shortest in its corridor.
  - A direct path that isn't straight is as long as the old path pulled tight.
  - A direct path takes each door in the old direction, and keeps no waypoint that it could lose,
    apart from those at a wall's corner or a door's post, which weren't tried.
  - Another 11,000 levels were refused, each for the right ladder and with the right reason.

  The models' corridors came from the same C module. Six trips differed, each because it had a
  second corridor that was exactly as short. About 60 more were skipped because the two corridors'
  pauses differed.
- Stairs with nearly upright risers, square on and at an angle. With risers of up to 1 m, at most 1
  trip in 2,000 kept its zigzag. Over a 3 m cliff that's 3 mm deep, at an angle, 27% did, as
  `off_floor`. README.md warns of that.
- Time: 9.7 million triangles (19 s), 200,000 trips, 200,000 ladders, 50,000 doors on one path, a
  tower of 30,000 floors, a fan of 100,000 triangles, and `--direct` on long halls with eight kinds
  of bumps and slopes. None was slow.
- Closed standard streams, a byte order mark, a file name that isn't UTF-8, huge exponents, a missing
  tmp/main.foreign, and the C module's process being killed during a run. The last stops the
  program with a panic and exit code 101, so it can't pass for a finished run.
