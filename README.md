# straighten

Finds straight paths for game characters. The old C module, in oldnav/, finds a corridor of floor
triangles for each trip and joins the midpoints of their shared edges, which zigzags. This command
keeps that corridor, and pulls the path taut through it with the funnel algorithm, pausing at
ladders and doors. A new path that's longer, or fails the floor check, gives way to the old one.

## Running it
Building needs a C compiler. Keep the folder tmp/main.foreign, which has the C module, beside the
program.

    stet build
    tmp/main demo/house.json demo/trips.json

It prints a line of JSON for each trip. The second is this, spread out:

    {"trip":"to bed","path":"new","old_length":25.4792,"new_length":22.9285,
     "floor_check":{"old":"passed","new":"passed"},
     "waypoints":[{"at":[1,1,0]},{"at":[12,3,0]},{"at":[12,3,0],"door":"kitchen door"},
       {"at":[15.5,1,0]},{"at":[15.5,1,3],"ladder":"loft ladder"},{"at":[13,5,3]}]}

A waypoint that names a door or a ladder is reached by using it. Any other is reached by walking in
a straight line, so there's one wherever the floor's slope changes. Lengths include slopes and
ladders.

| `path` | `reason` |
|-|-|
| `new` | |
| `old` | The new path was `longer` or `off_floor`. Only a bug gives `wrong_endpoints`, `wrong_links` or `broken_corridor`. |
| `none` | `start_off_floor`, `end_off_floor` or `unreachable`. Only a bug gives `no_safe_path`. |

It exits with 0 if every trip has a path, 1 if some trip has none, 2 for bad input and 3 if output
was lost.

## Input
[demo/house.json](demo/house.json) is a level, and [demo/trips.json](demo/trips.json) a list of
trips. Give `-` for the trips to read them from standard input.

- A point is `[x, y, z]` in meters, and z is up. It has at most three decimal places, and each
  coordinate is within 100 km of zero.
- A triangle is three positions in `vertices`, counted from 0. Characters can walk between two
  triangles that share two vertex numbers. Every other edge is a wall.
- A door stands on one shared edge. A ladder joins two points on the floor, and works both ways.
- A point is on the floor if it's within 5 cm above or below a triangle, edges included.
- A character is a point, so draw the floor already shrunk by its radius.

A path is taut within its corridor, which the old module chooses by midpoints. So in a room of many
small triangles it can keep a slight bend. On a flat grid, the old paths were 19% longer than a
beeline, and the new ones 2%. A level of a million triangles loads in 3 seconds and takes 550 MB,
and a random trip in it takes about a tenth of a second, nearly all of it in the old search.

## What's proved
- If a path passes the floor check, every point of it is on the floor, except while it climbs one
  of the level's ladders from end to end. That covers the whole of each line, and not just samples.
- Straightening keeps the old path's two ends, and its doors and ladders in their order.

These are checked on every trip, and it's proved that no path is chosen without them, whatever the
C module answers:
- The path passes the floor check, and starts and ends exactly where the trip does.
- It has the same doors and ladders as the old path, in order, and measures no longer, to 0.1 mm.
- A new path that meets those is always used. Any other gives way to the old one, unless that has
  the wrong ends or fails the floor check too.

## What's only tested
- The C module finds the shortest way by midpoints, whenever there is a way. It runs in a sandbox.
- The new path is the shortest through its corridor, seen from above.
- The floor check accepts good paths, and refuses one that goes through a wall with no thickness,
  or through a door without pausing.
- Measuring a path's length, and listing its doors and ladders.
- Reading the files, building the level's triangles from them, and printing the chosen path.
