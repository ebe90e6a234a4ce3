# straighten

This command finds straight walking paths for game characters. You give it a level and a list of
trips, and it prints the waypoints of each trip.

The old C module, in oldnav/, finds a corridor of floor triangles and joins the midpoints of their
shared edges, so its *old path* zigzags. This command pulls that path taut inside the same corridor,
and still pauses at the same doors and ladders. If that *new path* is longer, or fails an
independent floor check, the trip keeps the old one.

## An example
A level is a floor made of triangles, with any doors and ladders. This one is an L-shaped hall, with
a closet behind a door at its east end. Save it as level.json.

```json
{
  "vertices": [[0,0,0], [6,0,0], [6,2,0], [2,2,0], [2,6,0], [0,6,0], [8,1,0]],
  "triangles": [[0,1,2], [0,2,3], [0,3,5], [3,4,5], [1,6,2]],
  "doors": [{"name": "closet", "edge": [1,2]}]
}
```

A trip goes from one point on the floor to another. Save these as trips.json.

```json
[
  {"name": "round the corner", "from": [5,1,0], "to": [1,5,0]},
  {"name": "into the closet", "from": [1,1,0], "to": [7,1,0]}
]
```

Then build the program, which needs a C compiler, and run it.

```sh
stet build
tmp/main level.json trips.json
```

It prints one line of JSON for each trip.

```json
{"trip":"round the corner","path":"new","old_length":8,"new_length":6.3246,"floor_check":{"old":"passed","new":"passed"},"waypoints":[{"at":[5,1,0]},{"at":[2,2,0]},{"at":[1,5,0]}]}
{"trip":"into the closet","path":"new","old_length":6,"new_length":6,"floor_check":{"old":"passed","new":"passed"},"waypoints":[{"at":[1,1,0]},{"at":[6,1,0]},{"at":[6,1,0],"door":"closet"},{"at":[7,1,0]}]}
```

The first trip now bends only at the corner, and the second pauses in the middle of the door.
[demo/](demo/) has a larger level, with a ladder and a ramp. Give `-` for the trips to read them
from standard input. If you move the program, keep the folder main.foreign beside it.

## Reading the output
A waypoint that names a door or a ladder is reached by using it. Any other is reached by walking in
a straight line, so there's one wherever the floor's slope changes. Lengths are in meters, and
include slopes and ladders.

| `path` | Meaning |
|-|-|
| `new` | The trip gets the new path. |
| `direct` | It gets the direct path, which `--direct` asks for. |
| `old` | It keeps the old path, for the `reason` that the new one was `longer` or `off_floor`. |
| `none` | It has no path, and the `reason` is `start_off_floor`, `end_off_floor` or `unreachable`. |

Only a bug gives the reasons `wrong_endpoints`, `wrong_links`, `broken_corridor` or `no_safe_path`.

The program exits with 0 if every trip has a path, 1 if some trip has none, 2 for bad input and 3 if
output was lost.

## Drawing a level
### The format
- A point is `[x, y, z]` in meters, and z is up. Each coordinate has at most three decimal places,
  and is within 100 km of zero.
- A triangle is three positions in `vertices`, counted from 0. Characters can walk between two
  triangles that share two vertex numbers. Every other edge is a wall.
- A point is on the floor if it's within 5 cm above or below a triangle, edges included.
- A door stands on one shared edge.
- A ladder joins two points on the floor, and works both ways. Write it as
  `"ladders": [{"name": "loft", "bottom": [1,1,0], "top": [1,1,3]}]`.

### What's refused
A level with a flaw is refused as a whole, and the message says where the flaw is. Besides mistakes
in the format, there are two to watch for.

- **No two triangles may have the same three points,** in any order, whatever their vertex numbers.
- **Both ends of every ladder have to be clear.** An end is *clear* if all the triangles that it's
  on can be reached from each other, using only those triangles, over shared edges that have no
  door. So it may be on an ordinary edge or vertex, on the floor's rim or at the free tip of a thin
  wall. It may not be on a thin wall, in a doorway, at a door's post where walls close the way
  around, where rooms touch only at a corner, or within 5 cm of two floors. Move it a millimeter off
  the wall or door, or more than 5 cm from the other floor.

### Warnings for the designer
- **A character is a point,** so draw the floor already shrunk by its radius.
- **Floors that overlap are accepted,** unless a triangle is an exact copy. A trip that starts and
  ends on both can use either, so a door on just one of them stops nobody.
- **Keep a trip's ends a millimeter off any thin wall.** An end that's on one counts as being on
  either side, so two trips in a row can cross the wall there.
- **A character can take doors and ladders that it doesn't need,** because the old search measures
  by midpoints. It can go through a wide door and back, or up one ladder and down another. Only a
  climb that comes straight back is left out.
- **A new path stays in the old corridor.** In an empty room of small triangles most paths keep a
  bend, and a few are over 10% longer than a beeline. `--direct` cures that.
- **A sheer slope or a sliver of a triangle can bring back a trip's zigzag.** Waypoints are rounded
  to 0.1 mm, which there can put a new or a direct path off the floor.

## Options
### `--direct`
This gives each trip a third path, which may leave the old corridor. It uses the same doors and
ladders, in the same direction, and pauses at the same points. Between pauses it's a straight line,
seen from above, if the floor leads that way. Otherwise it's the old path pulled tight around walls,
holes and the doors that it doesn't use. It ignores bumps that the floor check allows, so a
character can be up to 5 cm off the floor.

The direct path is used if it passes the floor check and is no longer than the *usual path*, which
the trip gets without the option. Either way, the line gains its `direct_length` and its verdict.
**It isn't always the shortest way,** since the old module still picks the doors, the ladders and
the side of each pillar that's in the way. A floor that goes twice around a vertex can also catch it
there.

### `--places N`
This shortens the output by rounding the waypoints to N decimal places, from 1 to 4, with ties going
away from zero. Four is the default, and moves nothing. No waypoint is added or dropped, so two in a
row can be the same point, and the other fields describe the paths before rounding.

**Some waypoints keep their digits,** because the game follows the numbers as they're printed. Those
are the ends of the trip and of its ladders, and any whose rounding would make the path unsafe or
too long. With `--places`, adding `--direct` can lengthen a printed path by a few centimeters.

## Speed
A level of a million triangles loads in about 3 seconds and takes 550 MB. A random trip in it takes
about a tenth of a second, and neither option adds much. `--places` can add a second to a path of
over 100,000 waypoints.

## What's proved
A path is *walkable* if a character that follows it is always within 5 cm of a triangle, except on a
ladder. It changes triangles only over a shared edge, pausing in any door that's there, or by
climbing a ladder from end to end. It may start and end on any triangle that's at the trip's ends.
[src/walkable.stet](src/walkable.stet) has the exact words.

These rules are checked on every trip as the program runs. It's proved that no path is chosen
without them, whatever the C module answers.
- The path is walkable, and starts and ends exactly where the trip does.
- It uses the old path's doors and ladders in order, and measures no longer, to 0.1 mm.
- Both of those still hold after `--places`, though a pause may move within its doorway.

These are proved too:
- The floor check passes every walkable path, and no other.
- The level and the trips are just those that Stet's JSON reader found in the files.
- No level is accepted that has a triangle drawn twice, or a ladder's end that's off the floor or
  not clear. A refusal for one of those picks the first such triangle or ladder, and a true reason.
- A ladder takes a character nowhere but to its other end, and no chosen path climbs one only to
  come straight back. Leaving out such a climb loses no door.
- A trip is refused as off the floor exactly when an end is, and as `unreachable` only if the C
  module finds no way. If the module's path is walkable and has the right ends, the trip gets a
  path.
- Such a trip keeps its old path only if no new one was made that's walkable and no longer, and the
  reason is true. A direct path is used whenever one is made that's walkable and no longer than the
  usual one. No trip gains or loses a path because of it, and before rounding, none gets a longer
  one.
- `--places` changes only waypoints, and each is left alone or rounded to the nearest. It lengthens
  a direct path no further than the usual one, rounded. It never panics, short of billions of
  waypoints.
- A trip's report has its name, which path was chosen and why, that path's waypoints, and each
  path's length and verdict. Unless output is lost, there are as many lines as trips.

The proofs are about runs that finish. They don't rule out a slow run, or a panic outside rounding.

## What's only tested
- The C module finds the shortest way by midpoints whenever there is a way, its path is walkable,
  and its answer is read correctly. So it's only tested that every trip which could have a path gets
  one.
- A path that loses a climb keeps its other waypoints and ladders.
- A new path is made, follows the slopes, and is the shortest in its corridor, seen from above.
- A direct path is made, has the shape that's described above, and keeps no change of slope that it
  could do without.
- `--places` comes to an end, and rounds every waypoint that it can.
- Lengths are measured correctly. The proofs about "longer" take that measure as it is.
- Good levels are accepted, other flaws are refused, and each refusal has the right words.
- The command reads its options, prints each trip's own line in order with the right digits, and
  exits with the right code.

Most of these are tried on random levels with holes, thin walls, doors, ladders, hills and
overlapping floors, and judged by slow models. `stet prove` runs the proofs, and
`stet test --scripts` runs the tests. [NOTES.md](NOTES.md) lists the rules, and
[AGENTS.md](AGENTS.md) says where the code and the tests for each are.
