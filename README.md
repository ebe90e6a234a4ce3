# straighten

Finds straight paths for game characters. The old C module, in oldnav/, finds a corridor of floor
triangles for each trip and joins the midpoints of their shared edges, which zigzags. This command
keeps that corridor, and pulls the path taut through it with the funnel algorithm, pausing at
ladders and doors. A new path that's longer, or fails the floor check, gives way to the old one.
With `--direct`, characters also cross open floor in a straight line. With `--places`, the waypoints
have shorter numbers.

## Running it
Building needs a C compiler. Keep the folder tmp/main.foreign, which has the C module, beside the
program.

    stet build
    tmp/main demo/house.json demo/trips.json

It prints a line of JSON for each trip. The second is this, spread out:

    {"trip":"to bed","path":"new","old_length":25.4792,"new_length":22.9285,
     "floor_check":{"old":"passed","new":"passed"},
     "waypoints":[{"at":[1,1,0]},{"at":[12,3,0]},{"at":[12,3,0],"door":"kitchen door"},
       {"at":[15.5,1,0]},{"at":[15.5,1,3],"ladder":"loft ladder"},{"at":[13,5,3]}]}

A waypoint that names a door or a ladder is reached by using it. Any other is reached by walking in
a straight line, so there's one wherever the floor's slope changes. Lengths include slopes and
ladders.

| `path` | `reason` |
|-|-|
| `direct` | None. This takes `--direct`. |
| `new` | |
| `old` | The new path was `longer` or `off_floor`. Only a bug gives `wrong_endpoints`, `wrong_links` or `broken_corridor`. |
| `none` | `start_off_floor`, `end_off_floor` or `unreachable`. Only a bug gives `no_safe_path`. |

It exits with 0 if every trip has a path, 1 if some trip has none, 2 for bad input and 3 if output
was lost.

## Direct paths
    tmp/main --direct demo/house.json demo/trips.json

Each trip that has a path then gets a third one, which may leave the old corridor. It uses the same
doors and ladders, in the same order and direction, and pauses at the same points.

- From one pause to the next it's a straight line, seen from above, if the floor leads along that
  line. Otherwise it's the old path pulled tight, with only walls, holes and doors to catch it. A
  door that it doesn't use is a wall to it, even in open floor.
- It has a waypoint on a change of slope only where the floor check needs one. So a 5 cm bump in a
  flat floor gets none, and a character can be up to 5 cm above or below the floor.
- It's used if it passes the floor check, and is no longer than the path that the trip gets without
  the option. Otherwise, as when the line climbs a rock, `path`, `reason` and `waypoints` are just
  as without the option.

Either way, the line has its length and its verdict:

    {"trip":"across the hall","path":"direct","old_length":11.434,"new_length":10,
     "direct_length":10,"floor_check":{"old":"passed","new":"passed","direct":"passed"},
     "waypoints":[{"at":[1,1,0]},{"at":[11,1,0]}]}

**It isn't always the shortest way.** When the straight line is blocked, the old module still picks
the side of each pillar, and it may pick the longer one. It still picks the doors and ladders too.
A floor that goes twice around a vertex, passing through itself, can catch a path at that vertex.

On a grid of a million triangles, flat or hilly, the option adds about 0.02 seconds to a random
trip.

## Shorter numbers
    tmp/main --places 2 demo/house.json demo/trips.json

`--places N` rounds each waypoint's x, y and z to N decimal places, where N is 1, 2, 3 or 4. A tie
goes away from zero. With 4, the output is the same as without the option.

    {"trip":"up the ramp","path":"new","old_length":18.4826,"new_length":12.638,
     "floor_check":{"old":"passed","new":"passed"},
     "waypoints":[{"at":[11,5,0]},{"at":[6,6,0]},{"at":[5.43,10,2]},{"at":[5,13,2]}]}

Rounding comes last, and applies to whichever path is printed. No waypoint is added or dropped, so
two in a row can be the same point. Every other field describes the paths before rounding. A run
prints as many lines, and has the same exit code, as without the option.

**Some waypoints keep their digits,** because the game follows the numbers as they're printed:
- A trip's two ends, and those of any ladder that it climbs.
- Any whose rounding would take the path off the floor, through a wall or out of a doorway.
- Any whose rounding would make the path longer than `old_length`. That can be many of them if
  the path is the old one, or barely shorter.
- On a direct path, any whose rounding would make it longer than it was, and longer than the path
  that the trip gets with `--places` alone.

On hilly grids, two places made the output 15% smaller, or 11 to 14% with `--direct`. One place
saved up to 24%, but 5% of the waypoints kept their digits, or over 20% with `--direct`. The time
that it takes grows roughly in step with the path. It added up to a second to hard paths of 100,000
to 200,000 waypoints, and too little to measure to a random trip on a million triangles.

## Input
[demo/house.json](demo/house.json) is a level, and [demo/trips.json](demo/trips.json) a list of
trips. Give `-` for the trips to read them from standard input.

- A point is `[x, y, z]` in meters, and z is up. It has at most three decimal places, and each
  coordinate is within 100 km of zero.
- A triangle is three positions in `vertices`, counted from 0. Characters can walk between two
  triangles that share two vertex numbers. Every other edge is a wall.
- A door stands on one shared edge. A ladder joins two points on the floor, and works both ways.
- A point is on the floor if it's within 5 cm above or below a triangle, edges included.
- A character is a point, so draw the floor already shrunk by its radius.

A level is refused if two triangles have the same three points, in any order, whatever their vertex
numbers. The message names the first triangle that repeats an earlier one, and that earlier one.
**Floors that overlap in any other way are accepted,** such as a copy that's a millimeter higher or
is cut into other triangles. A trip that starts and ends on both can use either, so a door on just
one of them stops nobody.

Both ends of every ladder have to be *clear*, or the level is refused, even if no trip uses that
ladder. An end is clear if all the triangles that it's on can be reached from each other, using only
those triangles, over shared edges that have no door.

- It's clear inside one triangle, on an ordinary shared edge or vertex, on the floor's outer rim and
  at the free tip of a thin wall.
- It isn't clear on a thin wall, in a doorway, at a door's post where walls close the way around,
  where rooms touch only at a corner, or within 5 cm of two floors. The file can't say which side is
  meant, and it doesn't help that the two are joined somewhere else.

Moving the ladder's end onto one side cures it. Beside a wall or a door, a millimeter is enough.
Between two floors, put it more than 5 cm from the other one.

The old search can climb a ladder and come straight back, just to get to another triangle at its
end. Such a climb, by one ladder or two with the same ends, is left out of all of a trip's paths.
The old path walks to that end of the ladder and goes on from there with no pause, and the other
paths needn't touch it.

**Keep a trip's ends a millimeter off any thin wall.** An end that's on one counts as being on
either side. So two trips in a row can cross that wall, if the first ends on it and the second
starts there.

**A character can take doors and ladders that it doesn't need.** The old search measures by
midpoints, and every path keeps its doors and ladders. So a trip can go through a wide door and
back, or up one ladder and down another, where open floor is shorter.

A new path is taut within its corridor, which the old module chooses by midpoints. So in an empty
room of small triangles most paths keep a bend, and a few are over 10% longer than a beeline. On a
flat grid, the old paths were 19% longer than a beeline, and the new ones 2%. A level of a million
triangles loads in 3 seconds and takes 550 MB, and a random trip in it takes about a tenth of a
second, nearly all of it in the old search.

## What's proved
A path is *walkable* if a character can follow it over the triangles of the level's file. It stays
within 5 cm of one triangle at a time, at every point of each line. It changes triangles only on an
edge that the two share, and if that edge has a door, only by pausing in that doorway. It climbs a
ladder from one end to the other, and may step off onto any triangle that's there.
[src/walkable.stet](src/walkable.stet) has the exact words.

A walkable path may start and end on any triangle that's there. So if a trip's end is on a thin wall
or in a doorway, either side counts. If it's on two floors that overlap, either floor counts.

- The level has just the file's triangles, doors and ladders, and the trips just the file's names
  and ends. This starts from what Stet's JSON reader returns.
- No level is accepted in which two triangles have the same three points. If it's refused for that,
  the two that are chosen are the first triangle that repeats an earlier one, and that one.
- A level is only accepted if every ladder's ends are on the floor and clear. If it's refused for a
  ladder, that's the first bad one, and the reason that's chosen is true of it, with an end off the
  floor coming first.
- A ladder takes a character nowhere but to its other end. At both ends, the character could step
  across to any triangle that's there, without moving or using a door. So climbing it and coming
  straight back gets a character nowhere that it couldn't step to on the spot.
- Leaving out such climbs keeps every door. If the C module's path is walkable and has the right
  ends, the trip still gets a path. One that has no such climb is left just as it is.
- No path that's chosen climbs a ladder and then, at its next pause, climbs back by that ladder or a
  copy of it.
- The floor check passes every walkable path, and no other.
- The new path and the direct one keep the old path's two ends, and each door and ladder in its
  order and its place.
- A trip is refused as off the floor exactly when an end is. Otherwise the C module is asked once,
  about those two ends, and the trip is `unreachable` only if it finds no way.
- `--places` changes nothing but the coordinates of the printed path's waypoints. Each waypoint is
  either left alone or rounded to the nearest, with ties away from zero. With four places, nothing
  changes. That it rounds all the waypoints it can is only tested.
- Rounding a trip's path never panics, unless the path is too long to measure, which takes billions
  of waypoints. That rounding comes to an end is only tested.
- A trip's line has its name, says whether the direct path, the new one, the old one or none was
  chosen, and has that path's waypoints in order, with the names of their doors and ladders. Each
  coordinate is a float within a thousandth of a millimeter of the true one. It has each path's own
  length and floor check, from before `--places`, and the reason that was chosen.
- Unless output is lost, as many lines are printed as there are trips, and the program can tell
  whether any was left without a path.

These are checked on every trip, and it's proved that no path is chosen without them, whatever the
C module answers. All but the last are about the paths before `--places` rounds them.
- The path is walkable, and starts and ends exactly where the trip does.
- It pauses at the same doors and ladders as the old path, in order, and measures no longer, to
  0.1 mm.
- If the old path is walkable and has the right ends, the trip gets a path. Without `--direct`,
  that's the new one whenever straightening gives one that's walkable and no longer, and otherwise
  the old one. The reason that's chosen for giving way is a true one.
- No trip gains or loses a path because of `--direct`, or gets one that measures longer. The direct
  path is used whenever one is made that's walkable and no longer, and otherwise the trip keeps the
  path that it gets without the option.
- After `--places`, the path is still walkable, has the same two ends and measures no longer than
  `old_length`. It uses the same doors and ladders in order, though a pause may move within its
  doorway. Rounding only lengthens a direct path if it's then no longer than the other one, rounded.

Rounding can also shorten that other path. So with `--places`, a trip's printed path can be a few
centimeters longer with `--direct` than without it.

The proofs are about runs that finish, and don't rule out a slow run, or a panic outside rounding.

## What's only tested
- The C module is given the level, and finds the shortest way by midpoints whenever there is a way.
  Its path is walkable, has the right ends and pauses in the middle of each door. So it's only
  tested that every trip which could have a path gets one. The module runs in a sandbox.
- Turning the module's answer into the old path that the proofs speak of, and that a path which
  loses a climb keeps all of its other waypoints and ladders.
- Straightening gives a path, which is the shortest through its corridor, seen from above, and
  follows the slopes. On a sheer slope or a sliver of a triangle, rounding a waypoint to 0.1 mm can
  put it off the floor, and the old path is then used.
- A direct path is made, has the shape that's described above, goes through each door in the old
  path's direction, and keeps no change of slope that it could do without. Rounding can put it off a
  sheer slope too, and it then gives way.
- `--places` rounds every waypoint when that breaks no rule, and otherwise leaves none that could be
  rounded by itself. It's timed on halls of 8,000 cells.
- Measuring a path's length. The proofs about "longer" take that measure as it is.
- Which files are refused for anything but their ladders or a triangle that's drawn twice, which
  kind of flaw comes first, that a good level is accepted, and the wording of each refusal.
- Turning a length into meters, and that each number has exactly the right digits.
- The command reads `--direct` and `--places`, prints each trip's own line in order, and exits with
  the right code.

The random levels have holes, thin walls, doors, ladders, hills, a ramp that passes over the floor,
shelves that tempt a needless climb, storeys 7 cm apart, ends up to 5 cm off the floor, and
coordinates out to both limits. They're run from their files to the printed lines, and judged by a
slow model that shares none of the program's geometry. Other random trips pass within 0.2 mm of a
corner, on bumpy floors at any angle. Direct paths are tried on all of these, and on wide floors
with few walls. Their shape is compared with a slow model of a string, which shares the funnel with
the program. `--places` is also tried on hills where trips and ladders end on round numbers.
