# Notes

## Rules that must always hold
Comments and tests cite these by number.

1. A character never leaves the walkable floor. It doesn't cross a gap, a wall or a closed door, and
   it doesn't fly over a slope or sink into one.
2. A path starts and ends exactly where its trip does.
3. A character uses the same ladders and doors as the old path, in the same order, and pauses at
   each. The old path is the old module's, less each climb that comes straight back, by the same
   ladder or a copy of it. So no path makes such a climb, and no trip loses its path because of
   that.
4. No path is longer than the old one.
5. A new path that is longer, or fails the floor check, gives way to the old one. No other does.
   That settles the trip's *usual* path, which is the one that it gets without `--direct`.
6. A new path is taut: seen from above, it's the shortest way through its corridor from pause to
   pause. `--places` may then leave it slightly less taut.
7. A ladder never takes a character past a wall or a door, or onto another floor, except by going
   from its one end to its other. Climbing it and coming straight back gets a character nowhere that
   it couldn't step to on the spot. So a level is refused for its ladders exactly when one has an
   end that's off the floor or not clear. README.md says what's clear.
8. A level in which two triangles have the same three points is always refused.
9. Rules 1 to 4 hold with `--direct` too, and no trip loses its path, or gets a longer one, because
   of it. A direct path gives way only if it's longer than the usual path, or fails the floor check.
   That's settled before `--places` rounds either one, and rounding never lengthens a direct path
   beyond the usual one, as that would be printed. If it shortens the usual one, and so leaves the
   direct path a little longer, that's still used.
10. Seen from above, and rounding aside, a direct path bends only at a pause, or around a wall's
    corner or a door's post, or at a vertex that the floor goes twice around. Until `--places`
    rounds it, it keeps no change of slope that it could do without.
11. `--places` changes nothing but the coordinates of waypoints, so it never costs a trip its line
    or changes the exit code. It moves no coordinate by more than half of the Nth place. Rules 1 to
    4, 7 and 9 hold for the waypoints as they're printed, and a waypoint is rounded unless that
    would break one of them.

## Other rules
### Levels
- The whole run is refused, with nothing printed, for an unknown field, a triangle with no area from
  above, two triangles on the same side of a shared edge, a door that isn't on a shared edge, or two
  doors on one edge.
- A triangle that's drawn twice is only reported if the triangles and doors have no other flaw, and
  before any ladder. The message names the first triangle that repeats an earlier one, and that
  earlier one. A copy with the same vertex numbers is reported as on the same side of an edge.
- A refusal for ladders names the first bad one in the file. If that one has an end off the floor,
  that's the reason given, even if its other end isn't clear.
- Names needn't be unique, so a wide door can be several edges with one name.

### A trip's ends
- An end in a doorway, on a thin wall or within 5 cm of two floors counts as being on whichever side
  or floor suits the trip, which doesn't use the door on that edge. Along the way, a character only
  changes floors by a shared edge or a ladder.
- A trip whose two ends are the same point has one waypoint.

### The old path
- Doors are free in the old search. So a character may use one edge of a wide door while it walks
  along the doorway from another.
- A route that's equally short on the old module's measure may be chosen either way, but the same
  input always gives the same output.
- Where a climb is left out, the old path walks to that end of the ladder and goes on with no pause.
  The corridor goes around that point by the fewest triangles, and never through a door. So a new
  path may still bend there, or may not touch it. `--places` may round that point.
- A ladder whose two ends are the same point is used like any other, since nothing comes back.

### The new path
- A path pauses in the middle of a door's edge, though `--places` may move that point within the
  doorway.
- A new path that's exactly as long as the old one is used. One that's longer gives way as a whole.
  It's taut from above, so on stairs it can be longer, and the whole trip then keeps its zigzag.
- If the new path gives way and the old one fails the floor check, the trip gets no path.
- A waypoint on a change of slope is rounded to 0.1 mm. A stretch that has one goes through any
  vertex that it would pass within 0.1 mm in x and y, so that the rounding can't cut that corner.

### The direct path
- Only a trip that has a usual path gets a direct one. If that gives way, `path`, `reason` and
  `waypoints` are those of the usual path.
- When the straight line is blocked, a direct path keeps the old path's side, even where the trip
  starts or ends in a doorway, on a thin wall or on two floors. So it can bend around that door's
  own post.
- A straight line can be open in two ways, as on both sides of a thin wall that it runs along. A
  direct path takes the new path's way if that's straight, and otherwise either one.
- A direct path's bends are always waypoints. A vertex that it only passes, or misses by 0.1 mm, is
  one only if the floor check needs it.
- Where a stretch of a direct path fails the floor check, `direct_length` counts all of that
  stretch's changes of slope.

### Rounding
- With `--places`, a waypoint has all three coordinates rounded, or none. If they can't all be
  rounded, the one that adds the least length goes first, or the earlier of two, until no more can.
