# Notes

## Rules that must always hold
1. A character never leaves the walkable floor. It doesn't cross a gap, a wall or a closed door, and
   it doesn't fly over a slope or sink into one.
2. A path starts and ends exactly where I asked.
3. A character uses the same ladders and doors as the old path, in the same order, and pauses at
   each. The old path is the old module's, less the climbs that rule 13 leaves out.
4. No path is longer than the old one.
5. A new path that is longer, or fails the floor check, gives way to the old one. No other does.
   That settles the path that a trip gets without `--direct`.
6. A new path is taut: seen from above, it's the shortest way through its corridor from pause to
   pause. `--places` may then leave it slightly less taut.
7. A ladder never takes a character past a wall or a door, or onto another floor, except by going
   from its one end to its other. Climbing it and coming straight back gets a character nowhere that
   it couldn't step to on the spot.
8. A level is refused for its ladders exactly when one has an end that's off the floor or not clear.
   README.md says what's clear.
9. Rules 1 to 4 hold with `--direct` too, and no trip loses its path, or gets a longer one, because
   of it. A direct path gives way only if it's longer than the path that the trip gets without the
   option, or fails the floor check. That's settled before `--places` rounds either one, and
   rounding never lengthens a direct path beyond the other one, as that would be printed. If it
   shortens the other one, and so leaves the direct path a little longer, that's still used.
10. Seen from above, and rounding aside, a direct path bends only at a pause, or around a wall's
    corner or a door's post, or at a vertex that the floor goes twice around. Until `--places`
    rounds it, it keeps no change of slope that it could do without.
11. Without `--places`, or with `--places 4`, no waypoint is moved. The option changes nothing in a
    line but the coordinates of its waypoints, and moves none by more than half of the Nth place.
12. Rules 1 to 4 and 7 hold for the waypoints as they're printed, with `--places` too. A waypoint is
    rounded unless that would break one of them, or rule 9. No rule bends to save space.
13. No path climbs a ladder only to come straight back, by that ladder or a copy of it, and no trip
    loses its path because of that.
14. A level in which two triangles have the same three points is always refused.
15. `--places` never costs a trip its line. A run prints as many lines, and has the same exit code,
    with the option as without it.

## Other rules
- The module in oldnav/ stands as the old module.
- Doors are free in its search. So a character may use one edge of a wide door while it walks along
  the doorway from another.
- Where a climb is left out, the corridor goes around the ladder's end by the fewest triangles, and
  never through a door. So a new path may still bend there. `--places` may round that point.
- A ladder whose two ends are the same point is used like any other, since nothing comes back.
- If the old path fails the floor check too, the trip gets no path.
- A character is a point, so a taut path touches corners. It pauses in the middle of a door's edge,
  though `--places` may move that point within the doorway.
- A path that's longer gives way as a whole. A path is taut from above, so on stairs it can be
  longer than the old one, and the whole trip then keeps its zigzag.
- A new path stays in the old corridor, even where a straight line is open.
- A route that's equally short on the old module's measure may be chosen either way, but the same
  input always gives the same output.
- A trip that starts or ends exactly in a doorway, or on a thin wall, counts as being on whichever
  side suits it, and doesn't use the door on that edge.
- A trip's end that's within 5 cm of two floors, as near the foot of a ramp, counts as being on
  whichever suits it. Along the way, a character only changes floors by a shared edge or a ladder.
- A trip whose two ends are the same point has one waypoint.
- A new path that's exactly as long as the old one is used.
- A waypoint on a change of slope is rounded to 0.1 mm. A stretch that has one goes through any
  vertex that it would pass within 0.1 mm in x and y, so that the rounding can't cut that corner.
- A stretch of a direct path is the straight line whenever the floor leads along it. Otherwise it's
  the old path pulled tight, with only walls, holes and doors to catch it.
- When the straight line is blocked, a direct path keeps the old path's side, even where the trip
  starts or ends in a doorway, on a thin wall or on two floors. So it can bend around that door's
  own post.
- A level is accepted if its floor goes twice around a vertex and then joins up, passing through
  itself. A direct path may bend at that vertex, though no wall is there.
- A direct path goes through each door in the old path's direction. Any other door is a wall to it.
- A straight line can be open in two ways, as on both sides of a thin wall that it runs along. A
  direct path takes the new path's way if that's straight, and otherwise either one.
- A direct path's bends are always waypoints. A vertex that it only passes, or misses by 0.1 mm, is
  one only if the floor check needs it.
- Where a stretch of a direct path fails the floor check, `direct_length` counts all of that
  stretch's changes of slope.
- A direct path that's exactly as long as the trip's other path is used.
- A trip's own ends are never moved, even if they're a little above or below the floor.
- With `--places`, a waypoint has all three coordinates rounded, or none. If they can't all be
  rounded, the one that adds the least length goes first, or the earlier of two, until no more can.
- The whole run is refused, with nothing printed, for an unknown field, a triangle with no area from
  above, two triangles on the same side of a shared edge, a door that isn't on a shared edge, two
  doors on one edge, or a ladder with an end that's off the floor or not clear.
- A triangle that's drawn twice is only reported if the triangles and doors have no other flaw, and
  before any ladder. A copy with the same vertex numbers is reported as on the same side of an edge.
- A refusal for ladders names the first bad one in the file. If that one has an end off the floor,
  that's the reason given, even if its other end isn't clear.
- Names needn't be unique, so a wide door can be several edges with one name.
