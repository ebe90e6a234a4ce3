# Notes

## Open questions
- **Should a ladder that ends exactly on a thin wall or in a doorway be refused?** The file can't say
  which side it's on, so it serves both. A character can then climb it from one side and come
  straight down on the other, into a sealed room or past a closed door, and the floor check passes.
  That's a hole in rule 1. Refusing such a level would close it, and its designer would have to
  move the ladder by a millimeter.
- **The old C module wasn't supplied.** oldnav/ is written here, from the spec's description. If the
  studio has its own, src/old_module.c is the one file that has to call it instead.
- **What if the old path fails the floor check too?** The spec says both that the old path takes
  over and that a path never leaves the floor. The floor wins: the trip gets no path.
- **Where in a doorway does a character pause?** In its middle, as on the old path, so that a door's
  animation lines up as it did. A path could be shorter if it used the door's edge.
- **How wide is a character?** The spec doesn't say, so it's a point, and a taut path touches
  corners. The floor has to be drawn already shrunk by the character's radius.
- **May a path leave the old corridor?** It doesn't, as the spec says. So in an empty room of many
  small triangles most paths keep a bend, and a few are over 10% longer than a beeline. Trying a
  straight line first would remove those bends.
- **Should a door cost anything in the search?** It's free. So now and then a character goes out by
  one edge of a wide door and back in by another, or uses one edge while it walks along the doorway
  from another. A cost would stop that, but would change which doors the old paths use.
- **Should only the longer stretch give way?** The whole path does, as the spec says. A path is taut
  from above, so on stairs it can be longer than the old one, and the whole trip keeps its zigzag.

## Rules that must always hold
1. A character never leaves the walkable floor. It doesn't cross a gap, a wall or a closed door, and
   it doesn't fly over a slope or sink into one.
2. A path starts and ends exactly where I asked.
3. A character uses the same ladders and doors as before, in the same order, and pauses at each.
4. No path is longer than the old one.
5. A new path that is longer, or fails the floor check, gives way to the old one. No other does.
6. A path is taut: seen from above, it's the shortest way through its corridor from pause to pause.

## Other rules
- A route that's equally short on the old module's measure may be chosen either way, but the same
  input always gives the same output.
- A trip that starts or ends exactly in a doorway, or on a thin wall, counts as being on whichever
  side suits it, and doesn't use the door on that edge. So does a ladder's end.
- An end that's within 5 cm of two floors, as near the foot of a ramp, counts as being on whichever
  suits it. Along the way, a character only changes floors by a shared edge or a ladder.
- A trip whose two ends are the same point has one waypoint.
- A new path that's exactly as long as the old one is used.
- A waypoint on a change of slope is rounded to 0.1 mm. A stretch that has one goes through any
  vertex that it would pass within 0.1 mm in x and y, so that the rounding can't cut that corner.
- A trip's own ends are never moved, even if they're a little above or below the floor.
- The whole run is refused, with nothing printed, for an unknown field, a triangle with no area from
  above, two triangles on the same side of a shared edge, a door that isn't on a shared edge, two
  doors on one edge, or a ladder with an end off the floor.
- Names needn't be unique, so a wide door can be several edges with one name.
