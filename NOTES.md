# Notes

## Open questions
- **The old C module wasn't supplied.** oldnav/ is written here, from the spec's description. If the
  studio has its own, src/old_module.c is the one file that has to call it instead.
- **What if the old path fails the floor check too?** The spec says both that the old path takes
  over and that a path never leaves the floor. The floor wins: the trip gets no path.
- **Where in a doorway does a character pause?** In its middle, as on the old path, so that a door's
  animation lines up as it did. A path could be shorter if it used the door's edge.
- **How wide is a character?** The spec doesn't say, so it's a point, and a taut path touches
  corners. The floor has to be drawn already shrunk by the character's radius.

## Rules that must always hold
1. A character never leaves the walkable floor. It doesn't cross a gap, a wall or a closed door, and
   it doesn't fly over a slope or sink into one.
2. A path starts and ends exactly where I asked.
3. A character uses the same ladders and doors as before, in the same order, and pauses at each.
4. No path is longer than the old one.
5. A new path that is longer, or fails the floor check, gives way to the old one. No other does.
6. A path is taut: seen from above, it's the shortest way through its corridor from pause to pause.

## Other rules
- A route that's equally short on the old module's measure may be chosen either way, but the same
  input always gives the same output.
