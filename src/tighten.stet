// Moves a corridor until a string that's pulled taut in it catches only on walls and doors.
//
// The corridor is only ever moved over a vertex with open floor all around it, so it passes every
// wall, hole and door on the same side as before. When no bend can slip over its vertex, there's no
// shorter way that does.
import ./chain { Chain, ring_from, undoes, vertex_on }
import ./funnel { Corner, Portal, Side, pull_taut }
import ./geometry { Point, leftness }
import ./level { Level }
import ./level/exits { Exit }

// The exits lead from a triangle that `from` is on to one that `to` is on, and so does the result.
pub fn tighten(level: Level, from: Point, take exits: List<Exit>, to: Point) -> List<Exit> {
  loop {
    corners = pull_taut(from, exits.map(exit => Portal.at(level, exit)), to)
    var moved = List<Exit>(), done = 0, i = 1
    while i < corners.size - 1 {
      (before, after) = (corners[i - 1], corners[i + 1])
      if slip(level, exits, before, corners[i], after) is some(piece) {
        join(edit moved, exits[done..before.portals_passed])
        join(edit moved, piece)
        done = after.portals_passed
        i += 1  // The next bend held this one's end, so it waits for the next round.
      }

      i += 1
    }

    if done == 0 { return exits }
    join(edit moved, exits[done..])
    exits = moved
  }
}

fn join(edit exits: List<Exit>, more: [Exit]) {
  for exit in more {
    if exits.last() is some(last) and undoes(last, exit) { exits.pop() } else { exits.push(exit) }
  }
}

// The line between the corners on either side of a bend, and the side that the bend's vertex is on.
data Chord { from: Point, to: Point, side: Side }

// How far a vertex is from the chord, toward the bend, on a scale of the chord's own.
fn Chord.depth(self, level: Level, vertex: Size) -> Int {
  -@side.sign * leftness(@from, @to, level.blueprint.vertices[vertex])
}

// Returns new exits for the way from `before` to `after`, or none if the bend between them holds.
fn slip(level: Level, exits: [Exit], before: Corner, bend: Corner, after: Corner) -> List<Exit>? {
  exit = exits[bend.portals_passed]
  side: Side = if level.blueprint.vertices[exit.left] == bend.point { :left } else { :right }
  if ring_from(level, exit, side) is none { return none }

  piece = exits[before.portals_passed..after.portals_passed]
  chord = Chord { from: before.point, to: after.point, side }
  var chain = Chain(piece)
  if chord.depth(level, vertex_on(exit, side)) > 0 {
    if not sweep(level, edit chain, chord) { return none }
  } else {
    // The string turns right around, so it has to be unwound first.
    detour = try chain.detour(level, bend.portals_passed - before.portals_passed + 1, side)
    if detour.exits.size > 1 { return none }
    chain.follow(detour)
  }

  chain.exits()
}

// Cuts the bend off along a line that's parallel to the chord, and brings that line in until it
// gets to the chord, a wall or a door. Returns whether the corridor was moved at all.
//
// Slipping over just the bend's own vertex would get there too, but would take a round of the whole
// corridor for every few vertices of a wide floor.
fn sweep(level: Level, edit chain: Chain, chord: Chord) -> Bool {
  var queue = Heap<(Int, Size)>(), queued = 0, has_moved = false
  loop {
    // The line comes to a vertex along an edge from a deeper one.
    for slot in queued..chain.next_number() {
      exit = chain.exit_at(slot) else continue
      depth = chord.depth(level, vertex_on(exit, chord.side))
      if 0 < depth < chord.depth(level, vertex_on(exit, chord.side.other())) {
        queue.push((depth, slot), (a, b) => a > b)
      }
    }

    queued = chain.next_number()
    (depth, slot) = queue.pop((a, b) => a > b) else break
    if chain.exit_at(slot) is none { continue }
    detour = chain.detour(level, slot, chord.side) else break

    // If the floor goes twice around a vertex, the other way can be the longer one.
    if detour.exits.any(exit => chord.depth(level, vertex_on(exit, chord.side)) > depth) { break }
    chain.follow(detour)
    has_moved = true
  }

  has_moved
}
