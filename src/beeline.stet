// Finds out whether the floor leads along a straight line, as seen from above.
import ./level { Level }
import ./old_module { Spot }
import ./span { Span, span_on }

// A triangle that the line leads into, the part of the line that's left on it, and the visit that
// came before.
data Visit { triangle: Size, span: Span, previous: Size? }

// Returns a run of triangles under the line, from one of the start's to one of the goal's. It's
// none if a wall, a gap or a door is in the way, or if the line ends up on another floor.
//
// This has to be a search, since a line that meets a vertex or runs along a wall can go on by
// either side.
pub fn triangles_along(level: Level, start: Spot, goal: Spot) -> List<Size>? {
  (from, to) = (start.point.flattened(), goal.point.flattened())
  goals = Set.of(goal.triangles)
  var visits = List<Visit>(), reached = Map<Size, Span>()
  for triangle in start.triangles {
    span = span_on(level.triangles[triangle].flattened(), from, to) else continue
    visits.push(Visit { triangle, span, previous: none })
    reached[triangle] = span
  }

  var done = 0
  while visits.get(done) is some(visit) {
    if goals.has(visit.triangle) { return way_to(visits, done) }

    for exit in level.exits[visit.triangle] {
      if exit.door is not none { continue }
      whole = span_on(level.triangles[exit.to].flattened(), from, to) else continue
      span = whole.entered_from(visit.span) else continue
      if reached.get(exit.to) is some(known) and known.first.is_at_most(span.first) { continue }
      visits.push(Visit { triangle: exit.to, span, previous: done })
      reached[exit.to] = span
    }

    done += 1
  }

  none
}

fn way_to(visits: [Visit], last: Size) -> List<Size> {
  var triangles = List<Size>(), next: Size? = last
  while next is some(at) {
    triangles.push(visits[at].triangle)
    next = visits[at].previous
  }

  triangles.reversed()
}
