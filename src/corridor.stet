// The old path, and the triangles that it goes through.
import ./old_module { Answer }
import ./route { Route }

// A stretch runs from the start or a pause to the next pause or the end. Each has a list of its
// triangles here, in the order that a character enters them.
pub data Corridor { old_route: Route, stretches: List<List<Size>> }
  where stretches.size == old_route.legs.count(leg => leg.move != :walk) + 1

pub fn Corridor.of(answer: Answer) -> Corridor {
  claim result.old_route == answer.route()

  var stretches: List<List<Size>> = [[answer.first_triangle]]
  for step in answer.steps {
    if step.leg.move != :walk { stretches.push([]) }
    edit triangles = stretches[stretches.size - 1]
    if triangles.last() != step.triangle { triangles.push(step.triangle) }
  }

  Corridor { old_route: answer.route(), stretches }
}
