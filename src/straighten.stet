// Makes the new path from the old module's corridor. The string is pinned wherever the old path
// uses a door or a ladder, and each stretch between them is pulled taut by itself.
import ./funnel { Portal, pull_taut }
import ./geometry { Point }
import ./level { Level }
import ./old_module { Corridor }
import ./route { Leg, Route, pauses_in }
import ./slopes

// Returns none if the corridor is broken, so that two triangles in a row don't share an edge.
pub fn straighten(level: Level, corridor: Corridor) -> Route? {
  // Straightening moves neither end, and keeps every door and ladder in its order and its place.
  claim if result is some(route) {
    route.start == corridor.start
      and route.end() == corridor.old_route().end()
      and pauses_in(route.legs) == pauses_in(corridor.old_route().legs)
  }

  var route = Route { start: corridor.start, legs: [] }, position = corridor.start

  // These have been walked since the last pin.
  var triangles: List<Size> = [corridor.first_triangle]
  for i, step in corridor.steps {
    invariant route.start == corridor.start
    invariant position == if i == 0 { corridor.start } else { corridor.steps[i - 1].leg.to }
    invariant pauses_in(route.legs) == pauses_in(corridor.steps[..i].map(done => done.leg))

    if step.leg.move != :walk {
      walk_on(edit route, try bends(level, route.end(), triangles, position), position)
      route.legs.push(step.leg)
      triangles.clear()
    }

    if triangles.last() != step.triangle { triangles.push(step.triangle) }
    position = step.leg.to
  }

  walk_on(edit route, try bends(level, route.end(), triangles, position), position)
  route
}

fn walk_on(edit route: Route, by_way_of: [Point], to: Point) {
  claim route.start == old route.start and route.end() == to
  claim pauses_in(route.legs) == pauses_in(old route.legs)

  for point in by_way_of { route.legs.push(Leg { to: point, move: :walk }) }
  if route.end() != to { route.legs.push(Leg { to, move: :walk }) }
}

// Returns the waypoints of a taut path through the triangles, without its two ends.
fn bends(level: Level, from: Point, triangles: [Size], to: Point) -> List<Point>? {
  var portals = List<Portal>(), creases = List<Bool>()
  for i in 1..triangles.size {
    (before, after) = (triangles[i - 1], triangles[i])
    portals.push(try portal_between(level, before, after))
    creases.push(not level.triangles[before].shares_plane_with(level.triangles[after]))
  }

  slopes.drape(pull_taut(from, portals, to), portals, creases)
}

fn portal_between(level: Level, before: Size, after: Size) -> Portal? {
  Portal.at(level, try (try level.exits.get(before)).first_where(exit => exit.to == after))
}
