// The floor check. It follows a route over the level, and knows nothing of the corridor, the funnel
// or the C module, so it doesn't share their mistakes.
//
// It keeps the triangles that the character may be standing on, and not just its position. So a
// waypoint on a thin wall, or where two rooms touch at a corner, is no way to the other side.
import ./geometry { Point }
import ./level { Level }
import ./route { Leg, Route }
import ./span { Span, span_on }

pub fn passes(level: Level, route: Route) -> Bool {
  var standing = level.triangles_under(route.start), from = route.start
  for leg in route.legs {
    standing = after_leg(level, standing, from, leg)
    from = leg.to
  }

  not standing.is_empty()
}

// Returns the triangles that the character is on after the leg, and none if it can't be done.
fn after_leg(level: Level, standing: [Size], from: Point, leg: Leg) -> List<Size> {
  if standing.is_empty() { return [] }

  match leg.move {
    :walk => after_walk(level, standing, from, leg.to)
    :door(door) => if leg.to == from { after_door(level, standing, door, from) } else { [] }
    :ladder(number) => {
      ladder = level.blueprint.ladders.get(number) else return []
      is_up = from == ladder.bottom and leg.to == ladder.top
      is_down = from == ladder.top and leg.to == ladder.bottom
      if is_up or is_down { level.triangles_under(leg.to) } else { [] }
    }
  }
}

fn after_door(level: Level, standing: [Size], door: Size, doorway: Point) -> List<Size> {
  standing
    .flat_map(triangle => level.exits[triangle].filter(exit => exit.door == door))
    .map(exit => exit.to)
    .filter(triangle => level.triangles[triangle].holds(doorway))
}

// Spreads from triangle to triangle over open edges, wherever the line is on both at once.
fn after_walk(level: Level, standing: [Size], from: Point, to: Point) -> List<Size> {
  var reached = List<(Size, Span)>(), seen = Set.of(standing)
  for triangle in standing {
    span = span_on(level.triangles[triangle], from, to) else panic("the line starts on it")
    reached.push((triangle, span))
  }

  var arrived = List<Size>()
  while reached.pop() is some((triangle, span)) {
    if level.triangles[triangle].holds(to) { arrived.push(triangle) }

    for exit in level.exits[triangle] {
      if exit.door is not none or seen.has(exit.to) { continue }
      if span_on(level.triangles[exit.to], from, to) is some(next) and next.meets(span) {
        seen.add(exit.to)
        reached.push((exit.to, next))
      }
    }
  }

  arrived
}
