// The floor check. It follows a route over the level, and knows nothing of the corridor, the funnel
// or the C module, so it doesn't share their mistakes.
//
// It keeps the triangles that the character may be standing on, and not just its position. So a
// waypoint on a thin wall, or where two rooms touch at a corner, is no way to the other side.
import ./geometry { Point }
import ./level { Level }
import ./route { Leg, Route }
import ./span { Fraction, Span, in_order, is_on, is_point_on, span_on }

spec fn is_on_floor(level: Level, point: Point) -> Bool {
  any triangle in level.triangles { is_point_on(triangle, point) }
}

// Every point of the line, as far as `end`, is on some triangle.
spec fn is_floored_until(level: Level, from: Point, to: Point, end: Fraction) -> Bool {
  every along: Fraction {
    if in_order(along, end) {
      any triangle in level.triangles { is_on(triangle, from, to, along) }
    }
  }
}

spec fn is_possible(level: Level, from: Point, leg: Leg) -> Bool {
  is_on_floor(level, leg.to) and match leg.move {
    :walk => is_floored_until(level, from, leg.to, Fraction { part: 1, whole: 1 })
    :door(_) => leg.to == from
    :ladder(number) => level.blueprint.ladders.get(number) is some(ladder)
      and ((from, leg.to) == (ladder.bottom, ladder.top)
        or (from, leg.to) == (ladder.top, ladder.bottom))
  }
}

// The character is on the floor at every moment, except while it climbs one of the level's ladders.
pub spec fn never_leaves_floor(level: Level, route: Route) -> Bool {
  is_on_floor(level, route.start)
    and every i, leg in route.legs { is_possible(level, position_before(route, i), leg) }
}

spec fn position_before(route: Route, leg: Int) -> Point {
  if route.legs.get(leg - 1) is some(previous) { previous.to } else { route.start }
}

spec fn all_hold(level: Level, triangles: [Size], point: Point) -> Bool {
  every number in triangles {
    number < level.triangles.size and level.triangles[number].holds(point)
  }
}

pub fn passes(level: Level, route: Route) -> Bool {
  claim if result { never_leaves_floor(level, route) }

  var standing = level.triangles_under(route.start), from = route.start
  for i, leg in route.legs {
    invariant from == position_before(route, i) and all_hold(level, standing, from)

    // The character is still standing somewhere only if every leg so far was possible.
    invariant if not standing.is_empty() {
      is_on_floor(level, route.start) and every done in 0..i {
        is_possible(level, position_before(route, done), route.legs[done])
      }
    }

    standing = after_leg(level, standing, from, leg)
    from = leg.to
  }

  not standing.is_empty()
}

// Returns the triangles that the character is on after the leg, and none if it can't be done.
fn after_leg(level: Level, standing: [Size], from: Point, leg: Leg) -> List<Size> {
  proved require all_hold(level, standing, from)
  claim all_hold(level, result, leg.to)
  claim if not result.is_empty() { not standing.is_empty() and is_possible(level, from, leg) }

  if standing.is_empty() { return [] }

  match leg.move {
    :walk => after_walk(level, standing, from, leg.to)
    :door(door) => if leg.to == from { after_door(level, standing, door, from) } else { [] }
    :ladder(number) => {
      ladder = level.blueprint.ladders.get(number) else return []
      is_up = from == ladder.bottom and leg.to == ladder.top
      is_down = from == ladder.top and leg.to == ladder.bottom
      if is_up or is_down { level.triangles_under(leg.to) } else { [] }
    }
  }
}

fn after_door(level: Level, standing: [Size], door: Size, doorway: Point) -> List<Size> {
  claim all_hold(level, result, doorway)

  standing
    .flat_map(triangle => level.exits[triangle].filter(exit => exit.door == door))
    .map(exit => exit.to)
    .filter(triangle => level.triangles[triangle].holds(doorway))
}

// The line has floor under it from its start to the end of this triangle's span.
spec fn is_reached(level: Level, from: Point, to: Point, triangle: Size, span: Span) -> Bool {
  triangle < level.triangles.size
    and is_floored_until(level, from, to, span.last)
    and if level.triangles[triangle].holds(to) { span.last.part == span.last.whole }
}

// Spreads from triangle to triangle over open edges, wherever the line is on both at once. It only
// goes forward along the line, so it looks at a triangle again if it finds an earlier way in.
fn after_walk(level: Level, standing: [Size], from: Point, to: Point) -> List<Size> {
  proved require all_hold(level, standing, from)
  claim all_hold(level, result, to)
  claim if not result.is_empty() {
    is_floored_until(level, from, to, Fraction { part: 1, whole: 1 })
  }

  // This has the part of the line that the character can walk on each triangle.
  var reached = Map<Size, Span>()
  for triangle in standing {
    invariant every number, known in reached { is_reached(level, from, to, number, known) }

    span = span_on(level.triangles[triangle], from, to) else panic("the line starts on it")
    reached[triangle] = span
  }

  var pending = copy standing
  while pending.pop() is some(triangle) {
    invariant every number, known in reached { is_reached(level, from, to, number, known) }

    span = reached[triangle]
    for exit in level.exits[triangle] {
      invariant every number, known in reached { is_reached(level, from, to, number, known) }

      if exit.door is not none or is_entered_by(reached, exit.to, span.first) { continue }
      whole = span_on(level.triangles[exit.to], from, to) else continue
      if whole.entered_from(span) is some(next)
          and not is_entered_by(reached, exit.to, next.first) {
        reached[exit.to] = next
        pending.push(exit.to)
      }
    }
  }

  reached.keys().filter(triangle => level.triangles[triangle].holds(to))
}

fn is_entered_by(reached: Map<Size, Span>, triangle: Size, along: Fraction) -> Bool {
  reached.get(triangle) is some(span) and span.first.is_at_most(along)
}
