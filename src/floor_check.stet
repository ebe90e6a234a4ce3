// The floor check. It follows a route over the level, and knows nothing of the corridor, the funnel
// or the C module, so it doesn't share their mistakes.
//
// It keeps the triangles that the character may be standing on, and not just its position. So a
// waypoint on a thin wall, or where two rooms touch at a corner, is no way to the other side.
import ./geometry { Point }
import ./level { Level }
import ./level/exits { Exit }
import ./route { Leg, Route }
import ./span { Fraction, Span, ends_of_line, in_order, span_on }
import ./walkable {
  Footing, Line, Trail, can_move, can_reach, can_stay, can_walk, has_floor, is_step, is_walkable,
  line_end, line_start, never_leaves_floor, position_before, stands, walk_goes_on,
  walkable_stays_on_floor,
}

part proofs/floor_check

pub fn passes(level: Level, route: Route) -> Bool {
  // It refuses every route that breaks rule 1, and no other.
  claim result == is_walkable(level, route)
  claim if result { never_leaves_floor(level, route) } by { walkable_stays_on_floor(level, route) }

  var standing = level.triangles_under(route.start), from = route.start
  for i, leg in route.legs {
    invariant from == position_before(route, i) and all_stand(level, standing, from)
    invariant every triangle: Size {
      standing.has(triangle) == can_reach(level, route, i, triangle)
    }

    standing = after_leg(level, standing, from, leg)
    from = leg.to
  }

  not standing.is_empty()
}

// Returns the triangles that a character can be on at the end of a line, if it starts on one of
// these. The check above takes each line of a route just like this.
pub fn follow_line(level: Level, starts: [Size], line: Line) -> List<Size> {
  after_walk(level, starts.filter(triangle => level.triangles[triangle].holds(line.from)), line)
}

// The same for any legs in a row, with their doors and ladders.
pub fn follow_legs(level: Level, starts: [Size], start: Point, legs: [Leg]) -> List<Size> {
  proved require level.has_all(starts)
  claim level.has_all(result)

  var standing = starts.filter(triangle => level.triangles[triangle].holds(start)), from = start
  for leg in legs {
    standing = after_leg(level, standing, from, leg)
    from = leg.to
  }

  standing
}

// Returns the triangles that the character is on after the leg, and none if it can't be done.
fn after_leg(level: Level, standing: [Size], from: Point, leg: Leg) -> List<Size> {
  proved require all_stand(level, standing, from)
  claim all_stand(level, result, leg.to)
  claim every after: Size {
    result.has(after) == any before in standing { can_move(level, before, from, leg, after) }
  }

  if standing.is_empty() { return [] }

  match leg.move {
    :walk => after_walk(level, standing, Line { from, to: leg.to })
    :door(door) => if leg.to == from { after_door(level, standing, door, from) } else { [] }
    :ladder(number) => {
      ladder = level.blueprint.ladders.get(number) else return []
      is_up = from == ladder.bottom and leg.to == ladder.top
      is_down = from == ladder.top and leg.to == ladder.bottom
      if is_up or is_down { level.triangles_under(leg.to) } else { [] }
    }
  }
}

fn after_door(level: Level, standing: [Size], door: Size, doorway: Point) -> List<Size> {
  proved require level.has_all(standing)
  claim every after: Size {
    result.has(after)
      == (stands(level, after, doorway)
        and any before in standing { level.blueprint.joins(before, after, door) })
  }

  exits = standing.flat_map(triangle => level.exits[triangle].filter(exit => exit.door == door))
  beyond = exits.map(exit => exit.to)
  prove every before in standing {
    every exit in level.exits[before] {
      if exit.door == door { exits.has(exit) and beyond.has(exit.to) }
    }
  }

  prove every after: Size {
    beyond.has(after) == any before in standing { level.blueprint.joins(before, after, door) }
  }

  beyond.filter(triangle => level.triangles[triangle].holds(doorway))
}

fn after_walk(level: Level, standing: [Size], line: Line) -> List<Size> {
  proved require all_stand(level, standing, line.from)
  claim every after: Size {
    result.has(after)
      == (stands(level, after, line.to) and can_get_to(level, standing, line, after, line_end))
  }

  reached = spread(level, standing, line)
  prove every after: Size {
    if stands(level, after, line.to) {
      reached.has(after) == can_get_to(level, standing, line, after, line_end)
    }
  } by {
    ends_of_line(level.triangles[after], line.from, line.to, line_end)
    reached_is_exact(level, standing, line, reached, after, line_end)
  }

  reached.keys().filter(triangle => level.triangles[triangle].holds(line.to))
}

// Returns the part of the line that the character can walk on each triangle.
//
// It spreads from triangle to triangle over open edges, wherever the line is on both at once. It
// only goes forward along the line, so it looks at a triangle again if it finds an earlier way in.
fn spread(level: Level, standing: [Size], line: Line) -> Map<Size, Span> {
  proved require all_stand(level, standing, line.from)
  claim every triangle, _ in result { triangle < level.triangles.size }
  claim every triangle, span in result { is_reached(level, standing, line, triangle, span) }
  claim every triangle, span in result { is_followed(level, line, result, triangle, span) }
  claim every triangle in standing { is_entered_by(result, triangle, line_start) }

  var reached = Map<Size, Span>()
  for i, triangle in standing {
    invariant every number, known in reached { is_reached(level, standing, line, number, known) }
    invariant every number, _ in reached { standing.has(number) }
    invariant every done in 0..i { is_entered_by(reached, standing[done], line_start) }

    proof ends_of_line(level.triangles[triangle], line.from, line.to, line_start)
    span = span_on(level.triangles[triangle], line.from, line.to) else panic("it starts there")
    proof start_is_reached(level, standing, line, triangle, span)
    reached[triangle] = span
  }

  var pending = copy standing
  while pending.pop() is some(triangle) {
    invariant every number, known in reached { is_reached(level, standing, line, number, known) }
    invariant every number in standing { is_entered_by(reached, number, line_start) }
    invariant every number, _ in reached { number < level.triangles.size }
    invariant every number in pending { reached.has(number) }

    // A triangle's neighbors have all been tried, unless it's waiting for that.
    invariant every number, known in reached {
      pending.has(number) or is_followed(level, line, reached, number, known)
    }

    span = reached[triangle]
    spec before = reached
    spec waiting = pending
    for i, exit in level.exits[triangle] {
      invariant every number, known in reached { is_reached(level, standing, line, number, known) }
      invariant only_grew(before, reached)
      invariant every number, _ in reached { number < level.triangles.size }
      invariant every number in pending { reached.has(number) }
      invariant every number in waiting { pending.has(number) }
      invariant every number, known in reached {
        pending.has(number) or before.get(number) == known
      }

      invariant are_crossed(level, line, reached, span, level.exits[triangle][..i])

      if exit.door is none and earlier_way_in(level, line, reached, span, exit.to) is some(next) {
        proof neighbor_is_reached(level, standing, line, triangle, span, exit.to, next)
        spec was = reached
        reached[exit.to] = next
        pending.push(exit.to)
        proof crossings_last(level, line, was, reached)
        prove is_crossed(level, line, reached, span, exit.to)
      }
    }

    proof crossings_last(level, line, before, reached)
    prove is_followed(level, line, reached, triangle, span)
  }

  reached
}

// Returns the neighbor's part of the line, if a character on `span` can enter it sooner than was
// known.
fn earlier_way_in(
  level: Level,
  line: Line,
  reached: Map<Size, Span>,
  span: Span,
  neighbor: Size,
) -> Span? {
  claim if result is some(next) {
    is_rest_on(level, line, neighbor, next)
      and span.has(next.first)
      and not has_entered(reached, neighbor, next.first)
      and every along: Fraction {
        if span.has(along) and has_floor(level, line, neighbor, along) { next.has(along) }
      }
  } else {
    is_crossed(level, line, reached, span, neighbor)
  }

  if is_entered_by(reached, neighbor, span.first) { return none }
  whole = try span_on(level.triangles[neighbor], line.from, line.to)
  next = try whole.entered_from(span)
  if is_entered_by(reached, neighbor, next.first) { none } else { next }
}

fn is_entered_by(reached: Map<Size, Span>, triangle: Size, along: Fraction) -> Bool {
  reached.get(triangle) is some(span) and span.first.is_at_most(along)
}
