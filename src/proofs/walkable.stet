part of walkable

pub proof fn can_stay(level: Level, line: Line, footing: Footing) {
  claim can_walk(level, line, footing, footing)

  prove Trail { footings: [footing] }.leads(level, line, footing, footing)
}

pub proof fn walk_goes_on(level: Level, line: Line, start: Footing, middle: Footing, end: Footing) {
  require can_walk(level, line, start, middle) and is_step(level, line, middle, end)
  claim can_walk(level, line, start, end)

  prove every trail: Trail {
    if trail.leads(level, line, start, middle) { can_walk(level, line, start, end) }
  } by {
    longer = Trail { footings: trail.footings + [end] }
    prove longer.leads(level, line, start, end)
    trail_is_walk(level, line, longer, start, end)
  }
}

proof fn trail_is_walk(level: Level, line: Line, trail: Trail, start: Footing, end: Footing) {
  require trail.leads(level, line, start, end)
  claim can_walk(level, line, start, end)
}

proof fn trail_is_floored(
  level: Level,
  line: Line,
  trail: Trail,
  start: Footing,
  end: Footing,
  steps: Int,
) {
  require trail.leads(level, line, start, end) and 0 <= steps < trail.footings.size
  require is_floored_until(level, line.from, line.to, start.along)
  claim is_floored_until(level, line.from, line.to, trail.footings[steps].along)

  if steps > 0 { trail_is_floored(level, line, trail, start, end, steps - 1) }
}

proof fn move_is_possible(level: Level, before: Int, from: Point, leg: Leg, after: Int) {
  require stands(level, before, from) and can_move(level, before, from, leg, after)
  claim is_possible(level, from, leg)

  if leg.move is :door(door) {
    prove every exit in level.exits[before] {
      if exit.to == after and exit.door == door { is_in_doorway(level.blueprint, door, from) }
    } by {
      (left, right) = (level.blueprint.vertices[exit.left], level.blueprint.vertices[exit.right])
      meet_on_edge(level.triangles[before], level.triangles[after], right, left, from)
      meet_on_edge(level.triangles[after], level.triangles[before], left, right, from)
    }
  }

  if leg.move == :walk {
    line = Line { from, to: leg.to }
    start = Footing { triangle: before, along: line_start }
    end = Footing { triangle: after, along: line_end }
    prove every along: Fraction {
      if in_order(along, line_start) { is_on(level.triangles[before], from, leg.to, along) }
    } by {
      ends_of_line(level.triangles[before], from, leg.to, along)
    }

    prove every trail: Trail {
      if trail.leads(level, line, start, end) { is_floored_until(level, from, leg.to, line_end) }
    } by {
      trail_is_floored(level, line, trail, start, end, trail.footings.size - 1)
    }
  }
}

spec fn is_on_floor_for(level: Level, route: Route, legs: Int) -> Bool {
  is_on_floor(level, route.start) and every i, leg in route.legs {
    if i < legs { is_possible(level, position_before(route, i), leg) }
  }
}

proof fn reached_on_floor(level: Level, route: Route, legs: Int, triangle: Int) {
  require 0 <= legs <= route.legs.size and can_reach(level, route, legs, triangle)
  claim stands(level, triangle, position_before(route, legs))
    and is_on_floor_for(level, route, legs)
  decreases legs

  if legs > 0 {
    from = position_before(route, legs - 1)
    leg = route.legs[legs - 1]
    prove every before in 0..level.triangles.size {
      if can_reach(level, route, legs - 1, before)
          and can_move(level, before, from, leg, triangle) {
        is_on_floor_for(level, route, legs)
      }
    } by {
      reached_on_floor(level, route, legs - 1, before)
      move_is_possible(level, before, from, leg, triangle)
    }
  }
}
