// What rule 1 means, in terms of the designer's blueprint. Nothing here runs: the floor check is
// proved to accept just the routes that this allows.
import ./geometry { Point, is_on_edge, meet_on_edge }
import ./level { Level }
import ./level/blueprint { Blueprint }
import ./route { Leg, Route }
import ./span { Fraction, ends_of_line, in_order, is_on, is_point_on }

part proofs/walkable

pub const line_start = Fraction { part: 0, whole: 1 }
pub const line_end = Fraction { part: 1, whole: 1 }

// A straight line that a character is to walk.
pub data Line { from: Point, to: Point }

// How far a character is along a line, and which triangle it's on. Its position wouldn't say which
// side of a thin wall or a door it's on.
pub spec data Footing { triangle: Int, along: Fraction }

pub spec fn has_floor(level: Level, line: Line, triangle: Int, along: Fraction) -> Bool {
  0 <= triangle < level.triangles.size
    and is_on(level.triangles[triangle], line.from, line.to, along)
}

// A character either goes forward without leaving its triangle, or crosses to a neighbor. It can
// only cross at a point that's on both, and over a shared edge that has no door.
pub spec fn is_step(level: Level, line: Line, before: Footing, after: Footing) -> Bool {
  opaque
  if before.triangle == after.triangle {
    in_order(before.along, after.along) and every along: Fraction {
      if in_order(before.along, along) and in_order(along, after.along) {
        has_floor(level, line, after.triangle, along)
      }
    }
  } else {
    before.along == after.along
      and level.blueprint.joins(before.triangle, after.triangle, none)
      and has_floor(level, line, before.triangle, before.along)
      and has_floor(level, line, after.triangle, after.along)
  }
}

pub spec data Trail { footings: List<Footing> }

pub spec fn Trail.leads(self, level: Level, line: Line, start: Footing, end: Footing) -> Bool {
  @footings.size > 0
    and @footings[0] == start
    and @footings[@footings.size - 1] == end
    and every i in 1..@footings.size { is_step(level, line, @footings[i - 1], @footings[i]) }
}

pub spec fn can_walk(level: Level, line: Line, start: Footing, end: Footing) -> Bool {
  opaque
  any trail: Trail { trail.leads(level, line, start, end) }
}

pub spec fn stands(level: Level, triangle: Int, point: Point) -> Bool {
  0 <= triangle < level.triangles.size and is_point_on(level.triangles[triangle], point)
}

pub spec fn is_climb(level: Level, ladder: Size, from: Point, to: Point) -> Bool {
  level.blueprint.ladders.get(ladder) is some(own)
    and ((from, to) == (own.bottom, own.top) or (from, to) == (own.top, own.bottom))
}

// The leg can take a character from the triangle `before` to the triangle `after`.
pub spec fn can_move(level: Level, before: Int, from: Point, leg: Leg, after: Int) -> Bool {
  stands(level, after, leg.to) and match leg.move {
    :walk => can_walk(
      level,
      Line { from, to: leg.to },
      Footing { triangle: before, along: line_start },
      Footing { triangle: after, along: line_end },
    )
    :door(door) => leg.to == from and level.blueprint.joins(before, after, door)
    :ladder(ladder) => is_climb(level, ladder, from, leg.to)
  }
}

pub spec fn position_before(route: Route, leg: Int) -> Point {
  if route.legs.get(leg - 1) is some(previous) { previous.to } else { route.start }
}

// A character can be on this triangle after so many of the route's legs.
pub spec fn can_reach(level: Level, route: Route, legs: Int, triangle: Int) -> Bool {
  if legs <= 0 { return stands(level, triangle, route.start) }

  leg = route.legs.get(legs - 1) else return false
  any before in 0..level.triangles.size {
    can_reach(level, route, legs - 1, before)
      and can_move(level, before, position_before(route, legs - 1), leg, triangle)
  }
}

// A character can follow the whole route, without crossing a gap, a wall or a closed door.
pub spec fn is_walkable(level: Level, route: Route) -> Bool {
  opaque
  any triangle in 0..level.triangles.size { can_reach(level, route, route.legs.size, triangle) }
}

pub spec fn is_on_floor(level: Level, point: Point) -> Bool {
  any triangle in level.triangles { is_point_on(triangle, point) }
}

// Every point of the line, as far as `end`, is on some triangle.
spec fn is_floored_until(level: Level, from: Point, to: Point, end: Fraction) -> Bool {
  every along: Fraction {
    if in_order(along, end) {
      any triangle in level.triangles { is_on(triangle, from, to, along) }
    }
  }
}

spec fn is_in_doorway(blueprint: Blueprint, door: Size, point: Point) -> Bool {
  blueprint.doors.get(door) is some(own)
    and blueprint.vertices.get(own.posts[0]) is some(first)
    and blueprint.vertices.get(own.posts[1]) is some(second)
    and is_on_edge(first, second, point)
}

spec fn is_possible(level: Level, from: Point, leg: Leg) -> Bool {
  is_on_floor(level, leg.to) and match leg.move {
    :walk => is_floored_until(level, from, leg.to, line_end)
    :door(number) => leg.to == from and is_in_doorway(level.blueprint, number, from)
    :ladder(number) => is_climb(level, number, from, leg.to)
  }
}

// The character is on the floor at every moment, except while it climbs one of the level's ladders.
// It only pauses for a door while it's in that doorway.
pub spec fn never_leaves_floor(level: Level, route: Route) -> Bool {
  is_on_floor(level, route.start)
    and every i, leg in route.legs { is_possible(level, position_before(route, i), leg) }
}

pub proof fn walkable_stays_on_floor(level: Level, route: Route) {
  claim if is_walkable(level, route) { never_leaves_floor(level, route) }

  prove every triangle in 0..level.triangles.size {
    if can_reach(level, route, route.legs.size, triangle) { never_leaves_floor(level, route) }
  } by {
    reached_on_floor(level, route, route.legs.size, triangle)
  }
}
