part of climbs

proof fn passage_is_walked(
  level: Level,
  point: Point,
  passage: Passage,
  first: Int,
  last: Int,
  steps: Int,
) {
  require passage.connects(level.blueprint, point, first, last)
    and 0 <= steps < passage.triangles.size
  claim can_walk(
    level,
    Line { from: point, to: point },
    Footing { triangle: first, along: line_start },
    Footing { triangle: passage.triangles[steps], along: line_end },
  )

  line = Line { from: point, to: point }
  start = Footing { triangle: first, along: line_start }
  here = Footing { triangle: passage.triangles[steps], along: line_end }
  has_floor_on_the_spot(level, point, here.triangle)
  if steps == 0 {
    can_stay(level, line, start)
    walk_goes_on(level, line, start, start, here)
  } else {
    previous = Footing { triangle: passage.triangles[steps - 1], along: line_end }
    passage_is_walked(level, point, passage, first, last, steps - 1)
    has_floor_on_the_spot(level, point, previous.triangle)
    walk_goes_on(level, line, start, previous, here)
  }
}

proof fn has_floor_on_the_spot(level: Level, point: Point, triangle: Int) {
  require level.blueprint.is_under(triangle, point)
  claim every along: Fraction {
    has_floor(level, Line { from: point, to: point }, triangle, along)
  } by {
    line_of_one_point(level.triangles[triangle], point, along)
  }
}

proof fn clear_point_is_crossed(level: Level, point: Point, first: Int, last: Int) {
  require is_clear(level.blueprint, point)
  require stands(level, first, point) and stands(level, last, point)
  claim can_step_across(level, point, first, last)

  under_is_held(level.blueprint, level.triangles, first, point)
  prove connects_at(level.blueprint, point, first, last)
  prove every passage: Passage {
    if passage.connects(level.blueprint, point, first, last) {
      can_step_across(level, point, first, last)
    }
  } by {
    passage_is_walked(level, point, passage, first, last, passage.triangles.size - 1)
  }
}

// Wherever a character can be after so many legs of `whole`, it can be at the end of the route.
pub spec fn keeps_up_with(level: Level, route: Route, whole: Route, legs: Int) -> Bool {
  every triangle in 0..level.triangles.size {
    if can_reach(level, whole, legs, triangle) {
      can_reach(level, route, route.legs.size, triangle)
        and position_before(route, route.legs.size) == position_before(whole, legs)
    }
  }
}

spec fn starts_with(route: Route, part: Route) -> Bool {
  part.start == route.start
    and part.legs.size <= route.legs.size
    and every i, leg in part.legs { leg == route.legs[i] }
}

proof fn start_is_reached_alike(level: Level, route: Route, part: Route, legs: Int) {
  require starts_with(route, part) and 0 <= legs <= part.legs.size
  claim every triangle in 0..level.triangles.size {
    can_reach(level, route, legs, triangle) == can_reach(level, part, legs, triangle)
  }

  if legs > 0 { start_is_reached_alike(level, route, part, legs - 1) }
}

spec fn gets_through(level: Level, route: Route, legs: Int) -> Bool {
  any triangle in 0..level.triangles.size { can_reach(level, route, legs, triangle) }
}

proof fn gets_through_fewer(level: Level, route: Route, legs: Int, fewer: Int) {
  require 0 <= fewer <= legs and gets_through(level, route, legs)
  claim gets_through(level, route, fewer)

  if fewer < legs { gets_through_fewer(level, route, legs - 1, fewer) }
}

pub proof fn leg_is_kept(level: Level, route: Route, longer: Route, whole: Route, legs: Int) {
  require 0 <= legs < whole.legs.size and keeps_up_with(level, route, whole, legs)
  require longer.start == route.start and longer.legs == route.legs + [whole.legs[legs]]
  claim keeps_up_with(level, longer, whole, legs + 1)

  start_is_reached_alike(level, longer, route, route.legs.size)
}

// The route's walk to the ladder can end on any triangle that coming back down could.
pub proof fn climb_is_left_out(
  level: Level,
  route: Route,
  shorter: Route,
  whole: Route,
  legs: Int,
) {
  require 0 <= legs < whole.legs.size and keeps_up_with(level, route, whole, legs)
  require starts_with(route, shorter) and 0 < shorter.legs.size < route.legs.size
  require shorter.legs[shorter.legs.size - 1].move == :walk
  require climbs_back(level, route.legs[shorter.legs.size], whole.legs[legs])
  claim keeps_up_with(level, shorter, whole, legs + 1)

  up = shorter.legs.size
  if gets_through(level, whole, legs + 1) {
    gets_through_fewer(level, route, route.legs.size, up + 1)
    prove position_before(route, up) == whole.legs[legs].to
    prove gets_through(level, route, up)
    start_is_reached_alike(level, route, shorter, up)
    (from, walk) = (position_before(shorter, up - 1), shorter.legs[up - 1])
    prove every before in 0..level.triangles.size {
      every after in 0..level.triangles.size {
        every other in 0..level.triangles.size {
          if can_move(level, before, from, walk, after) and stands(level, other, walk.to) {
            can_move(level, before, from, walk, other)
          }
        }
      }
    } by {
      walk_ends_on_any(level, before, from, walk, after, other)
    }
  }
}

proof fn walk_ends_on_any(level: Level, before: Int, from: Point, leg: Leg, first: Int, last: Int) {
  require leg.move == :walk and can_move(level, before, from, leg, first)
  require is_clear(level.blueprint, leg.to) and stands(level, last, leg.to)
  claim can_move(level, before, from, leg, last)

  under_is_held(level.blueprint, level.triangles, first, leg.to)
  prove connects_at(level.blueprint, leg.to, first, last)
  prove every passage: Passage {
    if passage.connects(level.blueprint, leg.to, first, last) {
      can_move(level, before, from, leg, last)
    }
  } by {
    passage_ends_walk(
      level,
      Line { from, to: leg.to },
      Footing { triangle: before, along: line_start },
      passage,
      first,
      last,
      passage.triangles.size - 1,
    )
  }
}

proof fn passage_ends_walk(
  level: Level,
  line: Line,
  start: Footing,
  passage: Passage,
  first: Int,
  last: Int,
  steps: Int,
) {
  require can_walk(level, line, start, Footing { triangle: first, along: line_end })
  require passage.connects(level.blueprint, line.to, first, last)
    and 0 <= steps < passage.triangles.size
  claim can_walk(level, line, start, Footing {
    triangle: passage.triangles[steps],
    along: line_end,
  })

  claim has_floor(level, line, passage.triangles[steps], line_end)

  here = Footing { triangle: passage.triangles[steps], along: line_end }
  under_is_held(level.blueprint, level.triangles, here.triangle, line.to)
  if steps > 0 {
    passage_ends_walk(level, line, start, passage, first, last, steps - 1)
    previous = Footing { triangle: passage.triangles[steps - 1], along: line_end }
    walk_goes_on(level, line, start, previous, here)
  }
}
