part of floor_check

spec fn all_stand(level: Level, triangles: [Size], point: Point) -> Bool {
  every number in triangles { stands(level, number, point) }
}

spec fn can_get_to(
  level: Level,
  standing: [Size],
  line: Line,
  triangle: Int,
  along: Fraction,
) -> Bool {
  any start in standing {
    can_walk(
      level,
      line,
      Footing { triangle: start, along: line_start },
      Footing { triangle, along },
    )
  }
}

// The span is all of the line that's on this triangle, from some point onward.
spec fn is_rest_on(level: Level, line: Line, triangle: Size, span: Span) -> Bool {
  triangle < level.triangles.size and in_order(span.first, span.last) and every along: Fraction {
    span.has(along) == (in_order(span.first, along) and has_floor(level, line, triangle, along))
  }
}

spec fn is_reached(level: Level, standing: [Size], line: Line, triangle: Size, span: Span) -> Bool {
  opaque
  is_rest_on(level, line, triangle, span)
    and can_get_to(level, standing, line, triangle, span.first)
}

spec fn has_entered(reached: Map<Size, Span>, triangle: Size, along: Fraction) -> Bool {
  reached.get(triangle) is some(span) and in_order(span.first, along)
}

// Wherever the character could cross from the span to this neighbor, the search has been.
spec fn is_crossed(
  level: Level,
  line: Line,
  reached: Map<Size, Span>,
  span: Span,
  neighbor: Size,
) -> Bool {
  opaque
  every along: Fraction {
    if span.has(along) and has_floor(level, line, neighbor, along) {
      has_entered(reached, neighbor, along)
    }
  }
}

spec fn are_crossed(
  level: Level,
  line: Line,
  reached: Map<Size, Span>,
  span: Span,
  exits: [Exit],
) -> Bool {
  every exit in exits {
    if exit.door is none { is_crossed(level, line, reached, span, exit.to) }
  }
}

spec fn is_followed(
  level: Level,
  line: Line,
  reached: Map<Size, Span>,
  triangle: Size,
  span: Span,
) -> Bool {
  every neighbor: Size {
    if level.blueprint.joins(triangle, neighbor, none) {
      is_crossed(level, line, reached, span, neighbor)
    }
  }
}

spec fn only_grew(before: Map<Size, Span>, after: Map<Size, Span>) -> Bool {
  every triangle, span in before { has_entered(after, triangle, span.first) }
}

proof fn crossings_last(level: Level, line: Line, before: Map<Size, Span>, after: Map<Size, Span>) {
  require only_grew(before, after)
  claim every span: Span {
    every neighbor: Size {
      if is_crossed(level, line, before, span, neighbor) {
        is_crossed(level, line, after, span, neighbor)
      }
    }
  }
}

proof fn start_is_reached(level: Level, standing: [Size], line: Line, triangle: Size, span: Span) {
  require standing.has(triangle)
    and span.first == line_start
    and is_rest_on(level, line, triangle, span)
  claim is_reached(level, standing, line, triangle, span)

  can_stay(level, line, Footing { triangle, along: line_start })
}

proof fn span_is_walked(
  level: Level,
  standing: [Size],
  line: Line,
  triangle: Size,
  span: Span,
  along: Fraction,
) {
  require is_reached(level, standing, line, triangle, span) and span.has(along)
  claim can_get_to(level, standing, line, triangle, along)

  goes_on(
    level,
    standing,
    line,
    Footing { triangle, along: span.first },
    Footing { triangle, along },
  )
}

proof fn goes_on(level: Level, standing: [Size], line: Line, before: Footing, after: Footing) {
  require can_get_to(level, standing, line, before.triangle, before.along)
  require is_step(level, line, before, after)
  claim can_get_to(level, standing, line, after.triangle, after.along)

  prove every start in standing {
    if can_walk(level, line, Footing { triangle: start, along: line_start }, before) {
      can_walk(level, line, Footing { triangle: start, along: line_start }, after)
    }
  } by {
    walk_goes_on(level, line, Footing { triangle: start, along: line_start }, before, after)
  }
}

proof fn neighbor_is_reached(
  level: Level,
  standing: [Size],
  line: Line,
  triangle: Size,
  span: Span,
  neighbor: Size,
  next: Span,
) {
  require is_reached(level, standing, line, triangle, span) and span.has(next.first)
  require level.blueprint.joins(triangle, neighbor, none)
    and is_rest_on(level, line, neighbor, next)
  claim is_reached(level, standing, line, neighbor, next)

  span_is_walked(level, standing, line, triangle, span, next.first)
  goes_on(
    level,
    standing,
    line,
    Footing { triangle, along: next.first },
    Footing { triangle: neighbor, along: next.first },
  )
}

spec fn is_finished(level: Level, standing: [Size], line: Line, reached: Map<Size, Span>) -> Bool {
  (every triangle, span in reached { is_reached(level, standing, line, triangle, span) })
    and (every triangle, span in reached { is_followed(level, line, reached, triangle, span) })
    and every triangle in standing { has_entered(reached, triangle, line_start) }
}

spec fn is_within(reached: Map<Size, Span>, level: Level, footing: Footing) -> Bool {
  0 <= footing.triangle < level.triangles.size
    and reached.get(footing.triangle) is some(span)
    and span.has(footing.along)
}

proof fn step_stays_within(
  level: Level,
  standing: [Size],
  line: Line,
  reached: Map<Size, Span>,
  before: Footing,
  after: Footing,
) {
  require is_finished(level, standing, line, reached)
  require is_within(reached, level, before) and is_step(level, line, before, after)
  claim is_within(reached, level, after)

  prove has_entered(reached, after.triangle, after.along)
}

proof fn trail_stays_within(
  level: Level,
  standing: [Size],
  line: Line,
  reached: Map<Size, Span>,
  trail: Trail,
  start: Footing,
  end: Footing,
  steps: Int,
) {
  require is_finished(level, standing, line, reached) and is_within(reached, level, start)
  require trail.leads(level, line, start, end) and 0 <= steps < trail.footings.size
  claim is_within(reached, level, trail.footings[steps])

  if steps > 0 {
    trail_stays_within(level, standing, line, reached, trail, start, end, steps - 1)
    step_stays_within(
      level,
      standing,
      line,
      reached,
      trail.footings[steps - 1],
      trail.footings[steps],
    )
  }
}

proof fn walk_stays_within(
  level: Level,
  standing: [Size],
  line: Line,
  reached: Map<Size, Span>,
  start: Footing,
  end: Footing,
) {
  require is_finished(level, standing, line, reached) and is_within(reached, level, start)
  require can_walk(level, line, start, end)
  claim is_within(reached, level, end)

  prove every trail: Trail {
    if trail.leads(level, line, start, end) { is_within(reached, level, end) }
  } by {
    trail_stays_within(level, standing, line, reached, trail, start, end, trail.footings.size - 1)
  }
}

// Each span was reached by steps, and no step leads out of the spans. So they're just where the
// character can get to.
proof fn reached_is_exact(
  level: Level,
  standing: [Size],
  line: Line,
  reached: Map<Size, Span>,
  triangle: Size,
  along: Fraction,
) {
  require all_stand(level, standing, line.from) and is_finished(level, standing, line, reached)
  claim (reached.get(triangle) is some(span) and span.has(along))
    == can_get_to(level, standing, line, triangle, along)

  if reached.get(triangle) is some(span) and span.has(along) {
    span_is_walked(level, standing, line, triangle, span, along)
  }

  end = Footing { triangle, along }
  prove every start in standing {
    if can_walk(level, line, Footing { triangle: start, along: line_start }, end) {
      is_within(reached, level, end)
    }
  } by {
    walk_stays_within(
      level,
      standing,
      line,
      reached,
      Footing { triangle: start, along: line_start },
      end,
    )
  }
}
