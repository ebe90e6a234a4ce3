part of span

// The value, partway along a line, of a margin with these values at its ends, times `along.whole`.
spec fn blend(at_start: Int, at_end: Int, along: Fraction) -> Int {
  at_start * (along.whole - along.part) + at_end * along.part
}

pub proof fn order_is_transitive(a: Fraction, b: Fraction, c: Fraction) {
  about in_order(a, b), in_order(b, c)
  claim if in_order(a, b) and in_order(b, c) { in_order(a, c) }
}

// A margin changes at a steady rate along a line.
proof fn margins_blend(triangle: Triangle, from: Point, to: Point, along: Fraction) {
  claim is_on(triangle, from, to, along) == every face in 0..5 {
    blend(triangle.margins(from)[face], triangle.margins(to)[face], along) >= 0
  }
}

pub proof fn held_point_is_on(triangle: Triangle, point: Point) {
  about is_point_on(triangle, point)
  claim triangle.holds(point) == is_point_on(triangle, point)
}

pub proof fn ends_of_line(triangle: Triangle, from: Point, to: Point, along: Fraction) {
  claim if along.part == 0 { is_on(triangle, from, to, along) == triangle.holds(from) }
  claim if along.part == along.whole { is_on(triangle, from, to, along) == triangle.holds(to) }

  margins_blend(triangle, from, to, along)
}

pub proof fn line_of_one_point(triangle: Triangle, point: Point, along: Fraction) {
  claim is_on(triangle, point, point, along) == triangle.holds(point)

  margins_blend(triangle, point, point, along)
}
