// Works out exactly which part of a straight line is on a triangle.
import ./geometry { Point, Triangle }

part proofs/span

// How far along a line something is, from 0 at its start to 1 at its end.
pub data Fraction { part: i128, whole: i128 } where 0 <= part <= whole and whole > 0

pub spec fn in_order(first: Fraction, second: Fraction) -> Bool {
  first.part * second.whole <= second.part * first.whole
}

// A point whose coordinates needn't be whole numbers. Each is to be divided by `scale`.
spec data Place { x: Int, y: Int, z: Int, scale: Int }

spec fn place_along(from: Point, to: Point, along: Fraction) -> Place {
  Place {
    x: from.x * along.whole + (to.x - from.x) * along.part,
    y: from.y * along.whole + (to.y - from.y) * along.part,
    z: from.z * along.whole + (to.z - from.z) * along.part,
    scale: along.whole,
  }
}

// Twice the area between an edge and a place, seen from above, times the place's scale.
spec fn weight(from: Point, to: Point, place: Place) -> Int {
  (to.x - from.x) * (place.y - from.y * place.scale)
    - (to.y - from.y) * (place.x - from.x * place.scale)
}

// What it means for a point on a line to be on a triangle: seen from above it's inside all three
// edges, and it's within 5 cm of the triangle's height there. That's written out as 500 units, so
// that a change to the code's tolerance can't change the rule too.
pub spec fn is_on(triangle: Triangle, from: Point, to: Point, along: Fraction) -> Bool {
  opaque
  Triangle { a, b, c } = triangle
  place = place_along(from, to, along)
  area = weight(a, b, Place { x: c.x, y: c.y, z: c.z, scale: 1 })
  ground = weight(b, c, place) * a.z + weight(c, a, place) * b.z + weight(a, b, place) * c.z
  tolerance = 500 * area * place.scale
  weight(b, c, place) >= 0
    and weight(c, a, place) >= 0
    and weight(a, b, place) >= 0
    and ground - tolerance <= place.z * area <= ground + tolerance
}

pub spec fn is_point_on(triangle: Triangle, point: Point) -> Bool {
  is_on(triangle, point, point, Fraction { part: 0, whole: 1 })
}

pub fn Fraction.is_at_most(self, other: Fraction) -> Bool {
  claim result == in_order(self, other)

  // Multiplying out could overflow even an i128, but `mul_div` is exact at any size.
  scaled = other.whole.mul_div(@part, @whole, :ceiling) else never
  scaled <= other.part
}

// A part of a line, including both of its ends. It may be a single point.
pub data Span { first: Fraction, last: Fraction }

pub spec fn Span.has(self, along: Fraction) -> Bool {
  in_order(@first, along) and in_order(along, @last)
}

// The part of this span that's left for a character who steps into it from `before`. It's none if
// the two don't meet.
pub fn Span.entered_from(self, before: Span) -> Span? {
  first = if @first.is_at_most(before.first) { before.first } else { @first }
  if first.is_at_most(before.last) and first.is_at_most(@last) {
    Span { first, last: @last }
  } else {
    none
  }
}

// Returns none if no point of the line stands on the triangle.
pub fn span_on(triangle: Triangle, from: Point, to: Point) -> Span? {
  claim every along: Fraction {
    is_on(triangle, from, to, along) == (result is some(span) and span.has(along))
  }

  claim if result is some(span) { in_order(span.first, span.last) }
  claim if result is some(span) and triangle.holds(from) {
    span.first == Fraction { part: 0, whole: 1 }
  }

  claim if result is some(span) and triangle.holds(to) { span.last.part == span.last.whole }

  at_start = triangle.margins(from)
  at_end = triangle.margins(to)
  prove every along: Fraction {
    is_on(triangle, from, to, along)
      == every face in 0..5 { blend(at_start[face], at_end[face], along) >= 0 }
  } by {
    margins_blend(triangle, from, to, along)
  }

  var span = Span { first: Fraction { part: 0, whole: 1 }, last: Fraction { part: 1, whole: 1 } }
  for face in 0..5 {
    invariant every along: Fraction {
      span.has(along) == every done in 0..face { blend(at_start[done], at_end[done], along) >= 0 }
    }

    span = try span.clipped(at_start[face], at_end[face])
  }

  if span.first.is_at_most(span.last) { span } else { none }
}

// Cuts off the part where a margin is negative, given its values at the two ends of the line.
fn Span.clipped(self, at_start: i128, at_end: i128) -> Span? {
  claim every along: Fraction {
    (result is some(span) and span.has(along))
      == (@has(along) and blend(at_start, at_end, along) >= 0)
  }

  claim if result is some(span) and at_start >= 0 { span.first == @first }
  claim if result is some(span) and at_end >= 0 { span.last == @last }

  if at_start < 0 and at_end < 0 { return none }

  if at_start < 0 {
    entry = Fraction { part: -at_start, whole: at_end - at_start }
    if @first.is_at_most(entry) { return Span { first: entry, last: @last } }
  }

  if at_end < 0 {
    exit = Fraction { part: at_start, whole: at_start - at_end }
    if exit.is_at_most(@last) { return Span { first: @first, last: exit } }
  }

  self
}
