// Works out exactly which part of a straight line is on a triangle.
import ./geometry { Point, Triangle }

// How far along a line something is, from 0 at its start to 1 at its end.
pub data Fraction { part: i128, whole: i128 } where 0 <= part <= whole and whole > 0

pub fn Fraction.is_at_most(self, other: Fraction) -> Bool {
  // Multiplying out could overflow even an i128, but `mul_div` is exact at any size.
  scaled = other.whole.mul_div(@part, @whole, :ceiling) else never
  scaled <= other.part
}

// A part of a line, including both of its ends. It may be a single point.
pub data Span { first: Fraction, last: Fraction }

pub fn Span.meets(self, other: Span) -> Bool {
  @first.is_at_most(other.last) and other.first.is_at_most(@last)
}

// Returns none if no point of the line stands on the triangle.
pub fn span_on(triangle: Triangle, from: Point, to: Point) -> Span? {
  at_start = triangle.margins(from)
  at_end = triangle.margins(to)
  var span = Span { first: Fraction { part: 0, whole: 1 }, last: Fraction { part: 1, whole: 1 } }
  for face in 0..5 { span = try span.clipped(at_start[face], at_end[face]) }

  if span.first.is_at_most(span.last) { span } else { none }
}

// Cuts off the part where a margin is negative, given its values at the two ends of the line.
fn Span.clipped(self, at_start: i128, at_end: i128) -> Span? {
  if at_start < 0 and at_end < 0 { return none }

  if at_start < 0 {
    entry = Fraction { part: -at_start, whole: at_end - at_start }
    if @first.is_at_most(entry) { return Span { first: entry, last: @last } }
  }

  if at_end < 0 {
    exit = Fraction { part: at_start, whole: at_start - at_end }
    if exit.is_at_most(@last) { return Span { first: @first, last: exit } }
  }

  self
}
