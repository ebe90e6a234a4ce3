// Points in a level. They're whole numbers, so every question about where one lies has an exact
// answer.

part proofs/geometry

// A unit is a tenth of a millimeter. Input is in whole millimeters, so the midpoint of an edge is a
// whole number of units too.
pub const units_per_millimeter = 10

// 100 km. Within this range, the area of any triangle fits in an Int.
pub const max_coordinate = 1_000_000_000

pub type Coordinate = Int where -max_coordinate <= it <= max_coordinate

// z is up.
pub data Point { x: Coordinate, y: Coordinate, z: Coordinate }

// The point as it's seen from above.
pub fn Point.flattened(self) -> Point { Point { ..self, z: 0 } }

// Seen from above, this is positive if `point` is to the left of the line from `from` to `to`,
// negative if it's to the right, and zero if it's on the line. Its size is twice the area between
// the three.
pub fn leftness(from: Point, to: Point, point: Point) -> Int {
  (to.x - from.x) * (point.y - from.y) - (to.y - from.y) * (point.x - from.x)
}

// How far above or below a triangle a character can be and still be standing on it.
pub const height_tolerance = 50 * units_per_millimeter

// Seen from above, the corners go counterclockwise.
pub data Triangle { a: Point, b: Point, c: Point } where leftness(a, b, c) > 0

pub fn Triangle.flattened(self) -> Triangle {
  Triangle { a: @a.flattened(), b: @b.flattened(), c: @c.flattened() }
}

// The same triangle, starting from its westmost corner, or the southern one of two. This is equal
// for any two triangles that have the same points.
pub fn Triangle.normalized(self) -> Triangle {
  a = (@a.x, @a.y)
  b = (@b.x, @b.y)
  c = (@c.x, @c.y)
  if a < b and a < c {
    self
  } else if b < c {
    Triangle { a: @b, b: @c, c: @a }
  } else {
    Triangle { a: @c, b: @a, c: @b }
  }
}

// The triangle has an edge between these points, and lies to its left.
pub spec fn Triangle.has_side(self, from: Point, to: Point) -> Bool {
  (from, to) == (@a, @b) or (from, to) == (@b, @c) or (from, to) == (@c, @a)
}

// Seen from above, the point is on the edge. It's within the tolerance of the ends' heights too.
pub spec fn is_on_edge(from: Point, to: Point, point: Point) -> Bool {
  leftness(from, to, point) == 0
    and min(from.x, to.x) <= point.x <= max(from.x, to.x)
    and min(from.y, to.y) <= point.y <= max(from.y, to.y)
    and min(from.z, to.z) - height_tolerance <= point.z <= max(from.z, to.z) + height_tolerance
}

// How far the point is above the triangle's plane, times twice the triangle's area.
fn Triangle.scaled_height(self, point: Point) -> i128 {
  i128(leftness(@b, @c, point)) * (point.z - @a.z)
    + i128(leftness(@c, @a, point)) * (point.z - @b.z)
    + i128(leftness(@a, @b, point)) * (point.z - @c.z)
}

pub fn Triangle.shares_plane_with(self, other: Triangle) -> Bool {
  [other.a, other.b, other.c].all(corner => @scaled_height(corner) == 0)
}

// How far the triangle's plane rises between two points, as seen from above, in whole units.
pub fn Triangle.rise(self, from: Point, to: Point) -> i128 {
  (@scaled_height(from.flattened()) - @scaled_height(to.flattened())) / leftness(@a, @b, @c)
}

// The space where a character stands on a triangle has five faces: three sides, a top and a bottom.
// This returns how far inside each face the point is, on a scale of that face's own.
pub fn Triangle.margins(self, point: Point) -> [i128; 5] {
  height = @scaled_height(point)
  tolerance = i128(leftness(@a, @b, @c)) * height_tolerance
  [
    leftness(@b, @c, point),
    leftness(@c, @a, point),
    leftness(@a, @b, point),
    tolerance - height,
    tolerance + height,
  ]
}

// Whether a character at this point is standing on the triangle. Its edges count.
pub fn Triangle.holds(self, point: Point) -> Bool { @margins(point).all(margin => margin >= 0) }

pub fn distance(from: Point, to: Point) -> F64 {
  (x, y, z) = (F64(to.x - from.x), F64(to.y - from.y), F64(to.z - from.z))
  (x * x + y * y + z * z).sqrt()
}
