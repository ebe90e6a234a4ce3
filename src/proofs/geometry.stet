part of geometry

pub proof fn mean_is_between(
  u: Int,
  v: Int,
  w: Int,
  a: Int,
  b: Int,
  c: Int,
  mean: Int,
  slack: Int,
) {
  require u >= 0 and v >= 0 and w >= 0 and u + v + w > 0
  require -(u + v + w) * slack
    <= u * (mean - a) + v * (mean - b) + w * (mean - c)
    <= (u + v + w) * slack
  claim min(a, min(b, c)) - slack <= mean <= max(a, max(b, c)) + slack
}

// Two triangles that lie on either side of an edge have only that edge in common.
pub proof fn meet_on_edge(first: Triangle, second: Triangle, from: Point, to: Point, point: Point) {
  require first.has_side(from, to) and second.has_side(to, from)
  require first.holds(point) and second.holds(point)
  claim is_on_edge(from, to, point)

  prove leftness(from, to, point) == 0

  Triangle { a, b, c } = first
  far = if (a, b) == (from, to) { c } else if (b, c) == (from, to) { a } else { b }
  (u, v) = (leftness(to, far, point), leftness(far, from, point))
  prove u + v == leftness(a, b, c)
  prove first.scaled_height(point) == u * (point.z - from.z) + v * (point.z - to.z)

  // The far corner has no weight, so on each axis the point is a mean of the edge's ends.
  mean_is_between(u, v, 0, from.x, to.x, to.x, point.x, 0)
  mean_is_between(u, v, 0, from.y, to.y, to.y, point.y, 0)  // This is just as for x.
  mean_is_between(u, v, 0, from.z, to.z, to.z, point.z, height_tolerance)
}

pub spec fn Triangle.has_corners_of(self, other: Triangle) -> Bool {
  every point in [other.a, other.b, other.c] { point == @a or point == @b or point == @c }
}

// Both go counterclockwise, so the same corners can only differ in which comes first.
pub proof fn same_corners_normalize_alike(one: Triangle, other: Triangle) {
  claim (one.has_corners_of(other) and other.has_corners_of(one))
    == (one.normalized() == other.normalized())

  Triangle { a, b, c } = one
  prove leftness(a, c, b) < 0 and leftness(b, a, c) < 0 and leftness(c, b, a) < 0
  prove (a.x, a.y) != (b.x, b.y) and (b.x, b.y) != (c.x, c.y) and (c.x, c.y) != (a.x, a.y)
  prove other.a != other.b and other.b != other.c and other.c != other.a
  prove if one.has_corners_of(other) {
    (other.a, other.b, other.c) == (a, b, c)
      or (other.a, other.b, other.c) == (b, c, a)
      or (other.a, other.b, other.c) == (c, a, b)
  }
}
