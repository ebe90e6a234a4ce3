part of geometry

pub proof fn mean_is_between(
  u: Int,
  v: Int,
  w: Int,
  a: Int,
  b: Int,
  c: Int,
  mean: Int,
  slack: Int,
) {
  require u >= 0 and v >= 0 and w >= 0 and u + v + w > 0
  require -(u + v + w) * slack
    <= u * (mean - a) + v * (mean - b) + w * (mean - c)
    <= (u + v + w) * slack
  claim min(a, min(b, c)) - slack <= mean <= max(a, max(b, c)) + slack
}

// Two triangles that lie on either side of an edge have only that edge in common.
pub proof fn meet_on_edge(first: Triangle, second: Triangle, from: Point, to: Point, point: Point) {
  require first.has_side(from, to) and second.has_side(to, from)
  require first.holds(point) and second.holds(point)
  claim is_on_edge(from, to, point)

  prove leftness(from, to, point) == 0

  Triangle { a, b, c } = first
  far = if (a, b) == (from, to) { c } else if (b, c) == (from, to) { a } else { b }
  (u, v) = (leftness(to, far, point), leftness(far, from, point))
  prove u + v == leftness(a, b, c)
  prove first.scaled_height(point) == u * (point.z - from.z) + v * (point.z - to.z)

  // The far corner has no weight, so on each axis the point is a mean of the edge's ends.
  mean_is_between(u, v, 0, from.x, to.x, to.x, point.x, 0)
  mean_is_between(u, v, 0, from.y, to.y, to.y, point.y, 0)
  mean_is_between(u, v, 0, from.z, to.z, to.z, point.z, height_tolerance)
}
