// Lays a taut path onto the floor. The funnel only looks from above, so by itself it would send a
// character through a hill, or through the air over a dip.
import ./funnel { Corner, Portal }
import ./geometry { Point, leftness }
import ./level { Level }

// Says for each portal between the triangles whether the floor's slope changes there.
pub fn creases_along(level: Level, triangles: [Size]) -> List<Bool> {
  List.filled_by(
    triangles.size - 1,
    i => not level.triangles[triangles[i]].shares_plane_with(level.triangles[triangles[i + 1]]),
  )
}

// Returns the path's waypoints, without its two ends. They're its corners, and the points where it
// crosses a crease.
pub fn drape(corners: [Corner], portals: [Portal], creases: [Bool]) -> List<Point> {
  var points: List<Point> = [corners[0].point]
  for i in 1..corners.size {
    (from, to) = (corners[i - 1], corners[i])
    is_rounded = creases[from.portals_passed..to.portals_passed].has(true)
    way = Straightaway { from: from.point, to: to.point, is_rounded }
    for crossed in from.portals_passed..to.portals_passed {
      if way.waypoint_on(portals[crossed], creases[crossed]) is some(point) {
        extend(edit points, point)
      }
    }

    extend(edit points, to.point)
  }

  copy points[1..points.size - 1]
}

// The way from one corner to the next. If it crosses a crease, its waypoint there is rounded.
data Straightaway { from: Point, to: Point, is_rounded: Bool }

// Whether the line meets this end of a portal, or comes so near that rounding could move it over.
fn Straightaway.touches(self, vertex: Point) -> Bool {
  gap = leftness(@from, @to, vertex).abs()
  (x, y) = (@to.x - @from.x, @to.y - @from.y)
  is_near = gap <= x.abs() + y.abs()  // It's a unit away at most, along each axis.
  is_alongside = 0 < (vertex.x - @from.x) * x + (vertex.y - @from.y) * y < x * x + y * y
  gap == 0 or (@is_rounded and is_near and is_alongside)
}

fn Straightaway.waypoint_on(self, portal: Portal, is_crease: Bool) -> Point? {
  Portal { left, right } = portal

  // A vertex that's touched is a waypoint, so that rounding at a crease can't move the line over
  // it. If the line runs along the portal, the portals on either side have the same two vertices.
  match (@touches(left), @touches(right)) {
    (true, true) => none
    (true, false) => left
    (false, true) => right
    (false, false) => if is_crease { @crossing(portal) } else { none }
  }
}

fn Straightaway.crossing(self, portal: Portal) -> Point {
  Portal { left, right } = portal
  left_gap = leftness(@from, @to, left).abs()
  right_gap = leftness(@from, @to, right).abs()
  Point {
    x: divide(left.x, right.x, left_gap, right_gap),
    y: divide(left.y, right.y, left_gap, right_gap),
    z: divide(left.z, right.z, left_gap, right_gap),
  }
}

// Returns the whole number nearest to the point that divides `first` from `second` in this ratio.
fn divide(first: Int, second: Int, first_share: Int, second_share: Int) -> Int {
  offset = (second - first).mul_div(first_share, first_share + second_share, :half_even)
  first + (offset else panic("the offset is no more than the difference"))
}

// Adds a point, in place of the last one if the path goes straight through that.
fn extend(edit points: List<Point>, point: Point) {
  if points.size >= 2
      and is_straight_through(points[points.size - 2], points[points.size - 1], point) {
    _ = points.pop()
  }

  points.push(point)
}

// Whether the way from `from` to `to` goes through `middle` without a turn.
pub fn is_straight_through(from: Point, middle: Point, to: Point) -> Bool {
  (x1, y1, z1) = (middle.x - from.x, middle.y - from.y, middle.z - from.z)
  (x2, y2, z2) = (to.x - middle.x, to.y - middle.y, to.z - middle.z)
  is_in_line = x1 * y2 == y1 * x2 and y1 * z2 == z1 * y2 and z1 * x2 == x1 * z2
  is_in_line and x1 * x2 >= 0 and y1 * y2 >= 0 and z1 * z2 >= 0
}
