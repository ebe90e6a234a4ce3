import ./samples { at }

// Makes the portals of a strip, in which each new vertex replaces the left or the right end.
fn strip(left: Point, right: Point, vertices: [(Side, Point)]) -> List<Portal> {
  var portal = Portal { left, right }
  var portals: List<Portal> = [portal]
  for (side, vertex) in vertices {
    if side == :left { portal.left = vertex } else { portal.right = vertex }
    portals.push(portal)
  }

  portals
}

fn points(from: Point, portals: [Portal], to: Point) -> List<Point> {
  pull_taut(from, portals, to).map(corner => corner.point)
}

// This goes east, turns north around (2, 1), and turns east again around (3, 3).
fn dogleg() -> List<Portal> {
  strip(at(1, 1), at(1, 0), [
    (:left, at(2, 1)),
    (:right, at(3, 0)),
    (:right, at(3, 3)),
    (:left, at(2, 4)),
    (:left, at(5, 4)),
  ])
}

test "the path bends only at the corners that are in its way" {
  expect points(at(0, 0.5), dogleg(), at(5, 3.5)) == [at(0, 0.5), at(2, 1), at(3, 3), at(5, 3.5)]
  expect points(at(0, 0.5), dogleg()[..3], at(2.9, 1)) == [at(0, 0.5), at(2.9, 1)]
  expect points(at(0, 0), [], at(1, 1)) == [at(0, 0), at(1, 1)]
}

test "an endpoint may be on a portal, or on the very corner" {
  expect points(at(1, 0.5), dogleg(), at(4, 3.5)) == [at(1, 0.5), at(2, 1), at(3, 3), at(4, 3.5)]
  expect points(at(2, 1), dogleg()[1..], at(3, 3)) == [at(2, 1), at(3, 3)]
  expect points(at(1, 0.2), dogleg()[..1], at(1, 0.8)) == [at(1, 0.2), at(1, 0.8)]
}

test "a spiral that passes over itself is followed all the way around" {
  compass = [(1.0, 0.0), (0.0, 1.0), (-1.0, 0.0), (0.0, -1.0)]
  ring = List.filled_by(9, i => (compass[i % 4].0, compass[i % 4].1, F64(i)))
  var vertices = List<(Side, Point)>()
  for (x, y, z) in ring[1..] {
    vertices.extend([(Side.right, at(3 * x, 3 * y, z)), (Side.left, at(x, y, z))])
  }

  path = points(at(1.5, -0.1), strip(at(1, 0), at(3, 0), vertices), at(1.5, 0.1, 8))
  expect path[1..path.size - 1] == ring[1..8].map(((x, y, z)) => at(x, y, z))
}
