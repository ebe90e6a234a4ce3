fn at(x: Coordinate, y: Coordinate, z: Coordinate = 0) -> Point { Point { x, y, z } }

test "left is positive, right is negative, and height doesn't count" {
  expect leftness(at(0, 0), at(4, 0), at(1, 3)) == 12
  expect leftness(at(0, 0), at(4, 0), at(1, -3)) == -12
  expect leftness(at(0, 0), at(4, 4), at(9, 9, 7)) == 0
}

test "a triangle holds its edges and corners, and nothing beyond them" {
  triangle = Triangle { a: at(0, 0), b: at(10, 0), c: at(0, 10) }
  expect triangle.holds(each(at(0, 0), at(10, 0), at(5, 5), at(0, 3), at(2, 2)))
  expect not triangle.holds(each(at(-1, 3), at(3, -1), at(5, 6), at(11, 0)))
}

test "a slope holds a point that's within 5 cm of its surface" {
  slope = Triangle { a: at(0, 0), b: at(8000, 0, 4000), c: at(0, 8000, 8000) }
  expect slope.holds(at(2000, 1000, each(1500, 2000, 2500)))
  expect not slope.holds(at(2000, 1000, each(0, 1499, 2501)))
}

test "the largest triangle is exact" {
  far = max_coordinate
  triangle = Triangle { a: at(-far, -far, -far), b: at(far, -far, far), c: at(far, far, -far) }
  expect triangle.holds(at(0, 0, -far)) and not triangle.holds(at(0, 1, -far))
  expect not triangle.holds(at(-far, far, far))
}
