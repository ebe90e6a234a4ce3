import ./samples { at_units }

test "left is positive, right is negative, and height doesn't count" {
  expect leftness(at_units(0, 0), at_units(4, 0), at_units(1, 3)) == 12
  expect leftness(at_units(0, 0), at_units(4, 0), at_units(1, -3)) == -12
  expect leftness(at_units(0, 0), at_units(4, 4), at_units(9, 9, 7)) == 0
}

test "a triangle holds its edges and corners, and nothing beyond them" {
  triangle = Triangle { a: at_units(0, 0), b: at_units(10, 0), c: at_units(0, 10) }
  expect triangle.holds(
    each(at_units(0, 0), at_units(10, 0), at_units(5, 5), at_units(0, 3), at_units(2, 2))
  )
  expect not triangle.holds(each(at_units(-1, 3), at_units(3, -1), at_units(5, 6), at_units(11, 0)))
}

test "a slope holds a point that's within 5 cm of its surface" {
  slope = Triangle { a: at_units(0, 0), b: at_units(8000, 0, 4000), c: at_units(0, 8000, 8000) }
  expect slope.holds(at_units(2000, 1000, each(1500, 2000, 2500)))
  expect not slope.holds(at_units(2000, 1000, each(0, 1499, 2501)))
}

test "the largest triangle is exact" {
  far = max_coordinate
  triangle = Triangle {
    a: at_units(-far, -far, -far),
    b: at_units(far, -far, far),
    c: at_units(far, far, -far),
  }

  expect triangle.holds(at_units(0, 0, -far)) and not triangle.holds(at_units(0, 1, -far))
  expect not triangle.holds(at_units(-far, far, far))
}
