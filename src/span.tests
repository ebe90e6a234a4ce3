import ./geometry { max_coordinate }
import ./samples { at }

// The span in hundredths of the line.
fn percents(triangle: Triangle, from: Point, to: Point) -> (i128, i128)? {
  Span { first, last } = try span_on(triangle, from, to)
  (100 * first.part / first.whole, 100 * last.part / last.whole)
}

test "a line is cut at a triangle's sides, and at 5 cm above and below it" {
  triangle = Triangle { a: at(0, 0), b: at(4, 0), c: at(0, 4) }
  expect percents(triangle, at(-1, 1), at(9, 1)) == (10, 40)
  expect percents(triangle, at(1, 1, 0.5), at(1, 1, -0.5)) == (45, 55)
  expect percents(triangle, at(1, 1), at(1, 1)) == (0, 100)
  expect percents(triangle, at(4, -1), at(4, 1)) == (50, 50)
  expect percents(triangle, at(3, -2), at(6, 1)) is none
  expect percents(triangle, at(1, 1, 1), at(2, 1, 1)) is none
}

test "a line across the largest triangle is cut exactly" {
  far = max_coordinate
  triangle = Triangle {
    a: Point { x: -far, y: -far, z: 0 },
    b: Point { x: far, y: -far, z: 0 },
    c: Point { x: far, y: far, z: 0 },
  }

  (above, below) = (Point { x: -far, y: far, z: far }, Point { x: far, y: -far, z: -far })
  expect percents(triangle, above, below) == (50, 50)
}
