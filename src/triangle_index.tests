// There are few of these, so triangles often touch and overlap.
type Small = Int where 0 <= it <= 5
type Sketch = (Small, Small, Small)

fn point_of(sketch: Sketch) -> Point {
  Point { x: sketch.0, y: sketch.1, z: sketch.2 * height_tolerance / 2 }
}

test "no triangle that holds a point is missed" (corners: List<[Sketch; 3]>, sketch: Sketch) {
  triangles = corners.filter_map(three => {
    (a, b, c) = (point_of(three[0]), point_of(three[1]), point_of(three[2]))
    if leftness(a, b, c) > 0 { Triangle { a, b, c } } else { none }
  })

  point = point_of(sketch)
  near = TriangleIndex.new(triangles).near(point)
  for number, triangle in triangles {
    if triangle.holds(point) { expect near.has(number) }
  }
}

test "distant triangles are left out" {
  row = List.filled_by(1000, i => Triangle {
    a: Point { x: 10 * i, y: 0, z: 0 },
    b: Point { x: 10 * i + 10, y: 0, z: 0 },
    c: Point { x: 10 * i, y: 10, z: 0 },
  })

  index = TriangleIndex.new(row)
  expect index.near(Point { x: 7000, y: 0, z: 0 }).sorted() == [699, 700]
  expect index.near(Point { x: 7000, y: 0, z: height_tolerance + 1 }).is_empty()
}
