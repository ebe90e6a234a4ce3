import ./floor_model
import ./level/blueprint { Blueprint }
import ./samples { at, grid, meter, walk }

// A hall whose floor has these heights, a meter apart.
fn hall(millimeters: [Int]) -> Level {
  flat = grid([".".repeat(millimeters.size - 1)])
  vertices = flat.vertices.map(v => Point { ..v, z: 10 * millimeters[v.x / meter] })
  Level.build(Blueprint { ..flat, vertices })
}

// A stop at each meter of the hall. Those that `roles` doesn't name are on a change of slope.
fn stops_in(millimeters: [Int], roles: [(Int, Role)] = []) -> List<Stop> {
  var stops = List.filled_by(millimeters.size, x => Stop {
    point: Point { x: x * meter, y: meter / 2, z: 10 * millimeters[x] },
    role: if x == 0 or x == millimeters.size - 1 { :fixed } else { :slope },
  })

  for (x, role) in roles { stops[x].role = role }
  stops
}

fn thinned(level: Level, stops: List<Stop>) -> List<Point> {
  (first, last) = (stops[0].point, stops[stops.size - 1].point)
  thin(level, level.triangles_under(first), stops, level.triangles_under(last))
}

fn kept_meters(millimeters: [Int], roles: [(Int, Role)] = []) -> List<Int> {
  thinned(hall(millimeters), stops_in(millimeters, roles)).map(point => point.x / meter)
}

test "a 5 cm bump gets no waypoint, and a higher one only gets what it needs" {
  expect kept_meters([0, 0, 50, 0, 0]) == [0, 4]
  expect kept_meters([0, 0, 51, 0, 0]) == [0, 2, 4]
  expect kept_meters([0, 0, 500, 0, 0]) == [0, 1, 2, 3, 4]
}

test "a bump and a dip go together, though neither could go alone" {
  expect kept_meters([0, 50, -50, 0]) == [0, 3]
}

test "a bend stays, and a touched vertex doesn't stand in for a change of slope" {
  expect kept_meters([0, 0, 0, 0], [(1, :fixed)]) == [0, 1, 3]
  touched = [1, 2, 4, 5].map(x => (x, Role.touched))
  expect kept_meters([0, 0, 0, 0, 40, 80, 120], touched) == [0, 3, 6]
}

test "a waypoint that's off the floor goes if the rest can be walked, and else nothing does" {
  for (height, count) in [(0, 2), (500, 5)] {
    var stops = stops_in([0, 0, height, 0, 0])
    stops[2].point.z += meter
    expect thinned(hall([0, 0, height, 0, 0]), stops).size == count
  }
}

test "a shortcut that lands on the wrong floor isn't taken" {
  // A bridge with a hump starts 4 cm above a hall, and goes on beyond the end of it.
  bridge = hall([40, 400, 40, 40, 40]).blueprint
  var blueprint = grid(["..."])
  offset = blueprint.vertices.size
  blueprint.vertices.extend(bridge.vertices)
  for [a, b, c] in bridge.triangles {
    blueprint.triangles.push([a + offset, b + offset, c + offset])
  }

  expect thinned(Level.build(blueprint), stops_in([40, 400, 40, 40, 40]))
    == [at(0, 0.5, 0.04), at(1, 0.5, 0.4), at(2, 0.5, 0.04), at(4, 0.5, 0.04)]
}

type Rise = Int where -80 <= it <= 80

test "what's kept can be walked, and couldn't be without any one more" (rises: [Rise; 12]) {
  millimeters = List.filled_by(rises.size + 1, x => rises[..x].sum(rise => Int(rise)))
  level = hall(millimeters)
  points = thinned(level, stops_in(millimeters))
  expect floor_model.allows(level.blueprint, walk(points))
  for i in 1..points.size - 1 {
    expect not floor_model.allows(level.blueprint, walk(points[..i] + points[i + 1..]))
  }
}
