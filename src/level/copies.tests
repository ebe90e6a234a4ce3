import random
import ../level { Level, door, square, verdict }
import ../samples { Layout, Terrain, World, at }

// A world with a few more triangles, anywhere in its list. Each has the points of another in any
// order, but for one that may be a millimeter higher or lower.
fn with_copies(seed: u32, terrain: Terrain, layout: Layout) -> Blueprint {
  var rng = random.new(seed)
  var blueprint = Blueprint { ..World(seed, terrain, layout).level.blueprint, ladders: [] }
  for _ in 0..1 + rng.below(3) {
    corners = rng.choice(blueprint.triangles) else panic("the world has a floor")
    var points = corners.map(corner => blueprint.vertices[corner])
    rng.shuffle(edit points)
    if rng.chance(0.5) {
      points[0].z += if points[0].z > 0 { -10 } else { 10 }
    }

    first = blueprint.vertices.size
    blueprint.vertices.extend(points)
    blueprint.triangles.insert(rng.below(blueprint.triangles.size + 1), [
      first,
      first + 1,
      first + 2,
    ])
  }

  blueprint
}

fn verdict_of_model(blueprint: Blueprint) -> Text {
  all = blueprint.triangles.map(corners => corners.map(corner => blueprint.vertices[corner]))
  for second, points in all {
    if all[..second].find_where(others => others.all(point => points.has(point))) is some(first) {
      return "triangles[{second}]: it has the same three points as triangles[{first}]"
    }
  }

  "accepted"
}

test "a copy of a triangle is refused after every other flaw in the triangles and the doors" {
  var twice = square()
  twice.vertices.extend([at(1, 1), at(0, 0)])
  twice.triangles.push([3, 4, 5])
  expect Level.build(twice) fails :drawn_twice(1, 2)
  expect Level.build(Blueprint { ..twice, doors: [door(0, 1)] }) fails :misplaced_door(0)

  (last, flaw): ([Size; 3], Flaw) = each(
    ([0, 1, 9], :unknown_vertex(3, 9)),
    ([0, 1, 1], :no_area(3)),
    ([1, 2, 0], :same_side_of_edge(0, 3)),
  )
  twice.triangles.push(last)
  expect verdict(twice) == "{flaw}"
}

test "a level is refused for its first triangle that repeats another, but not for a near miss" (
  seed: u32,
  terrain: Terrain,
  layout: Layout,
) {
  blueprint = with_copies(seed, terrain, layout)
  expect verdict(blueprint) == verdict_of_model(blueprint)
}
