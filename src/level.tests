import random
import ./floor_model
import ./samples { Layout, Terrain, World, at, grid, point_in }

//   3---2
//   |1/0|
//   0---1
fn square() -> Blueprint {
  Blueprint {
    vertices: [at(0, 0), at(1, 0), at(1, 1), at(0, 1)],
    triangles: [[0, 1, 2], [0, 3, 2]],
  }
}

fn door(first: Size, second: Size) -> Door { Door { name: "door", posts: [first, second] } }

test "triangles that share an edge are linked, whichever way their corners go" {
  level = Level.build(Blueprint { ..square(), doors: [door(2, 0)] })
  expect level.exits[0] == [Exit { to: 1, left: 0, right: 2, door: 0 }]
  expect level.exits[1] == [Exit { to: 0, left: 2, right: 0, door: 0 }]
}

test "an edge with its own copies of the vertices is a wall" {
  var blueprint = square()
  blueprint.vertices.push(at(0, 0))
  blueprint.triangles[1] = [4, 3, 2]
  expect Level.build(blueprint).exits.all(exits => exits.is_empty())
}

test "a point is on every triangle that it touches" {
  level = Level.build(square())
  expect level.triangles_under(at(0.75, 0.25)) == [0]
  expect level.triangles_under(at(0.5, 0.5)).sorted() == [0, 1]
  expect level.triangles_under(each(at(1.001, 0.5), at(0.5, 0.5, 0.051))).is_empty()
}

test "a level with no floor is allowed" {
  expect Level.build(Blueprint { vertices: [], triangles: [] }).triangles_under(at(0, 0)).is_empty()
}

test "flawed triangles are refused" {
  expect Level.build(Blueprint { ..square(), triangles: [[0, 1, 4]] }) fails :unknown_vertex(0, 4)
  expect Level.build(Blueprint { ..square(), triangles: [[0, 1, 2], [0, 1, 1]] }) fails :no_area(1)
  expect Level.build(Blueprint { ..square(), triangles: [[0, 1, 2], [3, 1, 0]] }) fails :overlap(
    0,
    1,
  )
}

test "a copy of a triangle is refused after every other flaw in the triangles and the doors" {
  var twice = square()
  twice.vertices.extend([at(1, 1), at(0, 0)])
  twice.triangles.push([3, 4, 5])
  expect Level.build(twice) fails :drawn_twice(1, 2)
  expect Level.build(Blueprint { ..twice, doors: [door(0, 1)] }) fails :misplaced_door(0)

  (last, flaw): ([Size; 3], Flaw) =
    each(([0, 1, 9], :unknown_vertex(3, 9)), ([0, 1, 1], :no_area(3)), ([1, 2, 0], :overlap(0, 3)))
  twice.triangles.push(last)
  expect verdict(twice) == "{flaw}"
}

test "misplaced doors and ladders are refused" {
  misplaced = each(door(0, 1), door(1, 0), door(1, 3), door(0, 0), door(0, 9))
  expect Level.build(Blueprint { ..square(), doors: [misplaced] }) fails :misplaced_door(0)
  expect Level.build(Blueprint {
    ..square(),
    doors: [door(0, 2), door(2, 0)],
  }) fails :shared_doorway(0, 1)

  (bottom, top) = each((at(0, 0), at(0, 0, 3)), (at(0, 0, -3), at(0, 0)))
  ladder = Ladder { name: "ladder", bottom, top }
  expect Level.build(Blueprint { ..square(), ladders: [ladder] }) fails :ladder_off_floor(0)
}

//   6---7---8
//   |   |   |
//   3---4---5
//   |   |   |
//   0---1---2
fn yard(doors: [Door], ladder_end: Point) -> Blueprint {
  ladder = Ladder { name: "ladder", bottom: at(0.5, 0.1), top: ladder_end }
  Blueprint { ..grid(["..", ".."]), doors, ladders: [ladder] }
}

test "a door's post is clear only if there's a way around it on the spot" {
  expect Level.build(yard([door(1, 4)], at(1, 1))).blueprint.ladders.size == 1
  expect Level.build(yard([door(1, 4), door(4, 7)], at(1, 1))) fails :unclear_ladder(0)

  // These two sides are joined too, but only by way of other triangles.
  end = each(at(1, 0), at(1, 0.999))
  expect Level.build(yard([door(1, 4)], end)) fails :unclear_ladder(0)
}

// A world's floor and doors, with ladders that end anywhere, and now and then in the air.
fn with_any_ladders(seed: u32, terrain: Terrain, layout: Layout) -> Blueprint {
  var rng = random.new(seed), blueprint = World(seed, terrain, layout).level.blueprint
  blueprint.ladders = List.filled_by(1 + rng.below(4), _ => {
    [bottom, top] = List.filled_by(2, _ => {
      point = point_in(blueprint, edit rng, layout.hovers)
      if rng.chance(0.1) { Point { ..point, z: point.z - point.z.sign() * 600 } } else { point }
    }) else never

    Ladder { name: "ladder", bottom, top }
  })

  blueprint
}

fn verdict_of_model(blueprint: Blueprint) -> Text {
  for number, ladder in blueprint.ladders {
    ends = [ladder.bottom, ladder.top]
    if ends.any(end => floor_model.triangles_at(blueprint, end).is_empty()) {
      return "ladders[{number}]: one of its ends isn't on the floor"
    }

    if not ends.all(end => floor_model.is_clear(blueprint, end)) {
      return "ladders[{number}]: one of its ends is on two floors, or on both sides of a wall or a door"
    }
  }

  "accepted"
}

fn verdict(blueprint: Blueprint) -> Text {
  _ = Level.build(blueprint) catch flaw { return "{flaw}" }
  "accepted"
}

test "a level is refused just when a ladder's end is off the floor or isn't clear" (
  seed: u32,
  terrain: Terrain,
  layout: Layout,
) {
  blueprint = with_any_ladders(seed, terrain, layout)
  expect verdict(blueprint) == verdict_of_model(blueprint)
}

test "random ladders are often accepted, and often refused for each reason" {
  verdicts = List.filled_by(
    120,
    seed => verdict(with_any_ladders(u32(seed), Terrain.all[seed % 3], Layout.numbered(seed))),
  )

  for words in ["accepted", "isn't on the floor", "both sides"] {
    expect verdicts.count(text => text.contains(words)) > 15
  }
}

// A world with a few more triangles, anywhere in its list. Each has the points of another in any
// order, but for one that may be a millimeter higher or lower.
fn with_copies(seed: u32, terrain: Terrain, layout: Layout) -> Blueprint {
  var rng = random.new(seed)
  var blueprint = Blueprint { ..World(seed, terrain, layout).level.blueprint, ladders: [] }
  for _ in 0..1 + rng.below(3) {
    corners = rng.choice(blueprint.triangles) else panic("the world has a floor")
    var points = corners.map(corner => blueprint.vertices[corner])
    rng.shuffle(edit points)
    if rng.chance(0.5) {
      points[0].z += if points[0].z > 0 { -10 } else { 10 }
    }

    first = blueprint.vertices.size
    blueprint.vertices.extend(points)
    blueprint.triangles.insert(rng.below(blueprint.triangles.size + 1), [
      first,
      first + 1,
      first + 2,
    ])
  }

  blueprint
}

fn verdict_on_copies(blueprint: Blueprint) -> Text {
  all = blueprint.triangles.map(corners => corners.map(corner => blueprint.vertices[corner]))
  for second, points in all {
    if all[..second].find_where(others => others.all(point => points.has(point))) is some(first) {
      return "triangles[{second}]: it has the same three points as triangles[{first}]"
    }
  }

  "accepted"
}

test "a level is refused for its first triangle that repeats another, but not for a near miss" (
  seed: u32,
  terrain: Terrain,
  layout: Layout,
) {
  blueprint = with_copies(seed, terrain, layout)
  expect verdict(blueprint) == verdict_on_copies(blueprint)
}
