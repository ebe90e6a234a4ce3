import ./level/blueprint { Door, Ladder }
import ./samples { at }

//   3---2
//   |1/0|
//   0---1
pub fn square() -> Blueprint {
  Blueprint {
    vertices: [at(0, 0), at(1, 0), at(1, 1), at(0, 1)],
    triangles: [[0, 1, 2], [0, 3, 2]],
  }
}

pub fn door(first: Size, second: Size) -> Door { Door { name: "door", posts: [first, second] } }

pub fn verdict(blueprint: Blueprint) -> Text {
  _ = Level.build(blueprint) catch flaw { return "{flaw}" }
  "accepted"
}

test "triangles that share an edge are joined, whichever way their corners go" {
  level = Level.build(Blueprint { ..square(), doors: [door(2, 0)] })
  expect level.exits[0] == [Exit { to: 1, left: 0, right: 2, door: 0 }]
  expect level.exits[1] == [Exit { to: 0, left: 2, right: 0, door: 0 }]
}

test "an edge with its own copies of the vertices is a wall" {
  var blueprint = square()
  blueprint.vertices.push(at(0, 0))
  blueprint.triangles[1] = [4, 3, 2]
  expect Level.build(blueprint).exits.all(exits => exits.is_empty())
}

test "a point is on every triangle that it touches" {
  level = Level.build(square())
  expect level.triangles_under(at(0.75, 0.25)) == [0]
  expect level.triangles_under(at(0.5, 0.5)).sorted() == [0, 1]
  expect level.triangles_under(each(at(1.001, 0.5), at(0.5, 0.5, 0.051))).is_empty()
}

test "a level with no floor is allowed" {
  expect Level.build(Blueprint { vertices: [], triangles: [] }).triangles_under(at(0, 0)).is_empty()
}

test "flawed triangles are refused" {
  expect Level.build(Blueprint { ..square(), triangles: [[0, 1, 4]] }) fails :unknown_vertex(0, 4)
  expect Level.build(Blueprint { ..square(), triangles: [[0, 1, 2], [0, 1, 1]] }) fails :no_area(1)
  expect Level.build(Blueprint {
    ..square(),
    triangles: [[0, 1, 2], [3, 1, 0]],
  }) fails :same_side_of_edge(0, 1)
}

test "misplaced doors and ladders are refused" {
  misplaced = each(door(0, 1), door(1, 0), door(1, 3), door(0, 0), door(0, 9))
  expect Level.build(Blueprint { ..square(), doors: [misplaced] }) fails :misplaced_door(0)
  expect Level.build(Blueprint {
    ..square(),
    doors: [door(0, 2), door(2, 0)],
  }) fails :shared_doorway(0, 1)

  (bottom, top) = each((at(0, 0), at(0, 0, 3)), (at(0, 0, -3), at(0, 0)))
  ladder = Ladder { name: "ladder", bottom, top }
  expect Level.build(Blueprint { ..square(), ladders: [ladder] }) fails :ladder_off_floor(0)
}
