import ./floor_model
import ./geometry { Point }
import ./level/blueprint { Blueprint, Door }
import ./old_module { spot }
import ./samples { Layout, Terrain, World, at, grid, ridge }

fn is_open(blueprint: Blueprint, from: Point, to: Point) -> Bool {
  level = Level.build(blueprint)
  triangles_along(level, spot(level, from), spot(level, to)) is not none
}

test "a line may touch a corner, run along a wall or go over a hill, but not cross a gap" {
  yard = grid(["...", ".#.", "..."])
  expect is_open(yard, at(0, 2), at(2, 0)) and is_open(yard, at(0, 1), at(3, 1))
  expect not is_open(yard, at(0, 2.001), at(2, 0))
  expect is_open(ridge(), at(0, 0), at(2, 3))
}

test "a line can't slip between rooms that touch at a corner" {
  expect not is_open(grid([".#", "#."]), at(0.5, 0.5), at(1.5, 1.5))
}

test "a door in open floor is in the way, except for a trip that starts in it" {
  yard = Blueprint { ..grid(["..", "..", ".."]), doors: [Door { name: "gate", posts: [4, 7] }] }
  expect not is_open(yard, at(0, 1.5), at(2, 1.5))
  expect is_open(yard, at(0, 1), at(2, 1)) and is_open(yard, at(1, 0), at(1, 3))
  expect is_open(yard, at(1, 1.5), at(each(0.0, 2.0), 1.5))
}

test "a line is open just when the model says so, and its triangles lie along it" (
  seed: u32,
  terrain: Terrain,
  layout: Layout,
) {
  World { level, trips } = World(seed, terrain, layout)
  for (from, _) in trips {
    for (_, to) in trips {
      (start, goal) = (spot(level, from), spot(level, to))
      found = triangles_along(level, start, goal)
      expect (found is not none)
        == floor_model.is_line_open(level.blueprint, start.triangles, from, to, goal.triangles)

      triangles = found else continue
      expect start.triangles.has(triangles[0])
      expect goal.triangles.has(triangles[triangles.size - 1])
      for i in 1..triangles.size {
        expect floor_model.neighbors(level.blueprint, triangles[i - 1]).has((triangles[i], none))
      }

      // The line is still open with no other floor.
      strip = Blueprint {
        ..level.blueprint,
        triangles: triangles.map(triangle => level.blueprint.triangles[triangle]),
      }

      expect floor_model.is_line_open(strip, [0], from, to, [triangles.size - 1])
    }
  }
}
