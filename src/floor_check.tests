import ./geometry { Triangle, leftness }
import ./level { Blueprint, Door, Ladder }
import ./old_module { finder_for, spot }
import ./route { Move }
import ./samples { Layout, Terrain, World, at, grid, ridge, walk }

test "a path may touch a corner or follow a wall, but not cut the corner by a hair" {
  level = Level.build(grid(["..", "#."]))
  expect passes(level, walk([at(0, 0), at(2, 2)]))
  expect passes(level, walk([at(0, 1), at(2, 1), at(2, 0), at(0, 0)]))
  expect not passes(level, walk([at(0, 0.0001), at(2, 2)]))
}

test "a path can't start or end off the floor, or cross a hole" {
  level = Level.build(grid(["...", ".#.", "..."]))
  expect passes(level, walk([at(0.5, 0.5)]))
  expect not passes(level, walk([at(1.5, 1.5)]))
  expect not passes(level, walk([at(1.5, 1.5), at(0.5, 0.5)]))
  expect not passes(level, walk([at(0.5, 0.5), at(1.5, 1.5)]))
  expect not passes(level, walk([at(0.5, 1.5), at(2.5, 1.5), at(2.5, 2.5)]))
}

test "rooms that only touch at a corner aren't joined" {
  level = Level.build(grid([".#", "#."]))
  expect not passes(level, walk([at(0, 0), at(2, 2)]))
  expect not passes(level, walk([at(0, 0), at(1, 1), at(2, 2)]))
}

test "a wall with no thickness still stops a path" {
  level = Level.build(Blueprint {
    vertices: [at(0, 0), at(1, 0), at(0, 1), at(1, 0), at(0, 1), at(1, 1)],
    triangles: [[0, 1, 2], [3, 4, 5]],
  })

  expect not passes(level, walk([at(0, 0), at(1, 1)]))
  expect not passes(level, walk([at(0, 0), at(0.5, 0.5), at(1, 1)]))
}

test "a path can't tunnel through a ridge" {
  level = Level.build(ridge())
  expect passes(level, walk([at(0, 1), at(1, 1, 1), at(2, 1)]))
  expect not passes(level, walk([at(0, 1), at(2, 1)]))
}

fn via(start: Point, stop: Point, move: Move, after: Point, end: Point) -> Route {
  Route {
    start,
    legs: [Leg { to: stop, move: :walk }, Leg { to: after, move }, Leg { to: end, move: :walk }],
  }
}

test "a door is only passed by pausing in it" {
  doors: List<Door> = [Door { name: "a", posts: [1, 5] }, Door { name: "b", posts: [2, 6] }]
  level = Level.build(Blueprint { ..grid(["..."]), doors })
  (west, doorway, east) = (at(0.5, 0.5), at(1, 0.5), at(1.5, 0.5))
  expect passes(level, via(west, doorway, :door(0), doorway, east))
  expect passes(level, via(east, doorway, :door(0), doorway, west))
  expect not passes(level, via(west, doorway, each(:walk, :door(1), :door(9)), doorway, east))
  expect not passes(level, via(west, doorway, :door(0), east, east))
  expect not passes(level, via(west, west, :door(0), west, east))
}

test "a ladder is only climbed from one end to the other" {
  (bottom, top) = (at(0.5, 0.5), at(2.5, 0.5))
  level = Level.build(Blueprint { ..grid([".#."]), ladders: [Ladder { name: "a", bottom, top }] })
  expect passes(level, via(at(0, 0), bottom, :ladder(0), top, at(3, 1)))
  expect passes(level, via(at(3, 1), top, :ladder(0), bottom, at(0, 0)))
  expect not passes(level, via(at(0, 0), bottom, :ladder(1), top, at(3, 1)))
  expect not passes(level, via(at(0, 0), at(0, 0), :ladder(0), top, at(3, 1)))
  expect not passes(level, via(at(0, 0), bottom, :ladder(0), at(3, 1), at(3, 1)))
  expect not passes(level, via(at(3, 1), bottom, :ladder(0), top, at(3, 1)))
}

test "every old path passes" (seed: u32, terrain: Terrain, layout: Layout) {
  World { level, trips } = World(seed, terrain, layout)
  var finder = finder_for(level)
  for (from, to) in trips {
    if finder.find(spot(level, from), spot(level, to)) is some(corridor) {
      expect passes(level, corridor.old_route())
    }
  }
}

// The edges that can't be walked over: those with a door, and those with nothing beyond them.
fn barriers(level: Level) -> List<(Point, Point)> {
  var all = List<(Point, Point)>()
  for number, Triangle { a, b, c } in level.triangles {
    open = level.exits[number].filter(exit => exit.door is none)
    for (first, second) in [(a, b), (b, c), (c, a)] {
      if not open.any(exit => level.blueprint.vertices[exit.right] == first) {
        all.push((first, second))
      }
    }
  }

  all
}

test "on a flat floor, a line passes unless it crosses a wall or a door" (seed: u32) {
  World { level, trips } = World(seed, :skewed)
  walls = barriers(level)
  for (from, _) in trips {
    for (_, to) in trips {
      // For each wall, these are both negative if the line crosses it. A zero may be a touch, which
      // this model can't judge and the examples above cover.
      signs = walls
        .filter(((a, _)) => a.z == from.z)
        .map(
          ((a, b)) => max(
            leftness(from, to, a).sign() * leftness(from, to, b).sign(),
            leftness(a, b, from).sign() * leftness(a, b, to).sign(),
          )
        )

      if from.z != to.z or signs.has(-1) {
        expect not passes(level, walk([from, to]))
      } else if not signs.has(0) {
        expect passes(level, walk([from, to]))
      }
    }
  }
}
