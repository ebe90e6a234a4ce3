import random
import ./floor_model
import ./geometry { distance, leftness }
import ./level/blueprint { Blueprint, Door, Ladder }
import ./old_module { finder_for, spot }
import ./route { Move }
import ./samples { Layout, Terrain, World, at, grid, point_in, ridge, walk }

test "a path may touch a corner or follow a wall, but not cut the corner by a hair" {
  level = Level.build(grid(["..", "#."]))
  expect passes(level, walk([at(0, 0), at(2, 2)]))
  expect passes(level, walk([at(0, 1), at(2, 1), at(2, 0), at(0, 0)]))
  expect not passes(level, walk([at(0, 0.0001), at(2, 2)]))
}

test "a path can't start or end off the floor, or cross a hole" {
  level = Level.build(grid(["...", ".#.", "..."]))
  expect passes(level, walk([at(0.5, 0.5)]))
  expect not passes(level, walk([at(1.5, 1.5)]))
  expect not passes(level, walk([at(1.5, 1.5), at(0.5, 0.5)]))
  expect not passes(level, walk([at(0.5, 0.5), at(1.5, 1.5)]))
  expect not passes(level, walk([at(0.5, 1.5), at(2.5, 1.5), at(2.5, 2.5)]))
}

test "rooms that only touch at a corner aren't joined" {
  level = Level.build(grid([".#", "#."]))
  expect not passes(level, walk([at(0, 0), at(2, 2)]))
  expect not passes(level, walk([at(0, 0), at(1, 1), at(2, 2)]))
}

test "a wall with no thickness still stops a path" {
  level = Level.build(Blueprint {
    vertices: [at(0, 0), at(1, 0), at(0, 1), at(1, 0), at(0, 1), at(1, 1)],
    triangles: [[0, 1, 2], [3, 4, 5]],
  })

  expect not passes(level, walk([at(0, 0), at(1, 1)]))
  expect not passes(level, walk([at(0, 0), at(0.5, 0.5), at(1, 1)]))
}

test "a path can't tunnel through a ridge" {
  level = Level.build(ridge())
  expect passes(level, walk([at(0, 1), at(1, 1, 1), at(2, 1)]))
  expect not passes(level, walk([at(0, 1), at(2, 1)]))
}

test "a path can't reach a floor above it by a way that doubles back" {
  // The line runs along a thin wall to its tip at x = 7, and meets another wall at x = 8. Around
  // the tip, the floor leads back to x = 3, and from there a ramp passes just over both walls.
  level = Level.build(Blueprint {
    vertices: [
      at(0, 0),
      at(7, 0),
      at(3, 2),
      at(8, 0),
      at(5, -2),
      at(3, 0),
      at(2, 0),
      at(3, 1, 0.04),
      at(10, 0, 0.04),
    ],
    triangles: [[0, 1, 2], [1, 2, 3], [1, 3, 4], [1, 4, 5], [5, 4, 6], [5, 6, 7], [5, 7, 8]],
  })

  expect passes(level, walk([at(1, 0), at(7, 0), at(3, 0), at(10, 0, 0.04)]))
  expect not floor_model.allows(level.blueprint, walk([at(1, 0), at(10, 0, 0.04)]))
  expect not passes(level, walk([at(1, 0), at(10, 0, 0.04)]))
}

fn via(start: Point, stop: Point, move: Move, after: Point, end: Point) -> Route {
  Route {
    start,
    legs: [Leg { to: stop, move: :walk }, Leg { to: after, move }, Leg { to: end, move: :walk }],
  }
}

test "a door is only passed by pausing in it" {
  doors: List<Door> = [Door { name: "a", posts: [1, 5] }, Door { name: "b", posts: [2, 6] }]
  level = Level.build(Blueprint { ..grid(["..."]), doors })
  (west, doorway, east) = (at(0.5, 0.5), at(1, 0.5), at(1.5, 0.5))
  expect passes(level, via(west, doorway, :door(0), doorway, east))
  expect passes(level, via(east, doorway, :door(0), doorway, west))
  expect not passes(level, via(west, doorway, each(:walk, :door(1), :door(9)), doorway, east))
  expect not passes(level, via(west, doorway, :door(0), east, east))
  expect not passes(level, via(west, west, :door(0), west, east))
}

test "a ladder is only climbed from one end to the other" {
  (bottom, top) = (at(0.5, 0.5), at(2.5, 0.5))
  level = Level.build(Blueprint { ..grid([".#."]), ladders: [Ladder { name: "a", bottom, top }] })
  expect passes(level, via(at(0, 0), bottom, :ladder(0), top, at(3, 1)))
  expect passes(level, via(at(3, 1), top, :ladder(0), bottom, at(0, 0)))
  expect not passes(level, via(at(0, 0), bottom, :ladder(1), top, at(3, 1)))
  expect not passes(level, via(at(0, 0), at(0, 0), :ladder(0), top, at(3, 1)))
  expect not passes(level, via(at(0, 0), bottom, :ladder(0), at(3, 1), at(3, 1)))
  expect not passes(level, via(at(3, 1), bottom, :ladder(0), top, at(3, 1)))
}

test "every old path passes the floor check" (seed: u32, terrain: Terrain, layout: Layout) {
  World { level, trips } = World(seed, terrain, layout)
  var finder = finder_for(level)
  for (from, to) in trips {
    if finder.find(spot(level, from), spot(level, to)) is some(answer) {
      expect passes(level, answer.route())
    }
  }
}

// The edges that can't be walked over: those with a door, and those with nothing beyond them.
fn barriers(blueprint: Blueprint) -> List<(Point, Point)> {
  var all = List<(Point, Point)>()
  for [a, b, c] in blueprint.triangles {
    for (first, second) in [(a, b), (b, c), (c, a)] {
      if blueprint.triangles.count(other => other.has(first) and other.has(second)) == 1
          or blueprint.doors.any(door => door.posts.has(first) and door.posts.has(second)) {
        all.push((blueprint.vertices[first], blueprint.vertices[second]))
      }
    }
  }

  all
}

test "on a flat floor, a line passes unless it crosses a wall or a door" (seed: u32) {
  World { level, trips } = World(seed, :skewed)
  walls = barriers(level.blueprint)
  for (from, _) in trips {
    for (_, to) in trips {
      // For each wall, these are both negative if the line crosses it. A zero may be a touch, which
      // is left to the next test.
      signs = walls
        .filter(((a, _)) => a.z == from.z)
        .map(
          ((a, b)) => max(
            leftness(from, to, a).sign() * leftness(from, to, b).sign(),
            leftness(a, b, from).sign() * leftness(a, b, to).sign(),
          )
        )

      if from.z != to.z or signs.has(-1) {
        expect not passes(level, walk([from, to]))
      } else if not signs.has(0) {
        expect passes(level, walk([from, to]))
      }
    }
  }
}

// A point that's near this one, and often on a wall, in a doorway or a hair away from one.
fn point_near(blueprint: Blueprint, edit rng: random.Rng, here: Point, hovers: Bool) -> Point {
  var points = List.filled_by(12, _ => point_in(blueprint, edit rng, hovers))
  for ladder in blueprint.ladders { points.extend([ladder.bottom, ladder.top]) }
  point = points.filter(other => other != here).min_by(other => distance(here, other)) else here
  if rng.chance(0.8) { return point }

  // It moves toward zero, so as to stay in range.
  [x, y, z] =
    [point.x, point.y, point.z].map(value => value - value.sign() * rng.below(2)) else never
  Point { x, y, z }
}

// A character wanders at random, and at each stop tries a walk, every door and every ladder. This
// returns the routes on which the floor check and the model disagree, and counts the others.
fn wander(
  seed: u32,
  terrain: Terrain,
  layout: Layout,
  edit verdicts: Map<(Text, Bool), Int>,
) -> List<Route> {
  World { level, trips } = World(seed, terrain, layout)
  blueprint = level.blueprint
  var rng = random.new(seed), route = walk([trips[0].0]), disputed = List<Route>()
  var on = floor_model.triangles_at(blueprint, route.start)
  for _ in 0..25 {
    here = route.end()
    var legs: List<Leg> = [
      Leg { to: point_near(blueprint, edit rng, here, layout.hovers), move: :walk },
    ]
    for door in 0..blueprint.doors.size { legs.push(Leg { to: here, move: :door(door) }) }
    for number, ladder in blueprint.ladders {
      to = if here == ladder.top { ladder.bottom } else { ladder.top }
      legs.push(Leg { to, move: :ladder(number) })
    }

    var possible = List<(Leg, List<Size>)>()
    for leg in legs {
      after = floor_model.follow(blueprint, on, here, leg)
      longer = Route { ..route, legs: route.legs + [leg] }
      if passes(level, longer) == after.is_empty() { disputed.push(longer) }
      kind = match leg.move {
        :walk => "walk"
        :door(_) => "door"
        :ladder(_) => "ladder"
      }

      verdicts.increment((kind, not after.is_empty()))
      if not after.is_empty() { possible.push((leg, after)) }
    }

    if rng.choice(possible) is some((leg, after)) {
      route.legs.push(leg)
      on = after
    }
  }

  disputed
}

test "the floor check agrees with the model, even where a path touches a wall" (
  seed: u32,
  terrain: Terrain,
  layout: Layout,
) {
  var verdicts = Map<(Text, Bool), Int>()
  expect wander(seed, terrain, layout, edit verdicts) == []
}

test "the wanderer is often let through, and often refused, in each kind of move" {
  var verdicts = Map<(Text, Bool), Int>()
  for seed in 0..60 {
    expect wander(u32(seed), Terrain.all[seed % 3], Layout.numbered(seed), edit verdicts) == []
  }

  expect verdicts.size == 6 and verdicts.all((_, count) => count > 100)
}
