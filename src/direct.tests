import random
import ./corridor { Corridor }
import ./floor_model
import ./geometry { leftness }
import ./level/blueprint { Blueprint, Door }
import ./old_module { Answer }
import ./old_paths { corridor_for, step }
import ./route { Leg, Route }
import ./samples {
  Layout, Terrain, World, at, bumpy_yard, grazing_trip, grid, meter, plaza, point_in, walk,
}
import ./straighten { straighten }
import ./string_model { StringModel }

fn direct_route(blueprint: Blueprint, from: Point, to: Point) -> Route? {
  level = Level.build(blueprint)
  straighten(level, try corridor_for(level, from, to), :direct)
}

test "every trip in an empty room is one line, even with 2 mm of unevenness" (seed: u32) {
  var rng = random.new(seed), room = grid(List.filled(20, "...................."))
  for edit vertex in room.vertices { vertex.z = 10 * rng.below(3) }
  (from, to) = (point_in(room, edit rng, false), point_in(room, edit rng, false))
  expect direct_route(room, from, to) == walk(if from == to { [from] } else { [from, to] })
}

test "a corner that's touched is only a waypoint if rounding would cut it" {
  // The line touches the corner at (1, 1), and meets the foot of the slope at y = 1.66666...
  flat = grid(["...", "#.."])
  vertices = flat.vertices.map(v => if v.x == 3 * meter { Point { ..v, z: meter } } else { v })
  points = [at(0.7, 0.8), at(1, 1), at(2, 1.6667), at(2.2, 1.8, 0.2)]
  expect direct_route(Blueprint { ..flat, vertices }, points[0], points[3]) == walk(points)

  // Here it meets it at y = 1.33333...
  others = [at(0.7, 0.9), at(2, 1.3333), at(2.2, 1.4, 0.2)]
  expect direct_route(Blueprint { ..flat, vertices }, others[0], others[2]) == walk(others)
}

test "the foot of a ramp is kept, and not a vertex beyond it that would do as well" {
  flat = grid(List.filled(5, "....."))
  vertices = flat.vertices.map(v => Point { ..v, z: max(3 * meter - v.x, 0) / 25 })
  points = [at(0, 0, 0.12), at(3, 3), at(5, 5, 0.04)]
  expect floor_model.allows(Blueprint { ..flat, vertices }, walk([points[0], at(4, 4), points[2]]))
  expect direct_route(Blueprint { ..flat, vertices }, points[0], points[2]) == walk(points)
}

test "a door is used in the old path's direction, even if that's the long way" {
  // The old path goes north of a gate that stands in open floor, and comes back west through it.
  gate = Door { name: "gate", posts: [4, 7] }
  level = Level.build(Blueprint { ..grid(["..", "..", ".."]), doors: [gate] })
  steps = [(5, 1.5), (8, 2.0), (11, 2.5), (10, 2.5), (7, 1.5)].map(
    ((triangle, y)) => step(at(1, y), triangle)
  )

  (door, end) = (Leg { to: at(1, 1.5), move: :door(0) }, Leg { to: at(0.8, 1.2), move: :walk })
  answer = Answer {
    start: at(0.5, 1.2),
    first_triangle: 4,
    steps: steps + [door, end].map(leg => step(leg.to, 4, leg.move)),
  }

  expect straighten(level, Corridor.of(answer), :direct)?.legs
    == walk([answer.start, at(1, 2), door.to]).legs + [door, end]
}

test "a broken corridor gives no direct path" {
  level = Level.build(grid(["..."]))
  var corridor = corridor_for(level, at(0.1, 0.9), at(2.9, 0.1)) else panic("the hall is connected")
  corridor.stretches[0][0] = each(4, 99)
  expect straighten(level, corridor, :direct) is none
}

// One stretch of an old path, with the triangles that a character may be on at its two ends.
data OldStretch {
  from: Point,
  starts: List<Size>,
  triangles: List<Size>,
  to: Point,
  goals: List<Size>,
}

fn old_stretches(blueprint: Blueprint, corridor: Corridor) -> List<OldStretch> {
  var all = List<OldStretch>(), from = corridor.old_route.start, to = from
  var starts = floor_model.triangles_at(blueprint, from)
  for leg in corridor.old_route.legs {
    if leg.move != :walk {
      (triangles, next) = (corridor.stretches[all.size], corridor.stretches[all.size + 1])
      is_door = leg.move is :door(_)
      goals = if is_door {
        copy triangles.last_items(1)
      } else {
        floor_model.triangles_at(blueprint, to)
      }

      all.push(OldStretch { from, starts, triangles, to, goals })
      from = leg.to
      starts = if is_door { [next[0]] } else { floor_model.triangles_at(blueprint, from) }
    }

    to = leg.to
  }

  triangles = corridor.stretches[all.size]
  all + [OldStretch { from, starts, triangles, to, goals: floor_model.triangles_at(blueprint, to) }]
}

// The model of rule 10: the straight line if it's open, and otherwise the old path pulled tight.
fn OldStretch.shape(self, blueprint: Blueprint, model: StringModel) -> List<Point> {
  if floor_model.is_line_open(blueprint, @starts, @from, @to, @goals) {
    [@from, @to]
  } else {
    model.pull(@from, @triangles, @to)
  }
}

fn OldStretch.allows(self, blueprint: Blueprint, points: [Point]) -> Bool {
  var on = copy @starts
  for i in 1..points.size {
    on = floor_model.follow(blueprint, on, points[i - 1], Leg { to: points[i], move: :walk })
  }

  on.any(triangle => @goals.has(triangle))
}

// The waypoints of each of a route's stretches, with both of its ends.
fn stretches_of(route: Route) -> List<List<Point>> {
  var all: List<List<Point>> = [[route.start]]
  for leg in route.legs {
    if leg.move == :walk { all[all.size - 1].push(leg.to) } else { all.push([leg.to]) }
  }

  all.map(points => if points.size == 1 { points + points } else { copy points })
}

// Whether a wall or a door ends at the point.
fn is_corner_or_post(blueprint: Blueprint, point: Point) -> Bool {
  floor_model.triangles_at(blueprint, point).any(triangle => {
    blueprint.triangles[triangle].any(vertex => {
      open_sides = floor_model.neighbors(blueprint, triangle)
        .count(((next, door)) => door is none and blueprint.triangles[next].has(vertex))

      blueprint.vertices[vertex] == point and open_sides < 2
    })
  })
}

fn check_direct_path(level: Level, model: StringModel, from: Point, to: Point) {
  blueprint = level.blueprint
  corridor = corridor_for(level, from, to) else return
  route = straighten(level, corridor, :direct) else panic("the corridor is whole")
  expect floor_model.allows(blueprint, route)

  stretches = stretches_of(route)
  for number, old_stretch in old_stretches(blueprint, corridor) {
    (points, shape) = (stretches[number], old_stretch.shape(blueprint, model))
    expect old_stretch.allows(blueprint, points)
    expect points[0] == shape[0] and points.last() == shape.last()

    var next = 1
    for i in 1..points.size - 1 {
      if points[i] == shape[next] {
        expect is_corner_or_post(blueprint, points[i])
        next += 1
        continue
      }

      // Any other waypoint is on the line from one bend to the next, but for rounding, and is
      // needed.
      (a, b) = (shape[next - 1], shape[next])
      expect leftness(a, b, points[i]).abs() <= (b.x - a.x).abs() + (b.y - a.y).abs()
      expect not old_stretch.allows(blueprint, points[..i] + points[i + 1..])
    }

    expect next == shape.size - 1
  }
}

test "a direct path has the model's shape, and no waypoint that it could do without" (
  seed: u32,
  terrain: Terrain,
  layout: Layout,
) {
  World { level, trips } = World(seed, terrain, layout)
  model = StringModel(level)
  for (from, to) in trips { check_direct_path(level, model, from, to) }
}

test "on a wide floor, a direct path has the model's shape and no spare waypoint" (
  seed: u32,
  terrain: Terrain,
  hovers: Bool,
) {
  var rng = random.new(seed)
  level = plaza(edit rng, terrain)
  model = StringModel(level)
  for _ in 0..4 {
    from = point_in(level.blueprint, edit rng, hovers)
    check_direct_path(level, model, from, point_in(level.blueprint, edit rng, hovers))
  }
}

test "however closely it passes a corner, a direct path has the model's shape" (seed: u32) {
  var rng = random.new(seed)
  level = bumpy_yard(edit rng)
  model = StringModel(level)
  for _ in 0..10 {
    (from, to) = grazing_trip(level, edit rng)
    check_direct_path(level, model, from, to)
  }
}
