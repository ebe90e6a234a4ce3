import random
import ./floor_check
import ./geometry { distance, leftness }
import ./level/blueprint { Blueprint, Door, Ladder }
import ./old_module { finder_for }
import ./old_paths { corridor_for }
import ./samples {
  Layout, Site, Terrain, World, at, bumpy_yard, grazing_trip, grid, meter, ridge, walk,
}

fn straightened(blueprint: Blueprint, from: Point, to: Point) -> Route? {
  level = Level.build(blueprint)
  straighten(level, try corridor_for(level, from, to))
}

test "a path goes straight down a hall, and hugs the corner of a bend" {
  expect straightened(grid(["....."]), at(0.1, 0.9), at(4.9, 0.8))
    == walk([at(0.1, 0.9), at(4.9, 0.8)])
  expect straightened(grid(["...", "##.", "##."]), at(0.5, 0.5), at(2.5, 2.5))
    == walk([at(0.5, 0.5), at(2, 1), at(2.5, 2.5)])
}

test "a trip that goes nowhere has no legs" {
  expect straightened(grid(["."]), at(0.5, 0.5), at(0.5, 0.5)) == walk([at(0.5, 0.5)])
}

test "a path pauses in the middle of a door, and at both ends of a ladder" {
  blueprint = Blueprint {
    ..grid(["....#.."]),
    doors: [Door { name: "door", posts: [2, 10] }],
    ladders: [Ladder { name: "ladder", bottom: at(3.9, 0.1), top: at(5.1, 0.9) }],
  }

  expect straightened(blueprint, at(0, 0), at(7, 0))?.legs == [
    Leg { to: at(2, 0.5), move: :walk },
    Leg { to: at(2, 0.5), move: :door(0) },
    Leg { to: at(3.9, 0.1), move: :walk },
    Leg { to: at(5.1, 0.9), move: :ladder(0) },
    Leg { to: at(7, 0), move: :walk },
  ]
}

test "a path over a ridge has one waypoint on the crest" {
  expect straightened(ridge(), at(0, 0.2), at(2, 0.6))
    == walk([at(0, 0.2), at(1, 0.4, 1), at(2, 0.6)])
}

test "a path along a crest, or past a corner that it only touches, has no waypoints" {
  expect straightened(ridge(), at(1, 0, 1), at(1, 3, 1)) == walk([at(1, 0, 1), at(1, 3, 1)])
  expect straightened(grid(["..", "#."]), at(0, 0), at(2, 2)) == walk([at(0, 0), at(2, 2)])
}

test "a corner that's touched is a waypoint, so rounding at a crease can't cut it" {
  // The line touches the corner at (1, 1), and meets the foot of the slope at y = 1.66666...
  flat = grid(["...", "#.."])
  vertices = flat.vertices.map(v => if v.x == 3 * meter { Point { ..v, z: meter } } else { v })
  points = [at(0.7, 0.8), at(1, 1), at(2, 1.6667), at(2.2, 1.8, 0.2)]
  way = each(copy points[..], points.reversed())
  expect straightened(Blueprint { ..flat, vertices }, way[0], way[3]) == walk(way)
}

test "a corner that's missed by a hair is a waypoint, so rounding at a crease can't cut it" {
  // The line passes 0.007 mm from the corner at (1, 1), and meets the slope at y = 1.41236...
  flat = grid(["...", "#.."])
  vertices = flat.vertices.map(v => if v.x == 3 * meter { Point { ..v, z: meter } } else { v })
  points = [at(0.03, 0.6), at(1, 1), at(2, 1.4124), at(2.78, 1.734, 0.78)]
  way = each(copy points[..], points.reversed())
  expect straightened(Blueprint { ..flat, vertices }, way[0], way[3]) == walk(way)
}

fn swapped_if(is_swapped: Bool, point: Point) -> Point {
  if is_swapped { Point { ..point, x: point.y, y: point.x } } else { point }
}

test "a path turns right around at the tip of a thin wall" {
  // The wall runs from (0, 1) to (1, 1), because the upper row has its own vertex at (0, 1).
  var blueprint = grid(["..", ".."])
  blueprint.vertices.push(at(0, 1))
  blueprint.triangles[4][0] = 9
  blueprint.triangles[5][0] = 9

  // It's tried again with x and y swapped.
  is_swapped = each(false, true)
  blueprint.vertices = blueprint.vertices.map(vertex => swapped_if(is_swapped, vertex))
  (from, to) = (swapped_if(is_swapped, at(0.2, 1)), swapped_if(is_swapped, at(0.4, 1)))
  level = Level.build(blueprint)
  var finder = finder_for(level)
  answer = finder.find(Spot { point: from, triangles: [1] }, Spot { point: to, triangles: [4] })
  route = straighten(level, Corridor.of(answer else panic("there's a way around")))
  expect route == walk([from, at(1, 1), to])
}

test "a broken corridor gives no path" {
  level = Level.build(grid(["..."]))
  var corridor = corridor_for(level, at(0.1, 0.9), at(2.9, 0.1)) else panic("the hall is connected")
  corridor.stretches[0][0] = each(4, 99)
  expect straighten(level, corridor) is none
}

fn distance_from_above(from: Point, to: Point) -> F64 { distance(from, Point { ..to, z: from.z }) }

fn length_from_above(route: Route) -> F64 {
  var length = 0.0, position = route.start
  for leg in route.legs {
    length += distance_from_above(position, leg.to)
    position = leg.to
  }

  length
}

fn touches(from: Point, to: Point, edge: [Point]) -> Bool {
  (a, b) = (edge[0], edge[edge.size - 1])
  leftness(from, to, a).sign() * leftness(from, to, b).sign() <= 0
    and leftness(a, b, from).sign() * leftness(a, b, to).sign() <= 0
    and min(a.x, b.x) <= max(from.x, to.x)
    and min(from.x, to.x) <= max(a.x, b.x)
    and min(a.y, b.y) <= max(from.y, to.y)
    and min(from.y, to.y) <= max(a.y, b.y)
}

// The length of the shortest way through each gate in turn, where a gate is a point or an edge. It
// tries a line from every end of a gate to every end of a later one.
fn shortest_through(gates: [List<Point>]) -> F64 {
  var best: List<(Int, Point, F64)> = [(0, gates[0][0], 0)]
  for i in 1..gates.size {
    for to in gates[i] {
      var shortest = F64.infinity()
      for (j, from, length) in best {
        if j < i and gates[j + 1..i].all(gate => touches(from, to, gate)) {
          shortest = min(shortest, length + distance_from_above(from, to))
        }
      }

      best.push((i, to, shortest))
    }
  }

  best[best.size - 1].2
}

fn shortest_over(blueprint: Blueprint, from: Point, triangles: [Size], to: Point) -> F64 {
  var gates: List<List<Point>> = [[from]]
  for i in 1..triangles.size {
    (before, after) = (blueprint.triangles[triangles[i - 1]], blueprint.triangles[triangles[i]])
    gates.push(before.filter(vertex => after.has(vertex)).map(vertex => blueprint.vertices[vertex]))
  }

  gates.push([to])
  shortest_through(gates)
}

// The model of rule 6. Nothing can be cut across a pause.
fn shortest_in(level: Level, corridor: Corridor) -> F64 {
  var from = corridor.old_route.start, position = from, stretch = 0, total = 0.0
  for leg in corridor.old_route.legs {
    if leg.move != :walk {
      total += shortest_over(level.blueprint, from, corridor.stretches[stretch], position)
      total += distance_from_above(position, leg.to)
      from = leg.to
      stretch += 1
    }

    position = leg.to
  }

  total + shortest_over(level.blueprint, from, corridor.stretches[stretch], position)
}

test "seen from above, a path is the shortest through its corridor" (
  seed: u32,
  terrain: Terrain,
  layout: Layout,
) {
  World { level, trips } = World(seed, terrain, layout)
  for (from, to) in trips {
    corridor = corridor_for(level, from, to) else continue
    route = straighten(level, corridor) else panic("the corridor is whole")
    length = length_from_above(route)

    // A waypoint on a crease is rounded by less than a unit, which can lengthen both of its legs.
    rounding = if terrain == :hilly or layout.has_ramp { 2 * F64(route.legs.size) } else { 0.0 }
    expect -0.001 - rounding < length - shortest_in(level, corridor) < 0.001 + rounding
  }
}

test "on flat floors, the new path is always fit to use" (seed: u32, is_regular: Bool, site: Site) {
  World { level, trips } = World(seed, if is_regular { :regular } else { :skewed }, Layout { site })
  for (from, to) in trips {
    corridor = corridor_for(level, from, to) else continue
    route = straighten(level, corridor) else panic("the corridor is whole")
    old_route = corridor.old_route
    expect route.start == from
      and route.end() == to
      and route.pause_moves() == old_route.pause_moves()
    expect floor_check.passes(level, route) and route.length() <= old_route.length()
  }
}

test "on hills, the new path follows the ground" {
  var straightened_count = 0
  for seed in 0..150 {
    World { level, trips } = World(u32(seed), :hilly)
    for (from, to) in trips {
      corridor = corridor_for(level, from, to) else continue
      expect floor_check.passes(
        level,
        straighten(level, corridor) else panic("the corridor is whole"),
      )
      straightened_count += 1
    }
  }

  expect straightened_count > 400
}

test "in every layout, the new path follows the ground" {
  var straightened_count = 0, climb_count = 0
  for seed in 0..240 {
    (terrain, layout) = (Terrain.all[seed % 3], Layout.numbered(seed))
    World { level, trips } = World(u32(seed), terrain, layout)
    for (from, to) in trips {
      corridor = corridor_for(level, from, to) else continue
      route = straighten(level, corridor) else panic("the corridor is whole")
      expect floor_check.passes(level, route)
      straightened_count += 1

      // Only the ramp climbs so far with no ladder, unless the hills are vast.
      is_climb = (to.z - from.z).abs() > 2 * meter and layout.site != :vast
      if is_climb and not route.pause_moves().any(move => move is :ladder(_)) { climb_count += 1 }
    }
  }

  expect straightened_count > 1000 and climb_count > 20
}

test "a new path stays on the floor and taut, however closely it passes a corner" (seed: u32) {
  var rng = random.new(seed)
  level = bumpy_yard(edit rng)
  for _ in 0..100 {
    (from, to) = grazing_trip(level, edit rng)
    corridor = corridor_for(level, from, to) else panic("the yard is connected")
    route = straighten(level, corridor) else panic("the corridor is whole")
    expect floor_check.passes(level, route)
    expect (length_from_above(route) - shortest_in(level, corridor)).abs()
      < 2 * F64(route.legs.size)
  }
}
