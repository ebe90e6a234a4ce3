import ./geometry { Coordinate, distance }
import ./level/blueprint { Blueprint, Door }
import ./old_paths { step }
import ./route { Move }
import ./samples { Layout, Terrain, World, at_units }

// Triangles 0 to 3 make a hall, and triangle 4 is a loft above it.
//   3---4---5
//   |0\1|2\3|
//   0---1---2
fn hall(door_posts: [Size], ladders: [LadderEnds]) -> Finder {
  ground = [
    at_units(0, 0),
    at_units(20, 0),
    at_units(40, 0),
    at_units(0, 20),
    at_units(20, 20),
    at_units(40, 20),
  ]
  loft = [at_units(0, 0, 30), at_units(40, 0, 30), at_units(40, 20, 30)]
  corners: List<Size> = [0, 1, 3, 1, 4, 3, 1, 2, 4, 2, 5, 4, 6, 7, 8]
  Finder.open(ground[..] + loft[..], corners, door_posts, ladders)
}

const west = Spot { point: at_units(2, 2), triangles: [0] }
const east = Spot { point: at_units(38, 18), triangles: [3] }
const upstairs = Spot { point: at_units(30, 2, 30), triangles: [4] }

test "the path joins the midpoints of the shared edges" {
  var finder = hall([], [])
  expect finder.find(west, east) == Answer {
    start: west.point,
    first_triangle: 0,
    steps: [
      step(at_units(10, 10), 1),
      step(at_units(20, 10), 2),
      step(at_units(30, 10), 3),
      step(east.point, 3),
    ],
  }
}

test "a trip inside one triangle is one step" {
  var finder = hall([], [])
  expect finder.find(west, Spot { point: at_units(4, 6), triangles: [0] })?.steps
    == [step(at_units(4, 6), 0)]
}

test "a start on an edge leaves by whichever side is nearer to the goal" {
  var finder = hall([], [])
  start = Spot { point: at_units(20, 2), triangles: [1, 2] }
  expect finder.find(start, east)?.first_triangle == 2
  expect finder.find(start, west)?.first_triangle == 1
}

test "the path pauses in the middle of a door" {
  var finder = hall([0, 3, 4, 1], [])
  answer = finder.find(west, east) else panic("the hall is connected")
  expect answer.steps[1..3] == [step(at_units(20, 10), 1), step(at_units(20, 10), 2, :door(1))]
}

test "a ladder is climbed both ways, and without it there's no way up" {
  top = Spot { point: at_units(38, 16, 30), triangles: [4] }
  var finder = hall([], [LadderEnds { bottom: east, top }]), bare = hall([], [])
  up = finder.find(west, upstairs) else panic("there's a ladder")
  expect up.steps[3..]
    == [step(east.point, 3), step(top.point, 4, :ladder(0)), step(upstairs.point, 4)]

  down = finder.find(upstairs, west) else panic("there's a ladder")
  expect down.steps[..2] == [step(top.point, 4), step(east.point, 3, :ladder(0))]
  expect bare.find(west, upstairs) is none
}

// A square room with a door along its diagonal, and a loft that's four meters above it.
fn split_room(width: Coordinate = 40_000) -> Level {
  ground = [at_units(0, 0), at_units(width, 0), at_units(width, width), at_units(0, width)]
  Level.build(Blueprint {
    vertices: ground[..] + ground[..3].map(corner => Point { ..corner, z: 40_000 }),
    triangles: [[0, 1, 2], [0, 2, 3], [4, 5, 6]],
    doors: [Door { name: "door", posts: [0, 2] }],
  })
}

// A level can't have a ladder in a doorway, so any ladder is given straight to the C module.
fn pause_moves_between(
  level: Level,
  from: Point,
  to: Point,
  ladders: [LadderEnds] = [],
) -> List<Move>? {
  Blueprint { vertices, triangles, doors, .. } = level.blueprint
  corners = triangles.flat_map(three => copy three[..])
  var finder = Finder.open(vertices, corners, doors[0].posts, ladders)
  (try finder.find(spot(level, from), spot(level, to))).route().pause_moves()
}

// By way of the door's middle is just as far, and rounding once made it seem the shorter way.
test "a walk along a doorway doesn't use the door, even to or from a ladder" {
  (room, loft) = (split_room(), at_units(30_000, 10_000, 40_000))
  doorway = List.filled_by(41, i => at_units(1000 * i, 1000 * i))
  for first in doorway {
    ladder = LadderEnds { bottom: spot(room, first), top: spot(room, loft) }
    for second in doorway {
      expect pause_moves_between(room, first, second) == []
      expect pause_moves_between(room, second, loft, [ladder]) == [:ladder(0)]
      expect pause_moves_between(room, loft, second, [ladder]) == [:ladder(0)]
    }
  }
}

// In so wide a doorway, the detour from a millimeter beside it is too small for a float to show.
test "a walk with only one end in a doorway doesn't use the door" {
  (width, loft) = (1_000_000_000, at_units(30_000, 10_000, 40_000))
  room = split_room(width)
  for i in 0..20 {
    doorway = at_units(i * 10_000_010, i * 10_000_010)
    ladder = LadderEnds { bottom: spot(room, doorway), top: spot(room, loft) }
    for j in 60..80 {
      beside = at_units(j * 10_000_030, j * 10_000_030 + 10)
      expect pause_moves_between(room, doorway, beside) == []
        and pause_moves_between(room, beside, doorway) == []
      expect pause_moves_between(room, beside, loft, [ladder]) == [:ladder(0)]
      expect pause_moves_between(room, loft, beside, [ladder]) == [:ladder(0)]
    }
  }
}

// A place to walk to, and the place where the character is after it. They differ for a ladder.
data Hop { entry: Spot, exit: Spot }

fn every_hop(level: Level) -> List<Hop> {
  var hops = List<Hop>()
  for ladder in level.blueprint.ladders {
    (bottom, top) = (spot(level, ladder.bottom), spot(level, ladder.top))
    hops.extend([Hop { entry: bottom, exit: top }, Hop { entry: top, exit: bottom }])
  }

  for triangle, exits in level.exits {
    for exit in exits.filter(exit => triangle < exit.to) {
      (a, b) = (level.blueprint.vertices[exit.left], level.blueprint.vertices[exit.right])
      point = at_units((a.x + b.x) / 2, (a.y + b.y) / 2, (a.z + b.z) / 2)
      middle = Spot { point, triangles: [triangle, exit.to] }
      hops.push(Hop { entry: middle, exit: middle })
    }
  }

  hops
}

// The length of the shortest way by midpoints and ladders, by Dijkstra's algorithm with no queue.
fn shortest_by_midpoints(level: Level, start: Spot, goal: Spot) -> F64? {
  var hops: List<Hop> = [Hop { entry: start, exit: start }, Hop { entry: goal, exit: goal }]
  hops.append(every_hop(level))
  var open = Map.of_pairs([(0, 0.0)]), done = Set<Int>()
  loop {
    nearest = try open.entry_list().min_by(entry => entry.value)
    if nearest.key == 1 { return nearest.value }
    _ = open.swap_remove(nearest.key)
    done.add(nearest.key)

    here = hops[nearest.key].exit
    for i, hop in hops {
      if done.has(i) or not hop.entry.triangles.any(triangle => here.triangles.has(triangle)) {
        continue
      }

      cost = nearest.value
        + distance(here.point, hop.entry.point)
        + distance(hop.entry.point, hop.exit.point)
      open[i] = min(open.get(i) else cost, cost)
    }
  }
}

test "the old path is the shortest by midpoints, if there is one" (
  seed: u32,
  terrain: Terrain,
  layout: Layout,
) {
  World { level, trips } = World(seed, terrain, layout)
  var finder = finder_for(level)
  for (start, goal) in trips {
    found = finder.find(spot(level, start), spot(level, goal))
    shortest = shortest_by_midpoints(level, spot(level, start), spot(level, goal))
    expect (found is none) == (shortest is none)
    if found is some(answer) and shortest is some(length) {
      route = answer.route()
      expect route.start == start and route.end() == goal
      expect (F64(route.length()) - length).abs() < 0.501  // A route's length is rounded.
    }
  }
}
