import ./geometry { Coordinate }
import ./route { Move }

fn at(x: Coordinate, y: Coordinate, z: Coordinate = 0) -> Point { Point { x, y, z } }

fn step(to: Point, triangle: Size, move: Move = :walk) -> Step {
  Step { leg: Leg { to, move }, triangle }
}

// Triangles 0 to 3 make a hall, and triangle 4 is a loft above it.
//   3---4---5
//   |0\1|2\3|
//   0---1---2
fn hall(door_posts: [Size], ladders: [LadderEnds]) -> Finder {
  ground = [at(0, 0), at(20, 0), at(40, 0), at(0, 20), at(20, 20), at(40, 20)]
  loft = [at(0, 0, 30), at(40, 0, 30), at(40, 20, 30)]
  corners: List<Size> = [0, 1, 3, 1, 4, 3, 1, 2, 4, 2, 5, 4, 6, 7, 8]
  Finder.open(ground[..] + loft[..], corners, door_posts, ladders)
}

const west = Spot { point: at(2, 2), triangles: [0] }
const east = Spot { point: at(38, 18), triangles: [3] }
const upstairs = Spot { point: at(30, 2, 30), triangles: [4] }

test "the path joins the midpoints of the shared edges" {
  var finder = hall([], [])
  expect finder.find(west, east) == Corridor {
    start: west.point,
    first_triangle: 0,
    steps: [step(at(10, 10), 1), step(at(20, 10), 2), step(at(30, 10), 3), step(east.point, 3)],
  }
}

test "a trip inside one triangle is one step" {
  var finder = hall([], [])
  expect finder.find(west, Spot { point: at(4, 6), triangles: [0] })?.steps == [step(at(4, 6), 0)]
}

test "a start on an edge leaves by whichever side is nearer to the goal" {
  var finder = hall([], [])
  start = Spot { point: at(20, 2), triangles: [1, 2] }
  expect finder.find(start, east)?.first_triangle == 2
  expect finder.find(start, west)?.first_triangle == 1
}

test "the path pauses in the middle of a door" {
  var finder = hall([0, 3, 4, 1], [])
  corridor = finder.find(west, east) else panic("the hall is connected")
  expect corridor.steps[1..3] == [step(at(20, 10), 1), step(at(20, 10), 2, :door(1))]
}

test "a ladder is climbed both ways, and without it there's no way up" {
  top = Spot { point: at(38, 16, 30), triangles: [4] }
  var finder = hall([], [LadderEnds { bottom: east, top }]), bare = hall([], [])
  up = finder.find(west, upstairs) else panic("there's a ladder")
  expect up.steps[3..]
    == [step(east.point, 3), step(top.point, 4, :ladder(0)), step(upstairs.point, 4)]

  down = finder.find(upstairs, west) else panic("there's a ladder")
  expect down.steps[..2] == [step(top.point, 4), step(east.point, 3, :ladder(0))]
  expect bare.find(west, upstairs) is none
}
