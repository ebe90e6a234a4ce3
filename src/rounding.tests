import random
import ./choice { choose, weigh_direct }
import ./input { Trip }
import ./level/blueprint { Blueprint, Door, Ladder }
import ./samples { at, gallery, grid, meter, stroll, walk }

const no_limit = 1000 * meter

test "a coordinate goes to the nearest, and a tie goes away from zero" {
  sign = each(1, -1)
  expect round_coordinate(sign * 11_250, 2) == sign * 11_300
  expect round_coordinate(sign * 11_249, 2) == sign * 11_200
  expect round_coordinate(sign * 11_449, 1) == sign * 11_000
  expect round_coordinate(sign * 5, 3) == sign * 10
  expect round_coordinate(sign * 4, 3) == 0
  expect round_coordinate(sign * 11_251, 4) == sign * 11_251
  expect round_coordinate(sign * 999_999_500, 1) == sign * 1_000_000_000
}

test "a trip's ends keep their digits, and the waypoints between are rounded" {
  (from, to) = (at(0.123, 0.456, 0.001), at(1.876, 0.543))
  expect round_route(Level.build(grid([".."])), walk([from, at(1.0049, 0.125), to]), 2, no_limit)
    == walk([from, at(1, 0.13), to])
}

test "a ladder's ends keep their digits" {
  (bottom, top) = (at(0.876, 0.5), at(2.123, 0.5))
  level = Level.build(Blueprint { ..grid([".#."]), ladders: [Ladder { name: "l", bottom, top }] })
  routes = [at(2.5, 0.456), at(2.5, 0.5)].map(bend => {
    var route = walk([at(0, 0), bottom, top, bend, at(3, 1)])
    route.legs[1].move = :ladder(0)
    route
  })

  expect round_route(level, routes[0], 1, no_limit) == routes[1]
}

// Two squares with a door between them, whose posts are at (1, 0) and here.
fn two_rooms(post: Point) -> Level {
  var blueprint = Blueprint { ..grid([".."]), doors: [Door { name: "d", posts: [1, 4] }] }
  blueprint.vertices[4] = post
  Level.build(blueprint)
}

fn through_door(points: [Point]) -> Route {
  var route = walk([points[0], points[1]] + points[1..])
  route.legs[1].move = :door(0)
  route
}

test "a pause is rounded if it stays in the doorway" {
  (from, to) = (at(0, 0), at(2, 0))
  expect round_route(two_rooms(at(1, 1.25)), through_door([from, at(1, 0.625), to]), 2, no_limit)
    == through_door([from, at(1, 0.63), to])

  slanted = through_door([from, at(1.125, 0.5), to])
  expect round_route(two_rooms(at(1.25, 1)), slanted, 2, no_limit) == slanted
}

// An L, whose inner corner is here.
fn bent_hall(corner: Point) -> Level {
  var blueprint = grid(["..", ".#"])
  blueprint.vertices[4] = corner
  Level.build(blueprint)
}

test "a bend is rounded away from its wall, but not into it" {
  (from, to) = (at(2, 0.5), at(0.5, 2))
  expect round_route(bent_hall(at(1.004, 1.004)), walk([from, at(1.004, 1.004), to]), 2, no_limit)
    == walk([from, at(1, 1), to])

  tight = walk([from, at(1.006, 1.006), to])
  expect round_route(bent_hall(at(1.006, 1.006)), tight, 2, no_limit) == tight
}

test "rounding may take a path up to its limit, but not beyond" {
  level = Level.build(grid([".."]))
  exact = walk([at(0, 0), at(1, 0.746), at(2, 0)])
  rounded = walk([at(0, 0), at(1, 0.75), at(2, 0)])
  expect round_route(level, exact, 2, 25_000) == rounded
  expect round_route(level, exact, 2, 24_999) == exact
}

test "a bend that keeps its digits doesn't stop the other waypoints from being rounded" {
  (from, corner, to) = (at(2, 0.5), at(1.006, 1.006), at(0.5, 2))
  exact = walk([from, at(1.504, 0.751), corner, at(0.751, 1.504), to])
  expect round_route(bent_hall(corner), exact, 2, no_limit)
    == walk([from, at(1.5, 0.75), corner, at(0.75, 1.5), to])
}

test "both waypoints of a pause move together, when another has to stay" {
  (from, rim, to) = (at(0, 0), at(1.5, 1.125), at(2, 0))
  exact = through_door([from, at(1, 0.625), rim, to])
  expect round_route(two_rooms(at(1, 1.25)), exact, 2, no_limit)
    == through_door([from, at(1, 0.63), rim, to])
}

test "a waypoint isn't rounded through a thin wall, though the next one is on both sides" {
  // The wall runs up x = 1.006 from y = 0 to its tip at y = 1. The trip starts on it, and ends
  // east.
  var blueprint = grid(["..", ".."])
  for edit vertex in blueprint.vertices {
    if vertex.x == meter { vertex.x += 60 }
  }

  blueprint.vertices.push(blueprint.vertices[1])
  blueprint.triangles[0][1] = 9

  exact = walk([at(1.006, 0), at(1.006, 0.2), at(1.006, 0.5), at(2, 0.5)])
  expect round_route(Level.build(blueprint), exact, 1, no_limit) == exact
}

test "a later waypoint can make room for an earlier one, and the earliest wins a tie" {
  // Rounding each of the first two peaks adds 2.2 cm, and rounding the third saves 2.7.
  exact = walk([at(0, 0), at(1, 0.37), at(2, 0), at(3, 0.37), at(4, 0), at(5, 0.92), at(6, 0)])
  rounded = walk([at(0, 0), at(1, 0.4), at(2, 0), at(3, 0.37), at(4, 0), at(5, 0.9), at(6, 0)])
  expect round_route(Level.build(grid(["......"])), exact, 1, exact.length()) == rounded
}

type Spare = Int where 0 <= it <= 20

test "among walls and floors, with little length to spare, none is left that could be rounded" (
  seed: u32,
  spare: Spare,
) {
  var rng = random.new(seed)
  level = gallery(edit rng)
  exact = stroll(level, edit rng)
  (places, limit) = (1 + rng.below(2), exact.length() + spare)
  route = round_route(level, exact, places, limit)
  for leg in 0..route.legs.size - 1 {
    var further = copy route
    further.legs[leg].to = round_point(route.legs[leg].to, places)
    expect further == route or further.length() > limit or not floor_check.passes(level, further)
  }
}

test "rounding doesn't lengthen a direct path beyond the other one, as that would be printed" {
  level = Level.build(grid([".."]))
  trip = Trip { name: "t", from: at(0, 0), to: at(2, 0) }
  (other_bend, printed_bend) = each(
    (at(1, 0.51), at(1, 0.5)),
    (at(1, 0.46), at(1, 0.5)),  // It's the same path, so it's rounded the same.
    (at(0.5, 0.44), at(1, 0.46)),
  )

  [old_route, other, direct, printed] = [at(1, 1), other_bend, at(1, 0.46), printed_bend].map(
    bend => walk([trip.from, bend, trip.to])
  ) else panic("there are four")

  choice = weigh_direct(level, trip, choose(level, trip, old_route, other), direct)
  expect choice.chosen?.kind == :direct_path(other)
  expect round_path(level, :compared(choice), 1).route() == printed
}
