import ./samples { at, meter, walk }

test "a route's length counts slopes and ladders, and its pauses are in order" {
  route = Route {
    start: at(0, 0),
    legs: [
      Leg { to: at(2, 3, 6), move: :walk },
      Leg { to: at(2, 3, 6), move: :door(5) },
      Leg { to: at(2, 3, 9), move: :ladder(1) },
      Leg { to: at(2, 4, 9), move: :walk },
    ],
  }

  expect route.length() == 11 * meter
  expect route.pause_moves() == [:door(5), :ladder(1)]
  expect route.end() == at(2, 4, 9)
}

test "waypoint 0 is a route's start, and each other ends a leg" {
  points = [at(0, 0), at(1, 0), at(1, 1)]
  route = walk(points)
  expect route.last_waypoint() == 2 and route.leg_to(1) == route.legs[0]
  expect List.filled_by(3, waypoint => route.point(waypoint)) == points
}

test "a straight line measures the same in pieces" {
  expect walk(List.filled_by(101, i => at(F64(i), F64(i)))).length() == 1_414_214
  expect walk([at(0, 0), at(100, 100)]).length() == 1_414_214
}
