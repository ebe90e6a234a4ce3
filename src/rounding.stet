// Rounds a path's waypoints for --places. The game follows the numbers that are printed, so the
// rules have to hold for those, and a waypoint keeps its digits where they wouldn't.
import ./floor_check { follow_legs }
import ./geometry { Coordinate, Point, distance }
import ./level { Level }
import ./planner { Outcome }
import ./route { Leg, Route }
import ./walkable { is_walkable }

// A unit is the fourth decimal place of a meter.
pub const all_places = 4

pub type Places = Int where 1 <= it <= all_places, "must be a whole number from 1 to 4"

// The last place, in units.
spec fn last_place(places: Places) -> Int {
  match places {
    1 => 1000
    2 => 100
    3 => 10
    else => 1
  }
}

// It's the nearest number with that many places, and a tie goes away from zero.
spec fn is_nearest(number: Int, exact: Int, places: Places) -> Bool {
  twice_moved = 2 * (number - exact).abs()
  number % last_place(places) == 0
    and twice_moved <= last_place(places)
    and if twice_moved == last_place(places) { number.abs() > exact.abs() } else { true }
}

spec fn is_nearest_point(point: Point, exact: Point, places: Places) -> Bool {
  is_nearest(point.x, exact.x, places)
    and is_nearest(point.y, exact.y, places)
    and is_nearest(point.z, exact.z, places)
}

// Rule 11. The waypoints, doors and ladders are the same, and each waypoint is rounded or left
// alone.
spec fn is_rounding_of(route: Route, exact: Route, places: Places) -> Bool {
  route.start == exact.start and route.legs.size == exact.legs.size and every i, leg in route.legs {
    leg.move == exact.legs[i].move
      and (leg.to == exact.legs[i].to or is_nearest_point(leg.to, exact.legs[i].to, places))
  }
}

// Rule 12. The route can stand in for the exact one.
spec fn is_harmless(level: Level, route: Route, exact: Route, max_length: Int) -> Bool {
  route.runs_between(exact.start, exact.end())
    and is_walkable(level, route)
    and route.length() <= max_length
}

// Rounds the path that the character is to take. It has been chosen and measured already.
pub fn round_path(level: Level, take outcome: Outcome, places: Places) -> Outcome {
  // Rule 11. Only the waypoints of that path change, and with four places nothing does.
  claim if places == 4 or (old outcome).route() is none { result == old outcome }
  claim if (old outcome).route() is some(exact) {
    result.route() is some(route)
      and result == (old outcome).with_route(route)
      and is_rounding_of(route, exact, places)
  }

  // Rule 12. It keeps its ends, stays walkable, and is no longer than the old path.
  claim if (old outcome).route() is some(exact) {
    result.route() is some(route) and route.runs_between(exact.start, exact.end())
  }

  claim if (old outcome).is_sound(level) { result.is_sound(level) }

  // Rule 9. A direct path only gets longer if it's still no longer than the other, once rounded.
  claim if (old outcome) is :compared(choice, some(direct))
      and direct.is_used
      and choice.route is some(usual)
      and result.route() is some(route) {
    route.length() <= direct.route.length()
      or route.length() <= round_route(level, usual, places, choice.old_measures.length).length()
  }

  if places == all_places { return outcome }
  :compared(choice, direct) = outcome else return outcome
  usual = round_route(level, choice.route else return outcome, places, choice.old_measures.length)
  if direct is some(own) and own.is_used {
    // Rule 9. The trip would be given `usual` without --direct.
    max_length = max(own.route.length(), usual.length())
    outcome.with_route(round_route(level, own.route, places, max_length))
  } else {
    outcome.with_route(usual)
  }
}

fn round_coordinate(exact: Coordinate, places: Places) -> Coordinate {
  claim is_nearest(result, exact, places)

  step = [1000, 100, 10, 1][places - 1]
  size = (exact.abs() + step / 2) / step * step
  if exact < 0 { -size } else { size }
}

fn round_point(exact: Point, places: Places) -> Point {
  claim is_nearest_point(result, exact, places)

  Point {
    x: round_coordinate(exact.x, places),
    y: round_coordinate(exact.y, places),
    z: round_coordinate(exact.z, places),
  }
}

// `which` says for each leg whether to round its end.
fn round_some(exact: Route, places: Places, which: [Bool]) -> Route {
  claim is_rounding_of(result, exact, places)

  legs = List.filled_by(exact.legs.size, i => {
    leg = exact.legs[i]
    if which[i] { Leg { ..leg, to: round_point(leg.to, places) } } else { leg }
  })

  Route { start: exact.start, legs }
}

// Says for each leg whether its end may move at all. The ends of the trip and of a ladder may not.
fn movable(level: Level, route: Route) -> List<Bool> {
  var fixed = Set.of([route.start, route.end()])
  for leg in route.legs {
    if leg.move is :ladder(number) {
      fixed.extend([level.blueprint.ladders[number].bottom, level.blueprint.ladders[number].top])
    }
  }

  route.legs.map(leg => not fixed.has(leg.to))
}

fn can_replace(level: Level, route: Route, exact: Route, max_length: Int) -> Bool {
  route.end() == exact.end() and route.length() <= max_length and floor_check.passes(level, route)
}

// The exact route has to be walkable, and no longer than `max_length`.
fn round_route(level: Level, exact: Route, places: Places, max_length: Int) -> Route {
  claim is_rounding_of(result, exact, places)
  claim result == exact or is_harmless(level, result, exact, max_length)

  // Waypoints can hold each other in place, and yet all move at once.
  may_move = movable(level, exact)
  whole = round_some(exact, places, may_move)
  if can_replace(level, whole, exact, max_length) { return whole }

  // Rounding one waypoint can make room for an earlier one, so it takes several passes.
  var which = List.filled(exact.legs.size, false), route = exact
  loop {
    more = roundable(level, route, places, may_move, max_length)
    if more.is_empty() { break }
    for leg in more { which[leg] = true }
    route = round_some(exact, places, which)
  }

  // The passes only propose a route. It's the floor check and the route's own measure that decide.
  if can_replace(level, route, exact, max_length) { route } else { exact }
}

// Goes along the route once, rounding each waypoint that leaves it walkable and short enough.
// Returns the legs whose ends moved.
fn roundable(
  level: Level,
  route: Route,
  places: Places,
  may_move: [Bool],
  max_length: Int,
) -> List<Size> {
  onward = footings_to_end(level, route)
  var moved = List<Size>(), spare = F64(max_length) + 0.5 - route.exact_length()
  var standing = level.triangles_under(route.start), from = route.start, at = 0

  // A door has a waypoint before it and after it, at the same point. They have to move together.
  for halt in route.legs.chunks_by(leg => leg.to) {
    (exact, rounded, next) = (halt[0].to, round_point(halt[0].to, places), at + halt.size)
    var legs = copy halt
    if may_move[at] and rounded != exact {
      ahead = route.legs[next]
      added = (distance(from, rounded) + distance(rounded, ahead.to))
        - (distance(from, exact) + distance(exact, ahead.to))
      trial = halt.map(leg => Leg { ..leg, to: rounded })
      landed = Set.of(follow_legs(level, standing, from, trial + [ahead]))
      if added < spare and landed.has_any(Set.of(onward[next])) {
        legs = trial
        spare -= added
        for leg in at..next { moved.push(leg) }
      }
    }

    standing = follow_legs(level, standing, from, legs)
    from = legs[0].to
    at = next
  }

  moved
}

// Returns for each leg the triangles at its end from which the rest can be walked. It isn't enough
// to get to a waypoint, since rounding can lead to the wrong side of a wall, or to the wrong floor.
fn footings_to_end(level: Level, route: Route) -> List<List<Size>> {
  var footings: List<List<Size>> = [level.triangles_under(route.end())]
  for at in reverse 1..route.legs.size {
    back = Leg { ..route.legs[at], to: route.legs[at - 1].to }
    footings.push(follow_legs(level, footings[footings.size - 1], route.legs[at].to, [back]))
  }

  footings.reverse()
  footings
}
