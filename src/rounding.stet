// Rounds a path's waypoints for --places. The game follows the numbers that are printed, so the
// rules have to hold for those, and a waypoint keeps its digits where they wouldn't.
import ./floor_check
import ./geometry { Coordinate, Point }
import ./level { Level }
import ./planner { Outcome }
import ./route { Leg, Route }
import ./walkable { is_walkable }

// A unit is the fourth decimal place of a meter.
pub const all_places = 4

pub type Places = Int where 1 <= it <= all_places, "must be a whole number from 1 to 4"

// The last place, in units.
spec fn last_place(places: Places) -> Int {
  match places {
    1 => 1000
    2 => 100
    3 => 10
    else => 1
  }
}

// It's the nearest number with that many places, and a tie goes away from zero.
spec fn is_nearest(number: Int, exact: Int, places: Places) -> Bool {
  twice_moved = 2 * (number - exact).abs()
  number % last_place(places) == 0
    and twice_moved <= last_place(places)
    and if twice_moved == last_place(places) { number.abs() > exact.abs() } else { true }
}

spec fn is_nearest_point(point: Point, exact: Point, places: Places) -> Bool {
  is_nearest(point.x, exact.x, places)
    and is_nearest(point.y, exact.y, places)
    and is_nearest(point.z, exact.z, places)
}

// Rule 11. The waypoints, doors and ladders are the same, and each waypoint is rounded or left
// alone.
spec fn is_rounding_of(route: Route, exact: Route, places: Places) -> Bool {
  route.start == exact.start and route.legs.size == exact.legs.size and every i, leg in route.legs {
    leg.move == exact.legs[i].move
      and (leg.to == exact.legs[i].to or is_nearest_point(leg.to, exact.legs[i].to, places))
  }
}

// Rule 12. The route can stand in for the exact one.
spec fn is_harmless(level: Level, route: Route, exact: Route, max_length: Int) -> Bool {
  route.runs_between(exact.start, exact.end())
    and is_walkable(level, route)
    and route.length() <= max_length
}

// Rounds the path that the character is to take. It has been chosen and measured already.
pub fn round_path(level: Level, take outcome: Outcome, places: Places) -> Outcome {
  if places == all_places { return outcome }
  :compared(choice, direct) = outcome else return outcome
  usual = round_route(level, choice.route else return outcome, places, choice.old_measures.length)
  if direct is some(own) and own.is_used {
    // Rule 9. The trip would be given `usual` without --direct.
    max_length = max(own.route.length(), usual.length())
    outcome.with_route(round_route(level, own.route, places, max_length))
  } else {
    outcome.with_route(usual)
  }
}

fn round_coordinate(exact: Coordinate, places: Places) -> Coordinate {
  claim is_nearest(result, exact, places)

  step = [1000, 100, 10, 1][places - 1]
  size = (exact.abs() + step / 2) / step * step
  if exact < 0 { -size } else { size }
}

fn round_point(exact: Point, places: Places) -> Point {
  claim is_nearest_point(result, exact, places)

  Point {
    x: round_coordinate(exact.x, places),
    y: round_coordinate(exact.y, places),
    z: round_coordinate(exact.z, places),
  }
}

// `which` says for each leg whether to round its end.
fn round_some(exact: Route, places: Places, which: [Bool]) -> Route {
  claim is_rounding_of(result, exact, places)

  legs = List.filled_by(exact.legs.size, i => {
    leg = exact.legs[i]
    if which[i] { Leg { ..leg, to: round_point(leg.to, places) } } else { leg }
  })

  Route { start: exact.start, legs }
}

// Says for each leg whether its end may move at all. The ends of the trip and of a ladder may not.
fn movable(level: Level, route: Route) -> List<Bool> {
  var fixed = Set.of([route.start, route.end()])
  for leg in route.legs {
    if leg.move is :ladder(number) {
      fixed.extend([level.blueprint.ladders[number].bottom, level.blueprint.ladders[number].top])
    }
  }

  route.legs.map(leg => not fixed.has(leg.to))
}

fn can_replace(level: Level, route: Route, exact: Route, max_length: Int) -> Bool {
  route.end() == exact.end() and route.length() <= max_length and floor_check.passes(level, route)
}

// The exact route has to be walkable, and no longer than `max_length`.
fn round_route(level: Level, exact: Route, places: Places, max_length: Int) -> Route {
  claim is_rounding_of(result, exact, places)
  claim result == exact or is_harmless(level, result, exact, max_length)

  whole = round_some(exact, places, movable(level, exact))
  if can_replace(level, whole, exact, max_length) { whole } else { exact }
}
