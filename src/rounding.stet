// Rounds a path's waypoints for --places. The game follows the numbers that are printed, so the
// rules have to hold for those, and a waypoint keeps its digits where they wouldn't.
import ./choice { Choice, Chosen }
import ./draft { Draft }
import ./floor_check
import ./geometry { Coordinate, Point, distance }
import ./level { Level }
import ./planner { Outcome }
import ./route { Leg, Route }
import ./walkable { is_walkable, walkable_stays_on_floor }

// A unit is the fourth decimal place of a meter.
pub const all_places = 4

pub type Places = Int where 1 <= it <= all_places, "must be a whole number from 1 to 4"

// The last place, in units.
spec fn last_place(places: Places) -> Int {
  match places {
    1 => 1000
    2 => 100
    3 => 10
    else => 1
  }
}

// It's the nearest number with that many places, and a tie goes away from zero.
spec fn is_nearest(number: Int, exact: Int, places: Places) -> Bool {
  twice_moved = 2 * (number - exact).abs()
  number % last_place(places) == 0
    and twice_moved <= last_place(places)
    and if twice_moved == last_place(places) { number.abs() > exact.abs() } else { true }
}

spec fn is_nearest_point(point: Point, exact: Point, places: Places) -> Bool {
  is_nearest(point.x, exact.x, places)
    and is_nearest(point.y, exact.y, places)
    and is_nearest(point.z, exact.z, places)
}

// Rule 11. The waypoints, doors and ladders are the same, and each waypoint is rounded or left
// alone.
spec fn is_rounding_of(route: Route, exact: Route, places: Places) -> Bool {
  route.start == exact.start and route.legs.size == exact.legs.size and every i, leg in route.legs {
    leg.move == exact.legs[i].move
      and (leg.to == exact.legs[i].to or is_nearest_point(leg.to, exact.legs[i].to, places))
  }
}

// Rule 11. The route can stand in for the exact one.
spec fn is_harmless(level: Level, route: Route, exact: Route, max_length: Int) -> Bool {
  route.runs_between(exact.start, exact.end())
    and is_walkable(level, route)
    and route.length() <= max_length
}

// The outcome has this route in place of the exact one's. Which path was chosen and why, the
// lengths and the verdicts all stay.
spec fn is_rerouted(outcome: Outcome, exact: Outcome, route: Route) -> Bool {
  exact is :compared(choice)
    and choice.chosen is some(chosen)
    and outcome == :compared(Choice { ..choice, chosen: Chosen { ..chosen, route } })
}

// Rounds the path that the character is to take. It has been chosen and measured already.
pub fn round_path(level: Level, take outcome: Outcome, places: Places) -> Outcome {
  proved require outcome.is_sound(level)

  // Rule 11. Rounding doesn't stop the run. `length` only panics for a route of billions of legs.
  claim never panics except [Route.length]

  // Rule 11. Only the waypoints of that path change, and with four places nothing does.
  claim if places == 4 or (old outcome).route() is none { result == old outcome }
  claim if (old outcome).route() is some(exact) {
    result.route() is some(route)
      and is_rerouted(result, old outcome, route)
      and is_rounding_of(route, exact, places)
  }

  // Rule 11. It keeps its ends, stays walkable, and is no longer than the old path.
  claim if (old outcome).route() is some(exact) {
    result.route() is some(route) and route.runs_between(exact.start, exact.end())
  }

  claim if (old outcome).is_sound(level) { result.is_sound(level) }

  // Rule 9. A direct path only gets longer if it's still no longer than the usual, once rounded.
  claim if (old outcome) is :compared(choice)
      and choice.chosen is some(direct)
      and direct.kind is :direct_path(usual)
      and result.route() is some(route) {
    route.length() <= direct.route.length()
      or route.length() <= round_route(level, usual, places, choice.old_measures.length).length()
  }

  if places == all_places { return outcome }
  if edit outcome is :compared(choice) and edit choice.chosen is some(chosen) {
    chosen.route = round_chosen(level, chosen, places, choice.old_measures.length)
  }

  outcome
}

fn round_chosen(level: Level, chosen: Chosen, places: Places, old_length: Int) -> Route {
  proved require is_walkable(level, chosen.route) and is_walkable(level, chosen.usual_route())

  usual = round_route(level, chosen.usual_route(), places, old_length)
  if chosen.kind is not :direct_path(_) { return usual }

  // Rule 9. The trip would be given `usual` without --direct.
  round_route(level, chosen.route, places, max(chosen.route.length(), usual.length()))
}

fn round_coordinate(exact: Coordinate, places: Places) -> Coordinate {
  claim is_nearest(result, exact, places)

  step = [1000, 100, 10, 1][places - 1]
  size = (exact.abs() + step / 2) / step * step
  if exact < 0 { -size } else { size }
}

fn round_point(exact: Point, places: Places) -> Point {
  claim is_nearest_point(result, exact, places)

  Point {
    x: round_coordinate(exact.x, places),
    y: round_coordinate(exact.y, places),
    z: round_coordinate(exact.z, places),
  }
}

// `is_picked` says for each waypoint whether to round it. The start is never rounded.
fn round_some(exact: Route, places: Places, is_picked: [Bool]) -> Route {
  proved require is_picked.size == exact.last_waypoint() + 1
  claim is_rounding_of(result, exact, places)

  var route = exact
  for waypoint in 1..=exact.last_waypoint() {
    if is_picked[waypoint] {
      route.leg_to(waypoint).to = round_point(exact.point(waypoint), places)
    }
  }

  route
}

// Says for each waypoint whether it may move at all. The ends of the trip and of a ladder may not.
fn movable(level: Level, route: Route) -> List<Bool> {
  proved require is_walkable(level, route)
  claim result.size == route.last_waypoint() + 1

  proof walkable_stays_on_floor(level, route)
  var fixed = Set.of([route.start, route.end()])
  for leg in route.legs {
    if leg.move is :ladder(number) {
      fixed.extend([level.blueprint.ladders[number].bottom, level.blueprint.ladders[number].top])
    }
  }

  List.filled_by(route.last_waypoint() + 1, waypoint => not fixed.has(route.point(waypoint)))
}

fn can_replace(level: Level, route: Route, exact: Route, max_length: Int) -> Bool {
  route.end() == exact.end() and route.length() <= max_length and floor_check.passes(level, route)
}

// The exact route has to be no longer than `max_length`.
fn round_route(level: Level, exact: Route, places: Places, max_length: Int) -> Route {
  proved require is_walkable(level, exact)
  claim is_rounding_of(result, exact, places)
  claim result == exact or is_harmless(level, result, exact, max_length)

  // Waypoints can hold each other in place, and yet all move at once.
  may_move = movable(level, exact)
  whole = round_some(exact, places, may_move)
  if can_replace(level, whole, exact, max_length) { return whole }

  // A pass can open a way over another floor, or the other side of a wall, that only the next sees.
  var is_rounded = List.filled(may_move.size, false), route = exact
  loop {
    moved = round_in_one_pass(level, route, places, may_move, max_length)
    if moved.is_empty() { break }
    for waypoint in moved { is_rounded[waypoint] = true }
    route = round_some(exact, places, is_rounded)
  }

  // The passes only propose a route. It's the floor check and the route's own measure that decide.
  if can_replace(level, route, exact, max_length) { route } else { exact }
}

// The waypoints from `first` to `last`, which are all at one point. A door has one on each side,
// and they have to move together.
data Halt { first: Size, last: Size, rounded: Point }

// The route has a waypoint on each side of the halt.
spec fn Halt.is_inside(self, route: Route) -> Bool { 0 < @first <= @last < route.last_waypoint() }

// How much longer rounding would make the route. It's none if the halt is rounded already.
fn Halt.cost(self, route: Route) -> F64? {
  proved require @is_inside(route)

  (from, exact, to) = (route.point(@first - 1), route.point(@first), route.point(@last + 1))
  if exact == @rounded { return none }
  (distance(from, @rounded) + distance(@rounded, to))
    - (distance(from, exact) + distance(exact, to))
}

// A halt ends where the route goes on. So the waypoints at the route's end are never one, even if
// an earlier pass rounded some of them onto it.
fn movable_halts(route: Route, places: Places, may_move: [Bool]) -> List<Halt> {
  proved require may_move.size == route.last_waypoint() + 1
  claim every halt in result { halt.is_inside(route) }

  var halts = List<Halt>(), first = 1
  for last in 1..route.last_waypoint() {
    (point, next) = (route.point(first), last + 1)
    if route.point(next) == point { continue }

    if may_move[first] {
      halts.push(Halt { first, last, rounded: round_point(point, places) })
    }

    first = next
  }

  halts
}

// Makes one pass over a draft of the route, and rounds each waypoint that leaves it walkable and
// short enough. Returns the waypoints that moved.
//
// The cheapest goes first, and then its two neighbors are tried again. So it doesn't take another
// pass for one waypoint to make room for the next, in whatever order they lie.
fn round_in_one_pass(
  level: Level,
  route: Route,
  places: Places,
  may_move: [Bool],
  max_length: Int,
) -> List<Size> {
  proved require may_move.size == route.last_waypoint() + 1
  claim every waypoint in result { waypoint <= route.last_waypoint() }

  // A length is rounded to the nearest unit, so a route can be up to half a unit over the limit
  // and still measure no more than it.
  var spare = F64(max_length) + 0.5 - route.exact_length()

  halts = movable_halts(route, places, may_move)
  var draft = Draft(level, route), moved = List<Size>(), queue = Heap<(F64, Size)>()
  for i, halt in halts {
    if halt.cost(draft.route) is some(cost) { queue.push((cost, i), (a, b) => a < b) }
  }

  while queue.pop((a, b) => a < b) is some((cost, i)) and cost < spare {
    invariant every entry in queue.items() { entry.1 < halts.size }

    halt = halts[i]
    if halt.cost(draft.route) != cost { continue }  // It has been rounded, or queued again.
    if not draft.try_move(level, halt.first, halt.last, halt.rounded) { continue }

    spare -= cost
    for waypoint in halt.first..=halt.last { moved.push(waypoint) }
    for next in [i - 1, i + 1] {
      if halts.get(next)?.cost(draft.route) is some(new_cost) {
        queue.push((new_cost, next), (a, b) => a < b)
      }
    }
  }

  moved
}
