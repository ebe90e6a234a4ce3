// Rule 11: --places on random levels, against a slow model. places.tests has the fixed cases.
import server/scenarios
import ../floor_model
import ../geometry { Point }
import ../level { Level }
import ../level/blueprint { Blueprint, Ladder }
import ../route { Route }
import ../samples { Layout, Terrain, World }
import ./formats { Meters, PrintedTrip, decoded, exact_length, level_file, route_in, trips_file }
import ./tool { run }

type FewerPlaces = Int where 1 <= it <= 3

// The model of rule 11's rounding, by Stet's own decimals.
fn nearest(point: Point, places: Int) -> Point {
  all = [point.x, point.y, point.z].filter_map(units => Meters.units(units).round(places, :half_up))
  Point { x: all[0].units, y: all[1].units, z: all[2].units }
}

fn nearest_if_clear(level: Level, end: Point, places: Int) -> Point {
  rounded = nearest(end, places)
  is_on_floor = not level.triangles_under(rounded).is_empty()
  if is_on_floor and floor_model.is_clear(level.blueprint, rounded) { rounded } else { end }
}

// Rounds the ends of the legs that are picked by their positions.
fn with_nearest(route: Route, places: Int, is_picked: fn(Size) -> Bool) -> Route {
  var rounded = route
  for i, leg in route.legs {
    if is_picked(i) { rounded.legs[i].to = nearest(leg.to, places) }
  }

  rounded
}

fn keeps_rules(blueprint: Blueprint, route: Route, exact: Route, limit: Int) -> Bool {
  (route.start, route.end()) == (exact.start, exact.end())
    and exact_length(route) < F64(limit) + 0.5
    and floor_model.allows(blueprint, route)
}

// Checks the line that was printed with --places against the one without, and returns its route.
fn expect_rounded(
  blueprint: Blueprint,
  before: PrintedTrip,
  line: PrintedTrip,
  places: Int,
  limit: Int,
) -> Route {
  expect PrintedTrip { ..line, waypoints: before.waypoints } == before
  exact = route_in(blueprint, before.waypoints) else panic("the waypoints make a route")
  route = route_in(blueprint, line.waypoints) else panic("the waypoints make a route")
  expect route.legs.size == exact.legs.size
  expect route == with_nearest(exact, places, i => route.legs[i] != exact.legs[i])
  expect keeps_rules(blueprint, route, exact, limit)

  // Every waypoint is rounded if that breaks no rule.
  plain = with_nearest(exact, places, _ => true)
  if keeps_rules(blueprint, plain, exact, limit) { expect route == plain }

  // Elsewhere, none keeps its digits that could do without them.
  var first = 0
  for halt in route.legs.chunks_by(leg => leg.to) {
    further = with_nearest(route, places, i => first <= i < first + halt.size)
    if further != route and halt[0].to != route.start {
      expect not keeps_rules(blueprint, further, exact, limit)
    }

    first += halt.size
  }

  route
}

// Compares the runs with --places and without, and then does the same with --direct.
fn expect_rounded_runs(blueprint: Blueprint, trips: [(Point, Point)], places: FewerPlaces) {
  (level, input) = (level_file(blueprint), trips_file(trips))
  var usual_lengths = Map<Size, Int>()
  for options in ["", "--direct"] {
    without = run(level, input, options)
    expect run(level, input, "--places 4 {options}") == without

    result = run(level, input, "--places {places} {options}")
    expect result.exit_code == without.exit_code and result.stderr == ""
    expect result.stdout.lines().size == trips.size
    for i, text in result.stdout.lines() {
      before = decoded(without.stdout.lines()[i])
      line = decoded(text)
      if before.path == "none" {
        expect line == before
      } else if before.path == "direct" {
        limit = max(before.direct_length?.units else panic("it's there"), usual_lengths[i])
        _ = expect_rounded(blueprint, before, line, places, limit)
      } else {
        limit = before.old_length?.units else panic("it's there")
        usual_lengths[i] = expect_rounded(blueprint, before, line, places, limit).length()
      }
    }
  }
}

test "--places rounds all that the rules allow, and changes nothing else" (
  seed: u32,
  terrain: Terrain,
  layout: Layout,
  places: FewerPlaces,
) with scenarios {
  World { level, trips } = World(seed, terrain, layout)
  expect_rounded_runs(level.blueprint, trips, places)
}

// A world's trips and ladders often end on an edge. Once they're rounded, they end just beside one,
// where another waypoint can be rounded onto them.
test "--places costs no trip its line, though trips and ladders end on round numbers" (
  seed: u32,
  layout: Layout,
  places: FewerPlaces,
) with scenarios {
  World { level, trips } = World(seed, :hilly, layout)
  ladders = level.blueprint.ladders.map(ladder => Ladder {
    ..ladder,
    bottom: nearest_if_clear(level, ladder.bottom, places),
    top: nearest_if_clear(level, ladder.top, places),
  })

  rounded = trips.map(((from, to)) => (nearest(from, places), nearest(to, places)))
  expect_rounded_runs(Blueprint { ..level.blueprint, ladders }, rounded, places)
}
