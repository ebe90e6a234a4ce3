// Writes what happened to a trip as one line of JSON.
import json { Json }
import ./choice { Choice, Measures }
import ./geometry { Point, units_per_millimeter }
import ./level { Blueprint }
import ./planner { Outcome }
import ./route { Route }

// A waypoint that names a door or a ladder is reached by using it. Any other is reached by walking.
data Waypoint is Json { at: [F64; 3], door: Text? = none, ladder: Text? = none }

data FloorCheck { old_path: Text, new_path: Text? }

FloorCheck is Json {
  old_path as "old"
  new_path as "new"
}

data Line is Json {
  trip: Text,
  path: Text,
  reason: Text? = none,
  old_length: F64? = none,
  new_length: F64? = none,
  floor_check: FloorCheck? = none,
  waypoints: List<Waypoint> = [],
}

// A coordinate has at most ten digits, so the nearest float is printed as exactly those digits.
fn meters(units: Int) -> F64 { F64(units) / F64(1000 * units_per_millimeter) }

fn position(point: Point) -> [F64; 3] { [meters(point.x), meters(point.y), meters(point.z)] }

fn waypoints(blueprint: Blueprint, route: Route) -> List<Waypoint> {
  var all: List<Waypoint> = [Waypoint { at: position(route.start) }]
  for leg in route.legs {
    at = position(leg.to)
    all.push(match leg.move {
      :walk => Waypoint { at }
      :door(number) => Waypoint { at, door: blueprint.doors[number].name }
      :ladder(number) => Waypoint { at, ladder: blueprint.ladders[number].name }
    })
  }

  all
}

fn verdict(measures: Measures) -> Text {
  if measures.is_on_floor { "passed" } else { "failed" }
}

fn comparison(blueprint: Blueprint, trip: Str, choice: Choice) -> Line {
  Line {
    trip,
    path: if choice.route is none {
      "none"
    } else if choice.rejection is none {
      "new"
    } else {
      "old"
    },
    reason: if choice.route is none {
      "no_safe_path"
    } else {
      choice.rejection.map(why => Text(why.name))
    },
    old_length: meters(choice.old_measures.length),
    new_length: choice.new_measures.map(measures => meters(measures.length)),
    floor_check: FloorCheck {
      old_path: verdict(choice.old_measures),
      new_path: choice.new_measures.map(verdict),
    },
    waypoints: if choice.route is some(route) { waypoints(blueprint, route) } else { [] },
  }
}

pub fn line(blueprint: Blueprint, trip: Str, outcome: Outcome) -> Text {
  json.encode(match outcome {
    :impossible(obstacle) => Line { trip, path: "none", reason: obstacle.name }
    :compared(choice) => comparison(blueprint, trip, choice)
  })
}
