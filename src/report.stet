// Writes what happened to a trip as one line of JSON.
import json { Json }
import ./geometry { Point, units_per_millimeter }
import ./level { Blueprint }
import ./planner { Outcome }
import ./route { Route }

// A waypoint that names a door or a ladder is reached by using it. Any other is reached by walking.
data Waypoint is Json { at: [F64; 3], door: Text? = none, ladder: Text? = none }

data Line is Json {
  trip: Text,
  reason: Text? = none,
  old_length: F64? = none,
  waypoints: List<Waypoint> = [],
}

// A coordinate has at most ten digits, so the nearest float is printed as exactly those digits.
fn meters(units: Int) -> F64 { F64(units) / F64(1000 * units_per_millimeter) }

fn position(point: Point) -> [F64; 3] { [meters(point.x), meters(point.y), meters(point.z)] }

fn waypoints(blueprint: Blueprint, route: Route) -> List<Waypoint> {
  var all: List<Waypoint> = [Waypoint { at: position(route.start) }]
  for leg in route.legs {
    at = position(leg.to)
    all.push(match leg.move {
      :walk => Waypoint { at }
      :door(number) => Waypoint { at, door: blueprint.doors[number].name }
      :ladder(number) => Waypoint { at, ladder: blueprint.ladders[number].name }
    })
  }

  all
}

pub fn line(blueprint: Blueprint, trip: Str, outcome: Outcome) -> Text {
  json.encode(match outcome {
    :impossible(obstacle) => Line { trip, reason: obstacle.name }
    :planned(route) => Line {
      trip,
      old_length: meters(route.length()),
      waypoints: waypoints(blueprint, route),
    }
  })
}
