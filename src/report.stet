// Writes what happened to a trip as one line of JSON.
import json { Json }
import ./choice { Choice, Measures }
import ./geometry { Point, units_per_millimeter }
import ./level/blueprint { Blueprint }
import ./planner { Outcome }
import ./route { Leg, Route }

// A waypoint that names a door or a ladder is reached by using it. Any other is reached by walking.
data Waypoint is Json { at: [F64; 3], door: Text? = none, ladder: Text? = none }

data FloorCheck { old_path: Text, new_path: Text?, direct_path: Text? }

FloorCheck is Json {
  old_path as "old"
  new_path as "new"
  direct_path as "direct"
}

data TripReport is Json {
  trip: Text,
  path: Text,
  reason: Text? = none,
  old_length: F64? = none,
  new_length: F64? = none,
  direct_length: F64? = none,
  floor_check: FloorCheck? = none,
  waypoints: List<Waypoint> = [],
}

// The number is that many tenths of a millimeter, far more closely than any other whole number.
spec fn is_meters(number: F64, units: Int) -> Bool {
  (number * 10_000.0 - F64(units)).abs() <= 0.001
}

spec fn Waypoint.shows(self, blueprint: Blueprint, leg: Leg) -> Bool {
  is_meters(@at[0], leg.to.x)
    and is_meters(@at[1], leg.to.y)
    and is_meters(@at[2], leg.to.z)
    and match leg.move {
      :walk => @door is none and @ladder is none
      :door(number) =>
        blueprint.doors.get(number) is some(door) and @door == door.name and @ladder is none
      :ladder(number) =>
        blueprint.ladders.get(number) is some(ladder) and @ladder == ladder.name and @door is none
    }
}

// The waypoints are the route's start, and then the end of each leg with its door or ladder's name.
spec fn show_route(all: [Waypoint], blueprint: Blueprint, route: Route) -> Bool {
  all.size == route.legs.size + 1
    and all[0].shows(blueprint, Leg { to: route.start, move: :walk })
    and every i, leg in route.legs { all[i + 1].shows(blueprint, leg) }
}

spec fn show_measures(length: F64?, word: Text?, measures: Measures?) -> Bool {
  match measures {
    some(own) => length is some(number)
      and number.bits() == meters(own.length).bits()
      and if own.is_walkable { word == "passed" } else { word == "failed" }
    none => length is none and word is none
  }
}

// Each path has its own length and verdict.
spec fn TripReport.shows_measures(self, outcome: Outcome) -> Bool {
  match outcome {
    :impossible(_) => @old_length is none
      and @new_length is none
      and @direct_length is none
      and @floor_check is none
    :compared(choice) => @floor_check is some(check)
      and show_measures(@old_length, check.old_path, choice.old_measures)
      and show_measures(@new_length, check.new_path, choice.new_measures)
      and show_measures(@direct_length, check.direct_path, choice.direct_measures)
  }
}

// It has the chosen path, and there's a reason unless that's the new one or the direct one.
spec fn TripReport.shows(self, blueprint: Blueprint, trip: Str, outcome: Outcome) -> Bool {
  @trip == trip and @shows_measures(outcome) and match outcome {
    :impossible(obstacle) => @path == "none" and @reason == obstacle.name and @waypoints.size == 0
    :compared(choice) => match choice.chosen {
      none => @path == "none" and @reason == "no_safe_path" and @waypoints.size == 0
      some(chosen) => show_route(@waypoints, blueprint, chosen.route) and match chosen.kind {
        :direct_path(_) => @path == "direct" and @reason is none
        :new_path => @path == "new" and @reason is none
        :old_path(why) => @path == "old" and @reason == why.name
      }
    }
  }
}

// A coordinate has at most ten digits, so the nearest float is printed as exactly those digits.
fn meters(units: Int) -> F64 { F64(units) / F64(1000 * units_per_millimeter) }

fn position(point: Point) -> [F64; 3] {
  claim is_meters(result[0], point.x)
    and is_meters(result[1], point.y)
    and is_meters(result[2], point.z)

  [meters(point.x), meters(point.y), meters(point.z)]
}

fn waypoints(blueprint: Blueprint, route: Route) -> List<Waypoint> {
  claim show_route(result, blueprint, route)

  var all: List<Waypoint> = [Waypoint { at: position(route.start) }]
  for leg in route.legs {
    at = position(leg.to)
    all.push(match leg.move {
      :walk => Waypoint { at }
      :door(number) => Waypoint { at, door: blueprint.doors[number].name }
      :ladder(number) => Waypoint { at, ladder: blueprint.ladders[number].name }
    })
  }

  all
}

fn verdict(measures: Measures) -> Text {
  if measures.is_walkable { "passed" } else { "failed" }
}

// Returns the line's `path` and `reason`.
fn path_and_reason(choice: Choice) -> (Text, Text?) {
  chosen = choice.chosen else return ("none", "no_safe_path")
  match chosen.kind {
    :direct_path(_) => ("direct", none)
    :new_path => ("new", none)
    :old_path(why) => ("old", Text(why.name))
  }
}

fn comparison(blueprint: Blueprint, trip: Str, choice: Choice) -> TripReport {
  (path, reason) = path_and_reason(choice)
  TripReport {
    trip,
    path,
    reason,
    old_length: meters(choice.old_measures.length),
    new_length: choice.new_measures.map(measures => meters(measures.length)),
    direct_length: choice.direct_measures.map(measures => meters(measures.length)),
    floor_check: FloorCheck {
      old_path: verdict(choice.old_measures),
      new_path: choice.new_measures.map(verdict),
      direct_path: choice.direct_measures.map(verdict),
    },
    waypoints: if choice.chosen is some(chosen) { waypoints(blueprint, chosen.route) } else { [] },
  }
}

fn report_of(blueprint: Blueprint, trip: Str, outcome: Outcome) -> TripReport {
  claim result.shows(blueprint, trip, outcome)

  match outcome {
    :impossible(obstacle) => TripReport { trip, path: "none", reason: obstacle.name }
    :compared(choice) => comparison(blueprint, trip, choice)
  }
}

pub fn json_line(blueprint: Blueprint, trip: Str, outcome: Outcome) -> Text {
  // It's one line of JSON, with the trip's name, which path was chosen and why, each path's length
  // and verdict, and the chosen one's waypoints.
  claim report_of(blueprint, trip, outcome).shows(blueprint, trip, outcome)
    and json.spells(result, report_of(blueprint, trip, outcome))

  json.encode(report_of(blueprint, trip, outcome))
}
