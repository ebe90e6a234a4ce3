// Writes what happened to a trip as one line of JSON.
import json { Json }
import ./choice { Choice, Direct, Measures }
import ./geometry { Point, units_per_millimeter }
import ./level/blueprint { Blueprint }
import ./planner { Outcome }
import ./route { Leg, Route }

// A waypoint that names a door or a ladder is reached by using it. Any other is reached by walking.
data Waypoint is Json { at: [F64; 3], door: Text? = none, ladder: Text? = none }

data FloorCheck { old_path: Text, new_path: Text?, direct_path: Text? }

FloorCheck is Json {
  old_path as "old"
  new_path as "new"
  direct_path as "direct"
}

data TripReport is Json {
  trip: Text,
  path: Text,
  reason: Text? = none,
  old_length: F64? = none,
  new_length: F64? = none,
  direct_length: F64? = none,
  floor_check: FloorCheck? = none,
  waypoints: List<Waypoint> = [],
}

// The number is that many tenths of a millimeter, far more closely than any other whole number.
spec fn is_meters(number: F64, units: Int) -> Bool {
  (number * 10_000.0 - F64(units)).abs() <= 0.001
}

spec fn Waypoint.shows(self, blueprint: Blueprint, leg: Leg) -> Bool {
  is_meters(@at[0], leg.to.x)
    and is_meters(@at[1], leg.to.y)
    and is_meters(@at[2], leg.to.z)
    and match leg.move {
      :walk => @door is none and @ladder is none
      :door(number) =>
        blueprint.doors.get(number) is some(door) and @door == door.name and @ladder is none
      :ladder(number) =>
        blueprint.ladders.get(number) is some(ladder) and @ladder == ladder.name and @door is none
    }
}

// The waypoints are the route's start, and then the end of each leg with its door or ladder's name.
spec fn show_route(all: [Waypoint], blueprint: Blueprint, route: Route) -> Bool {
  all.size == route.legs.size + 1
    and all[0].shows(blueprint, Leg { to: route.start, move: :walk })
    and every i, leg in route.legs { all[i + 1].shows(blueprint, leg) }
}

spec fn show_measures(length: F64?, word: Text?, measures: Measures?) -> Bool {
  match measures {
    some(own) => length is some(number)
      and number.bits() == meters(own.length).bits()
      and if own.is_walkable { word == "passed" } else { word == "failed" }
    none => length is none and word is none
  }
}

// Each path has its own length and verdict, and there's a reason unless the new path or the direct
// one was chosen.
spec fn TripReport.explains(self, outcome: Outcome) -> Bool {
  match outcome {
    :impossible(obstacle) => @reason == obstacle.name
      and @old_length is none
      and @new_length is none
      and @direct_length is none
      and @floor_check is none
    :compared(choice, direct) => @floor_check is some(check)
      and show_measures(@old_length, check.old_path, choice.old_measures)
      and show_measures(@new_length, check.new_path, choice.new_measures)
      and show_measures(@direct_length, check.direct_path, direct?.measures)
      and if direct is some(own) and own.is_used {
        @reason is none
      } else if choice.route is none {
        @reason == "no_safe_path"
      } else if choice.rejection is some(why) {
        @reason == why.name
      } else {
        @reason is none
      }
  }
}

spec fn TripReport.shows(self, blueprint: Blueprint, trip: Str, outcome: Outcome) -> Bool {
  @trip == trip
    and @explains(outcome)
    and if outcome is :compared(_, some(direct)) and direct.is_used {
      @path == "direct" and show_route(@waypoints, blueprint, direct.route)
    } else if outcome is :compared(choice, _) and choice.route is some(route) {
      @path == (if choice.rejection is none { "new" } else { "old" })
        and show_route(@waypoints, blueprint, route)
    } else {
      @path == "none" and @waypoints.size == 0
    }
}

// A coordinate has at most ten digits, so the nearest float is printed as exactly those digits.
fn meters(units: Int) -> F64 { F64(units) / F64(1000 * units_per_millimeter) }

fn position(point: Point) -> [F64; 3] {
  claim is_meters(result[0], point.x)
    and is_meters(result[1], point.y)
    and is_meters(result[2], point.z)

  [meters(point.x), meters(point.y), meters(point.z)]
}

fn waypoints(blueprint: Blueprint, route: Route) -> List<Waypoint> {
  claim show_route(result, blueprint, route)

  var all: List<Waypoint> = [Waypoint { at: position(route.start) }]
  for leg in route.legs {
    at = position(leg.to)
    all.push(match leg.move {
      :walk => Waypoint { at }
      :door(number) => Waypoint { at, door: blueprint.doors[number].name }
      :ladder(number) => Waypoint { at, ladder: blueprint.ladders[number].name }
    })
  }

  all
}

fn verdict(measures: Measures) -> Text {
  if measures.is_walkable { "passed" } else { "failed" }
}

fn comparison(blueprint: Blueprint, trip: Str, choice: Choice, direct: Direct?) -> TripReport {
  is_direct = direct is some(own) and own.is_used
  chosen = if is_direct { direct?.route } else { choice.route }
  TripReport {
    trip,
    path: if is_direct {
      "direct"
    } else if choice.route is none {
      "none"
    } else if choice.rejection is none {
      "new"
    } else {
      "old"
    },
    reason: if is_direct {
      none
    } else if choice.route is none {
      "no_safe_path"
    } else {
      choice.rejection.map(why => Text(why.name))
    },
    old_length: meters(choice.old_measures.length),
    new_length: choice.new_measures.map(measures => meters(measures.length)),
    direct_length: direct.map(own => meters(own.measures.length)),
    floor_check: FloorCheck {
      old_path: verdict(choice.old_measures),
      new_path: choice.new_measures.map(verdict),
      direct_path: direct.map(own => verdict(own.measures)),
    },
    waypoints: if chosen is some(route) { waypoints(blueprint, route) } else { [] },
  }
}

fn report_of(blueprint: Blueprint, trip: Str, outcome: Outcome) -> TripReport {
  claim result.shows(blueprint, trip, outcome)

  match outcome {
    :impossible(obstacle) => TripReport { trip, path: "none", reason: obstacle.name }
    :compared(choice, direct) => comparison(blueprint, trip, choice, direct)
  }
}

pub fn json_line(blueprint: Blueprint, trip: Str, outcome: Outcome) -> Text {
  // It's one line of JSON, with the trip's name, which path was chosen and why, each path's length
  // and verdict, and the chosen one's waypoints.
  claim report_of(blueprint, trip, outcome).shows(blueprint, trip, outcome)
    and json.spells(result, report_of(blueprint, trip, outcome))

  json.encode(report_of(blueprint, trip, outcome))
}
