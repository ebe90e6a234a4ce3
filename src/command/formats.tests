// Writes the program's input and reads its output, as README.md describes them. It shares no code
// with src/input.stet or src/report.stet.
import json { Json }
import ../geometry { Point }
import ../level/blueprint { Blueprint }
import ../route { Leg, Route }

// A number is written and read by its digits, with no float.
pub type Meters = Decimal(4)
pub type Position = [Meters; 3]

pub data PrintedWaypoint is Json { at: Position, door: Text?, ladder: Text? }

pub data PrintedTrip is Json {
  trip: Text,
  path: Text,
  reason: Text?,
  old_length: Meters?,
  new_length: Meters?,
  direct_length: Meters?,
  floor_check: Map<Text, Text>?,
  waypoints: List<PrintedWaypoint>,
}

pub fn decoded(line: Str) -> PrintedTrip { json.decode_strict<PrintedTrip>(line) }

fn written(point: Point) -> Text {
  "[{Meters.units(point.x)}, {Meters.units(point.y)}, {Meters.units(point.z)}]"
}

pub fn level_file(blueprint: Blueprint) -> Text {
  vertices = blueprint.vertices.map(written).join(",")
  doors =
    blueprint.doors.map(door => "\{\"name\": \"{door.name}\", \"edge\": {json.encode(door.posts)}}")
  ladders = blueprint.ladders.map(
    ladder => "\{\"name\": \"{ladder.name}\", \"bottom\": {written(ladder.bottom)}, \"top\": {written(ladder.top)}}"
  )

  "\{\"vertices\": [{vertices}], \"triangles\": {json.encode(blueprint.triangles)}, "
    + "\"doors\": [{doors.join(",")}], \"ladders\": [{ladders.join(",")}]}"
}

pub fn trips_file(trips: [(Point, Point)]) -> Text {
  entries = List.filled_by(
    trips.size,
    i => "\{\"name\": \"{i}\", \"from\": {written(trips[i].0)}, \"to\": {written(trips[i].1)}}",
  )

  "[{entries.join(",")}]"
}

// The route that a game would make of the waypoints. A random world's names are all different.
pub fn route_in(blueprint: Blueprint, waypoints: [PrintedWaypoint]) -> Route? {
  var legs = List<Leg>()
  for PrintedWaypoint { at, door, ladder } in waypoints {
    to = Point { x: at[0].units, y: at[1].units, z: at[2].units }
    legs.push(match (door, ladder) {
      (none, none) => Leg { to, move: :walk }
      (some(name), none) => Leg {
        to,
        move: :door(try blueprint.doors.find_where(it => it.name == name)),
      }
      (none, some(name)) => Leg {
        to,
        move: :ladder(try blueprint.ladders.find_where(it => it.name == name)),
      }
      else => return none
    })
  }

  if legs.first()?.move != :walk { return none }
  Route { start: legs[0].to, legs: copy legs[1..] }
}

// In units, and not rounded.
pub fn exact_length(route: Route) -> F64 {
  var total = 0.0, from = route.start
  for Leg { to, .. } in route.legs {
    total += F64(to.x - from.x).hypot(F64(to.y - from.y)).hypot(F64(to.z - from.z))
    from = to
  }

  total
}

pub fn is_length_of(printed: Meters?, route: Route) -> Bool {
  printed is some(length) and (F64(length.units) - exact_length(route)).abs() < 0.501
}

pub fn pauses(route: Route) -> List<Leg> { route.legs.filter(leg => leg.move != :walk) }
