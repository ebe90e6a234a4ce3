// Rules 1 to 5: the path that a trip gets with no options, and the line that reports it.
import json
import server/scenarios { CommandResult }
import ../floor_model
import ../level/blueprint { Blueprint }
import ../old_paths { corridor_for }
import ../route { Leg }
import ../samples { Layout, Terrain, World }
import ../straighten { straighten }
import ./formats { decoded, is_length_of, level_file, pauses, route_in, trips_file }
import ./levels { cliff, house }
import ./tool { run, run_trip, trip }

// Two triangles that only touch at a corner.
const islands =
  `{"vertices": [[0,0,0], [1,0,0], [0,1,0], [5,0,0], [5,1,0]],` + `"triangles": [[0,1,2], [1,3,4]]}`

const peak =
  `{"vertices": [[-4,0,0], [0,-4,0], [4,0,0], [0,0,30]],` + `"triangles": [[0,1,3], [1,2,3]]}`

type Millimeters = Int where 0 <= it <= 6000

fn is_in_middle_of_its_door(blueprint: Blueprint, pause: Leg) -> Bool {
  :door(number) = pause.move else return true
  [a, b] = blueprint.doors[number].posts.map(post => blueprint.vertices[post]) else return false
  (a.x + b.x, a.y + b.y, a.z + b.z) == (2 * pause.to.x, 2 * pause.to.y, 2 * pause.to.z)
}

test "a trip's line has both lengths, both checks and the new waypoints" with scenarios {
  expect run_trip(house, "11,3,0", "15.5,2,3") == CommandResult {
    stdout: `{"trip":"t","path":"new","old_length":10.5902,"new_length":9.0311,`
      + `"floor_check":{"old":"passed","new":"passed"},"waypoints":[{"at":[11,3,0]},`
      + `{"at":[12,3,0]},{"at":[12,3,0],"door":"kitchen door"},{"at":[15.5,1,0]},`
      + `{"at":[15.5,1,3],"ladder":"loft ladder"},{"at":[15.5,2,3]}]}`
      + "\n",
  }
}

test "a taut path that would climb over a peak gives way to the old one" with scenarios {
  expect run_trip(peak, "-4,0,0", "4,0,0") == CommandResult {
    stdout: `{"trip":"t","path":"old","reason":"longer","old_length":31.305,"new_length":60.531,`
      + `"floor_check":{"old":"passed","new":"passed"},`
      + `"waypoints":[{"at":[-4,0,0]},{"at":[0,-2,15]},{"at":[4,0,0]}]}`
      + "\n",
  }
}

test "a taut path that rounding pushes off a sheer slope gives way to the old one" with scenarios {
  result = run_trip(cliff, "1,1.345,0", "-1,1.345,5.895")
  expect result.exit_code == 0
  expect result.stdout.starts_with(`{"trip":"t","path":"old","reason":"off_floor",`)
  expect result.stdout.contains(`"floor_check":{"old":"passed","new":"failed"}`)
}

test "the endpoints are printed as they were given" (x: Millimeters, y: Millimeters)
    with scenarios {
  given = "{F64(x) / 1000},{F64(y) / 1000},-0.001"
  there = json.parse(run_trip(house, given, "13,5,3").stdout)
  expect there.at("waypoints").item(0).at("at").json() == "[{given}]"
  expect run_trip(house, "13,5,3", given).stdout.ends_with("\{\"at\":[{given}]}]}\n")
}

test "a trip with no path says why, and the others still run" with scenarios {
  trips = [
    trip("3,3,0", "0,0,0"),
    trip("0,0,0", "0,0,1"),
    trip("0,0,0", "5,0,0"),
    trip("0,0,0", "0,0,0"),
  ]
  result = run(islands, "[{trips.join(",")}]")
  lines = result.stdout.lines()
  expect result.exit_code == 1 and lines.size == 4
  expect lines[0] == `{"trip":"t","path":"none","reason":"start_off_floor","waypoints":[]}`
  expect lines[1] == `{"trip":"t","path":"none","reason":"end_off_floor","waypoints":[]}`
  expect lines[2] == `{"trip":"t","path":"none","reason":"unreachable","waypoints":[]}`
  expect lines[3].contains(`"old_length":0,`)
}

test "from the files to the printed lines, every trip keeps rules 1 to 5" (
  seed: u32,
  terrain: Terrain,
  layout: Layout,
) with scenarios {
  World { level, trips } = World(seed, terrain, layout)
  blueprint = level.blueprint
  result = run(level_file(blueprint), trips_file(trips))
  lines = result.stdout.lines().map(line => decoded(line))
  expect lines.size == trips.size and result.stderr == ""
  expect result.exit_code == if lines.any(line => line.path == "none") { 1 } else { 0 }

  for i, (from, to) in trips {
    line = lines[i]
    expect line.trip == "{i}" and line.direct_length is none
    if not floor_model.has_a_way(blueprint, from, to) {
      expect line.path == "none" and line.reason == "unreachable" and line.waypoints.is_empty()
      continue
    }

    corridor = corridor_for(level, from, to) else panic("there's a way")
    old_route = corridor.old_route
    new_route = straighten(level, corridor) else panic("the corridor is whole")
    route = route_in(blueprint, line.waypoints) else panic("the waypoints make a route")

    expect floor_model.allows(blueprint, route)
    expect route.start == from and route.end() == to
    expect pauses(route) == pauses(old_route)
    expect pauses(route).all(pause => is_in_middle_of_its_door(blueprint, pause))
    expect is_length_of(line.old_length, old_route) and is_length_of(line.new_length, new_route)

    is_allowed = floor_model.allows(blueprint, new_route)
    verdicts = [("old", "passed"), ("new", if is_allowed { "passed" } else { "failed" })]
    expect line.floor_check == Map.of(verdicts, ((path, verdict)) => (Text(path), Text(verdict)))

    is_longer =
      (line.new_length else panic("it's there")) > (line.old_length else panic("it's there"))
    reason: Text? = if not is_allowed { "off_floor" } else if is_longer { "longer" } else { none }
    expect line.reason == reason
    expect (line.path, route)
      == if reason is none { ("new", new_route) } else { ("old", old_route) }
  }
}

// The C module keeps its tables from one search to the next, and a regular grid has many ties.
test "a trip's path doesn't depend on the trips before it" (seed: u32, layout: Layout)
    with scenarios {
  World { level, trips } = World(seed, :regular, layout)
  [forward, backward] = [copy trips, trips.reversed()].map(order => {
    lines = run(level_file(level.blueprint), trips_file(order)).stdout.lines()
    lines.map(line => decoded(line).waypoints)
  }) else panic("there are two")

  expect forward.size == trips.size and forward == backward.reversed()
}
