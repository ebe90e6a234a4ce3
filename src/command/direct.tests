// Rules 9 and 10: --direct.
import server/scenarios
import ../floor_model
import ../old_paths { corridor_for }
import ../samples { Layout, Terrain, World }
import ../straighten { straighten }
import ./formats { PrintedTrip, decoded, is_length_of, level_file, pauses, route_in, trips_file }
import ./levels { cliff }
import ./tool { output, run, run_trip }

test "a direct path crosses an empty room in one line, and a trip off the floor gets none"
    with scenarios {
  level = `{"vertices":[[0,0,0],[5,0,0],[9,0,0],[12,0,0],[0,3,0],[5,3,0],[9,3,0],[12,3,0],`
    + `[0,6,0],[5,6,0],[9,6,0],[12,6,0],[0,12,0],[5,12,0],[9,12,0],[12,12,0]],`
    + `"triangles":[[0,1,4],[1,5,4],[1,2,6],[1,6,5],[2,3,7],[2,7,6],[4,5,8],[5,9,8],[5,6,9],`
    + `[6,10,9],[6,7,11],[6,11,10],[8,9,12],[9,13,12],[9,10,13],[10,14,13],[10,11,14],`
    + `[11,15,14]]}`
  trips = `[{"name":"across","from":[10,11,0],"to":[1,2,0]},{"name":"outside","from":[10,11,0],`
    + `"to":[13,2,0]},{"name":"stay","from":[3,3,0],"to":[3,3,0]}]`

  expect run(level, trips, "--direct") == output(1, [
    `{"trip":"across","path":"direct",`
      + `"old_length":17.264,"new_length":14.2221,"direct_length":12.7279,`
      + `"floor_check":{"old":"passed","new":"passed","direct":"passed"},`
      + `"waypoints":[{"at":[10,11,0]},{"at":[1,2,0]}]}`,
    `{"trip":"outside","path":"none","reason":"end_off_floor","waypoints":[]}`,
    `{"trip":"stay","path":"direct","old_length":0,"new_length":0,"direct_length":0,`
      + `"floor_check":{"old":"passed","new":"passed","direct":"passed"},`
      + `"waypoints":[{"at":[3,3,0]}]}`,
  ])
}

test "a direct path bends at a wall's corner, and nowhere else" with scenarios {
  level = `{"vertices":[[0,0,0],[2,0,0],[5,0,0],[12,0,0],[0,4,0],[2,4,0],[5,4,0],[12,4,0],`
    + `[0,6,0],[2,6,0],[5,6,0],[12,6,0],[0,12,0],[2,12,0],[5,12,0],[12,12,0]],`
    + `"triangles":[[0,1,5],[0,5,4],[1,2,5],[2,6,5],[2,3,7],[2,7,6],[4,5,9],[4,9,8],[5,6,10],`
    + `[5,10,9],[6,7,11],[6,11,10],[8,9,13],[8,13,12],[9,10,13],[10,14,13]]}`
  trips = `[{"name":"round the corner","from":[11,3,0],"to":[3,11,0]},{"name":"and back",`
    + `"from":[3,11,0],"to":[11,3,0]}]`

  expect run(level, trips, "--direct") == output(0, [
    `{"trip":"round the corner","path":"direct",`
      + `"old_length":15.7541,"new_length":13.3629,"direct_length":12.0934,`
      + `"floor_check":{"old":"passed","new":"passed","direct":"passed"},`
      + `"waypoints":[{"at":[11,3,0]},{"at":[5,6,0]},{"at":[3,11,0]}]}`,
    `{"trip":"and back","path":"direct",`
      + `"old_length":15.7541,"new_length":13.3629,"direct_length":12.0934,`
      + `"floor_check":{"old":"passed","new":"passed","direct":"passed"},`
      + `"waypoints":[{"at":[3,11,0]},{"at":[5,6,0]},{"at":[11,3,0]}]}`,
  ])
}

test "a direct path takes a line that's just open, and else keeps the old path's side"
    with scenarios {
  level = `{"vertices":[[0,0,0],[5,0,0],[9,0,0],[12,0,0],[0,3,0],[5,3,0],[9,3,0],[12,3,0],`
    + `[0,6,0],[5,6,0],[9,6,0],[12,6,0],[0,12,0],[5,12,0],[9,12,0],[12,12,0]],`
    + `"triangles":[[0,1,4],[1,5,4],[1,2,6],[1,6,5],[2,3,7],[2,7,6],[4,5,8],[5,9,8],[6,7,11],`
    + `[6,11,10],[8,9,12],[9,13,12],[9,10,13],[10,14,13],[10,11,14],[11,15,14]]}`
  trips = `[{"name":"line just open","from":[10,11,0],"to":[1,2,0]},{"name":"line blocked",`
    + `"from":[10,11,0],"to":[1,1,0]}]`

  expect run(level, trips, "--direct") == output(0, [
    `{"trip":"line just open","path":"direct",`
      + `"old_length":18.264,"new_length":16.1245,"direct_length":12.7279,`
      + `"floor_check":{"old":"passed","new":"passed","direct":"passed"},`
      + `"waypoints":[{"at":[10,11,0]},{"at":[1,2,0]}]}`,
    `{"trip":"line blocked","path":"direct",`
      + `"old_length":18.264,"new_length":16.3085,"direct_length":16.3085,`
      + `"floor_check":{"old":"passed","new":"passed","direct":"passed"},`
      + `"waypoints":[{"at":[10,11,0]},{"at":[9,3,0]},{"at":[1,1,0]}]}`,
  ])
}

test "a door in open floor is a wall to a direct path, unless the old path uses it" with scenarios {
  level = `{"vertices":[[0,0,0],[4,0,0],[10,0,0],[12,0,0],[0,3,0],[4,3,0],[10,3,0],[12,3,0],`
    + `[0,10,0],[4,10,0],[10,10,0],[12,10,0],[0,12,0],[4,12,0],[10,12,0],[12,12,0]],`
    + `"triangles":[[0,1,4],[1,5,4],[1,2,6],[1,6,5],[2,3,6],[3,7,6],[4,5,9],[4,9,8],[5,6,10],`
    + `[5,10,9],[6,7,11],[6,11,10],[8,9,13],[8,13,12],[9,10,14],[9,14,13],[10,11,14],`
    + `[11,15,14]],"doors":[{"name":"gate","edge":[5,9]}]}`
  trips = `[{"name":"past the post","from":[11,2,0],"to":[2,11,0]},{"name":"through the gate",`
    + `"from":[11,10,0],"to":[1,6,0]}]`

  expect run(level, trips, "--direct") == output(0, [
    `{"trip":"past the post","path":"direct",`
      + `"old_length":17.4142,"new_length":16.1245,"direct_length":12.8662,`
      + `"floor_check":{"old":"passed","new":"passed","direct":"passed"},`
      + `"waypoints":[{"at":[11,2,0]},{"at":[4,10,0]},{"at":[2,11,0]}]}`,
    `{"trip":"through the gate","path":"direct",`
      + `"old_length":12.3043,"new_length":10.9876,"direct_length":10.8676,`
      + `"floor_check":{"old":"passed","new":"passed","direct":"passed"},`
      + `"waypoints":[{"at":[11,10,0]},{"at":[4,6.5,0]},{"at":[4,6.5,0],"door":"gate"},`
      + `{"at":[1,6,0]}]}`,
  ])
}

test "a direct path takes the nearer half of a wide door, and no door that it starts in"
    with scenarios {
  level = `{"vertices":[[0,0,0],[4,0,0],[8,0,0],[0,4,0],[4,4,0],[8,4,0],[4,2,0]],`
    + `"triangles":[[0,1,6],[0,6,3],[3,6,4],[1,2,6],[2,5,6],[5,4,6]],"doors":[{"name":"gate",`
    + `"edge":[1,6]},{"name":"gate","edge":[6,4]}]}`
  trips = `[{"name":"south half","from":[3,0.5,0],"to":[5,0.5,0]},{"name":"north half",`
    + `"from":[5,3.5,0],"to":[3,3,0]},{"name":"from the doorway, east","from":[4,0.5,0],`
    + `"to":[5,0.5,0]},{"name":"from the doorway, west","from":[4,0.5,0],"to":[3,0.5,0]}]`

  expect run(level, trips, "--direct") == output(0, [
    `{"trip":"south half","path":"direct","old_length":2.2361,"new_length":2.2361,`
      + `"direct_length":2.2361,"floor_check":{"old":"passed","new":"passed","direct":"passed"},`
      + `"waypoints":[{"at":[3,0.5,0]},{"at":[4,1,0]},{"at":[4,1,0],"door":"gate"},`
      + `{"at":[5,0.5,0]}]}`,
    `{"trip":"north half","path":"direct","old_length":2.118,"new_length":2.118,`
      + `"direct_length":2.118,"floor_check":{"old":"passed","new":"passed","direct":"passed"},`
      + `"waypoints":[{"at":[5,3.5,0]},{"at":[4,3,0]},{"at":[4,3,0],"door":"gate"},`
      + `{"at":[3,3,0]}]}`,
    `{"trip":"from the doorway, east","path":"direct","old_length":1,"new_length":1,`
      + `"direct_length":1,"floor_check":{"old":"passed","new":"passed","direct":"passed"},`
      + `"waypoints":[{"at":[4,0.5,0]},{"at":[5,0.5,0]}]}`,
    `{"trip":"from the doorway, west","path":"direct","old_length":1,"new_length":1,`
      + `"direct_length":1,"floor_check":{"old":"passed","new":"passed","direct":"passed"},`
      + `"waypoints":[{"at":[4,0.5,0]},{"at":[3,0.5,0]}]}`,
  ])
}

test "a direct path keeps its pauses and slopes, and wins a tie" with scenarios {
  level = `{"vertices":[[0,0,0],[6,0,0],[12,0,0],[0,6,0],[6,6,0],[12,6,0],[12,2,0],[12,4,0],`
    + `[16,0,0],[16,6,0],[12,0,3],[16,0,3],[16,6,3],[12,6,3],[0,10,2],[6,10,2],[0,14,2],`
    + `[6,14,2]],"triangles":[[0,1,3],[1,4,3],[1,2,6],[1,6,4],[6,7,4],[7,5,4],[6,8,9],[6,9,7],`
    + `[10,11,12],[10,12,13],[3,4,15],[3,15,14],[14,15,17],[14,17,16]],`
    + `"doors":[{"name":"kitchen door","edge":[6,7]}],"ladders":[{"name":"loft ladder",`
    + `"bottom":[15.5,1,0],"top":[15.5,1,3]}]}`
  trips = `[{"name":"to bed","from":[1,1,0],"to":[13,5,3]},{"name":"up the ramp","from":[11,5,0],`
    + `"to":[5,13,2]}]`

  expect run(level, trips, "--direct") == output(0, [
    `{"trip":"to bed","path":"direct",`
      + `"old_length":25.4792,"new_length":22.9285,"direct_length":22.9285,`
      + `"floor_check":{"old":"passed","new":"passed","direct":"passed"},`
      + `"waypoints":[{"at":[1,1,0]},{"at":[12,3,0]},{"at":[12,3,0],"door":"kitchen door"},`
      + `{"at":[15.5,1,0]},{"at":[15.5,1,3],"ladder":"loft ladder"},{"at":[13,5,3]}]}`,
    `{"trip":"up the ramp","path":"direct",`
      + `"old_length":18.4826,"new_length":12.638,"direct_length":12.638,`
      + `"floor_check":{"old":"passed","new":"passed","direct":"passed"},`
      + `"waypoints":[{"at":[11,5,0]},{"at":[6,6,0]},{"at":[5.4286,10,2]},{"at":[5,13,2]}]}`,
  ])
}

test "a direct path has no waypoint on a 5 cm bump, and just one on a higher one" with scenarios {
  level = `{"vertices":[[0,0,0],[1,0,0],[2,0,0.05],[3,0,0],[4,0,0],[0,1,0],[1,1,0],[2,1,0.05],`
    + `[3,1,0],[4,1,0],[0,2,0],[1,2,0],[2,2,0.051],[3,2,0],[4,2,0],[0,3,0],[1,3,0],[2,3,0.051],`
    + `[3,3,0],[4,3,0]],"triangles":[[0,1,6],[0,6,5],[1,2,7],[1,7,6],[2,3,8],[2,8,7],[3,4,9],`
    + `[3,9,8],[10,11,16],[10,16,15],[11,12,17],[11,17,16],[12,13,18],[12,18,17],[13,14,19],`
    + `[13,19,18]]}`
  trips = `[{"name":"50 mm bump","from":[0.5,0.25,0],"to":[3.5,0.25,0]},{"name":"51 mm bump",`
    + `"from":[0.5,2.25,0],"to":[3.5,2.25,0]}]`

  expect run(level, trips, "--direct") == output(0, [
    `{"trip":"50 mm bump","path":"direct",`
      + `"old_length":3.3115,"new_length":3.0025,"direct_length":3,`
      + `"floor_check":{"old":"passed","new":"passed","direct":"passed"},`
      + `"waypoints":[{"at":[0.5,0.25,0]},{"at":[3.5,0.25,0]}]}`,
    `{"trip":"51 mm bump","path":"direct",`
      + `"old_length":3.3116,"new_length":3.0026,"direct_length":3.0017,`
      + `"floor_check":{"old":"passed","new":"passed","direct":"passed"},`
      + `"waypoints":[{"at":[0.5,2.25,0]},{"at":[2,2.25,0.051]},{"at":[3.5,2.25,0]}]}`,
  ])
}

test "a direct path that climbs a rock gives way to the new one" with scenarios {
  level = `{"vertices":[[0,0,0],[2,0,0],[3,0,0],[4,0,0],[12,0,0],[0,4,0],[2,4,0],[3,4,4],[4,4,0],`
    + `[12,4,0],[0,5,0],[2,5,0],[3,5,0],[4,5,0],[12,5,0],[0,12,0],[2,12,0],[3,12,0],[4,12,0],`
    + `[12,12,0]],"triangles":[[0,1,6],[0,6,5],[1,2,7],[1,7,6],[2,3,8],[2,8,7],[3,4,8],[4,9,8],`
    + `[5,6,10],[6,11,10],[6,7,11],[7,12,11],[7,8,13],[7,13,12],[8,9,13],[9,14,13],[10,11,15],`
    + `[11,16,15],[11,12,17],[11,17,16],[12,13,18],[12,18,17],[13,14,18],[14,19,18]]}`
  trips = `[{"name":"round the rock","from":[1,2,0],"to":[11,11,0]}]`

  expect run(level, trips, "--direct") == output(0, [
    `{"trip":"round the rock","path":"new",`
      + `"old_length":17.4051,"new_length":13.9789,"direct_length":18.8486,`
      + `"floor_check":{"old":"passed","new":"passed","direct":"passed"},`
      + `"waypoints":[{"at":[1,2,0]},{"at":[2,5,0]},{"at":[11,11,0]}]}`,
  ])
}

test "a direct path is weighed against the old one if the new one gave way" with scenarios {
  level = `{"vertices":[[0,0,0],[3,0,0],[5,0,0],[7,0,0],[12,0,0],[0,6,0],[3,6,0],[5,6,4],[7,6,0],`
    + `[12,6,0],[0,7,0],[3,7,0],[5,7,0],[7,7,0],[12,7,0],[0,12,0],[3,12,0],[5,12,0],[7,12,0],`
    + `[12,12,0]],"triangles":[[0,1,6],[0,6,5],[1,2,6],[2,7,6],[2,3,8],[2,8,7],[3,4,9],[3,9,8],`
    + `[5,6,11],[5,11,10],[6,7,11],[7,12,11],[7,8,13],[7,13,12],[8,9,14],[8,14,13],[10,11,15],`
    + `[11,16,15],[11,12,17],[11,17,16],[12,13,18],[12,18,17],[13,14,19],[13,19,18]]}`
  trips = `[{"name":"over the flank","from":[4,1,0],"to":[9,9,0]},{"name":"over the top",`
    + `"from":[3,6,0],"to":[7,6,0]}]`

  expect run(level, trips, "--direct") == output(0, [
    `{"trip":"over the flank","path":"direct",`
      + `"old_length":14.151,"new_length":14.4754,"direct_length":10.8079,`
      + `"floor_check":{"old":"passed","new":"passed","direct":"passed"},`
      + `"waypoints":[{"at":[4,1,0]},{"at":[4.4348,1.6957,0]},{"at":[5,2.6,1.7333]},`
      + `{"at":[6.8571,5.5714,0]},{"at":[9,9,0]}]}`,
    `{"trip":"over the top","path":"old","reason":"longer",`
      + `"old_length":6.5826,"new_length":8.9443,"direct_length":8.9443,`
      + `"floor_check":{"old":"passed","new":"passed","direct":"passed"},`
      + `"waypoints":[{"at":[3,6,0]},{"at":[4,6.5,2]},{"at":[5,6.5,2]},{"at":[6,6.5,2]},`
      + `{"at":[7,6,0]}]}`,
  ])
}

test "a direct path that rounding pushes off a sheer slope gives way to the old one"
    with scenarios {
  without = run_trip(cliff, "1,1.345,0", "-1,1.345,5.895").stdout
  line = decoded(run_trip(cliff, "1,1.345,0", "-1,1.345,5.895", "--direct").stdout)
  expect line.path == "old" and line.reason == "off_floor"
  expect line.direct_length == line.new_length and line.floor_check?.get("direct") == "failed"
  expect line.waypoints == decoded(without).waypoints
}

test "on a sheer slope, the line has the old path and all three lengths and checks" with scenarios {
  trips = `[{"name":"up the cliff","from":[1,1.345,0],"to":[-1,1.345,5.895]}]`

  expect run(cliff, trips, "--direct") == output(0, [
    `{"trip":"up the cliff","path":"old","reason":"off_floor","old_length":7.3086,`
      + `"new_length":7.8943,"direct_length":7.8943,"floor_check":{"old":"passed","new":"failed",`
      + `"direct":"failed"},"waypoints":[{"at":[1,1.345,0]},{"at":[0,1,0]},`
      + `{"at":[-0.0005,1.5,4.5]},{"at":[-1,1.345,5.895]}]}`,
  ])
}

test "--direct keeps rule 9, and changes no more of a line than it has to" (
  seed: u32,
  terrain: Terrain,
  layout: Layout,
) with scenarios {
  World { level, trips } = World(seed, terrain, layout)
  blueprint = level.blueprint
  without = run(level_file(blueprint), trips_file(trips))
  result = run(level_file(blueprint), trips_file(trips), "--direct")
  expect result.exit_code == without.exit_code and result.stderr == ""
  expect result.stdout.lines().size == trips.size

  for i, (from, to) in trips {
    line = decoded(result.stdout.lines()[i])
    var expected = decoded(without.stdout.lines()[i])
    if corridor_for(level, from, to) is some(corridor) {
      route = straighten(level, corridor, :direct) else panic("the corridor is whole")
      expect route.start == from and route.end() == to
      expect pauses(route) == pauses(corridor.old_route)
      expect is_length_of(line.direct_length, route)

      is_allowed = floor_model.allows(blueprint, route)
      edit verdicts = expected.floor_check else panic("it has a path")
      verdicts["direct"] = if is_allowed { "passed" } else { "failed" }
      expected.direct_length = line.direct_length

      other = if expected.path == "new" { line.new_length } else { line.old_length }
      is_longer = (line.direct_length else panic("it's there")) > (other else panic("it's there"))
      if is_allowed and not is_longer {
        expect route_in(blueprint, line.waypoints) == route
        expected = PrintedTrip {
          ..expected,
          path: "direct",
          reason: none,
          waypoints: line.waypoints,
        }
      }
    }

    expect line == expected
  }
}
