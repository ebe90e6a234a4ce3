// Rule 11: --places. places_random.tests tries it on random levels.
import server/scenarios
import ./tool { output, run, run_trip }

const ramp = `{"vertices":[[0,0,0],[0,4,0],[3,0,0],[3,4,0],[7,0,2],[7,4,2],[10,0,2],[10,4,2]],`
  + `"triangles":[[0,2,3],[0,3,1],[2,4,5],[2,5,3],[4,6,7],[4,7,5]]}`

const up_the_ramp = `{"name":"up the ramp","from":[1,1,0],"to":[8,3,2]}`

// An L-shaped hall whose inner corner is at this x and y, with a ramp that starts at y = `foot`.
fn hall_to_a_ramp(corner: Str, foot: Str) -> Text {
  "\{\"vertices\":[[0,0,0],[6,0,0],[6,{corner},0],[{corner},{corner},0],[0,{corner},0],"
    + "[0,{foot},0],[{corner},{foot},0],[0,7,1],[{corner},7,1]],"
    + `"triangles":[[0,1,3],[1,2,3],[0,3,4],[4,3,6],[4,6,5],[5,6,8],[5,8,7]]}`
}

const to_the_ramp = `{"name":"to the ramp","from":[5,1,0],"to":[1,5,0]}`

test "--places rounds the waypoints, and the lengths keep their four places" with scenarios {
  (places, foot, top) = each((1, "1.6", "2.7"), (2, "1.57", "2.71"), (4, "1.5714", "2.7143"))
  trips = "[{up_the_ramp}," + `{"name":"on the flat","from":[0.5,0.5,0],"to":[2.5,3.5,0]}]`

  expect run(ramp, trips, "--places {places}") == output(0, [
    `{"trip":"up the ramp","path":"new","old_length":8.1224,"new_length":7.7359,`
      + `"floor_check":{"old":"passed","new":"passed"},"waypoints":[{"at":[1,1,0]},`
      + "\{\"at\":[3,{foot},0]},\{\"at\":[7,{top},2]},"
      + `{"at":[8,3,2]}]}`,
    `{"trip":"on the flat","path":"new","old_length":3.6056,"new_length":3.6056,`
      + `"floor_check":{"old":"passed","new":"passed"},"waypoints":[{"at":[0.5,0.5,0]},`
      + `{"at":[2.5,3.5,0]}]}`,
  ])
}

test "--places takes nothing but a whole number from 1 to 4" with scenarios {
  places = each("5", "0", "-1", "2.5", "two", "99999999999999999999")
  result = run(ramp, "[{up_the_ramp}]", "--places {places}")
  expect result.exit_code == 2 and result.stdout == "" and result.stderr.contains("--places")
}

test "a tie is rounded away from zero" with scenarios {
  level = `{"vertices":[[-4,-2,0],[-4,2,0],[-2,-2,0],[-2,2,0],[-1.125,-2,-0.345],`
    + `[-1.125,2,-0.345],[1.125,-2,0.345],[1.125,2,0.345],[2,-2,0],[2,2,0],[4,-2,0],[4,2,0]],`
    + `"triangles":[[0,2,3],[0,3,1],[2,4,5],[2,5,3],[4,6,7],[4,7,5],[6,8,9],[6,9,7],`
    + `[8,10,11],[8,11,9]]}`
  trips = `[{"name":"over the dip and the hump","from":[-3,-1.5,0],"to":[3,1.5,0]}]`

  expect run(level, trips, "--places 2") == output(0, [
    `{"trip":"over the dip and the hump","path":"new","old_length":7.8401,`
      + `"new_length":6.9192,"floor_check":{"old":"passed","new":"passed"},`
      + `"waypoints":[{"at":[-3,-1.5,0]},{"at":[-2,-1,0]},{"at":[-1.13,-0.56,-0.35]},`
      + `{"at":[1.13,0.56,0.35]},{"at":[2,1,0]},{"at":[3,1.5,0]}]}`,
  ])
}

test "waypoints that become the same point both stay, with no -0" with scenarios {
  level = `{"vertices":[[-3,-2,0],[-3,2,0],[-0.004,-2,0],[-0.004,2,0],[0.003,-2,0.004],`
    + `[0.003,2,0.004],[3,-2,0.004],[3,2,0.004]],"triangles":[[0,2,3],[0,3,1],[2,4,5],`
    + `[2,5,3],[4,6,7],[4,7,5]]}`
  trips = `[{"name":"over the sill","from":[-2,1,0],"to":[2,1,0]}]`

  expect run(level, trips, "--places 2") == output(0, [
    `{"trip":"over the sill","path":"new","old_length":4.8566,"new_length":4.0011,`
      + `"floor_check":{"old":"passed","new":"passed"},"waypoints":[{"at":[-2,1,0]},`
      + `{"at":[0,1,0]},{"at":[0,1,0]},{"at":[2,1,0]}]}`,
  ])
}

test "a bend is rounded away from its corner" with scenarios {
  level = `{"vertices":[[0,0,0],[6,0,0],[6,2.004,0],[2.004,2.004,0],[2.004,6,0],[0,6,0]],`
    + `"triangles":[[0,1,2],[0,2,3],[0,3,5],[3,4,5]]}`
  trips = `[{"name":"around the corner","from":[5,1,0],"to":[1,5,0]}]`

  expect run(level, trips, "--places 2") == output(0, [
    `{"trip":"around the corner","path":"new","old_length":7.996,"new_length":6.3195,`
      + `"floor_check":{"old":"passed","new":"passed"},"waypoints":[{"at":[5,1,0]},`
      + `{"at":[2,2,0]},{"at":[1,5,0]}]}`,
  ])
}

test "a direct path is rounded, and a trip with no path keeps its line" with scenarios {
  level = `{"vertices":[[0,0,0],[0,4,0],[2,0,0],[2,4,0],[3,0,0],[3,4,0],[7,0,2],[7,4,2],[10,0,2],`
    + `[10,4,2],[7,0,5],[10,0,5],[10,4,5],[7,4,5]],"triangles":[[0,2,3],[0,3,1],[2,4,5],`
    + `[2,5,3],[4,6,7],[4,7,5],[6,8,9],[6,9,7],[10,11,12],[10,12,13]],`
    + `"doors":[{"name":"gate","edge":[2,3]}],"ladders":[{"name":"rope","bottom":[9,1,2],`
    + `"top":[9,1,5]}]}`
  trips = `[{"name":"to the loft","from":[0.5,3,0],"to":[8,3,5]},{"name":"from nowhere",`
    + `"from":[-1,1,0],"to":[1,1,0]}]`

  expect run(level, trips, "--direct --places 3") == output(1, [
    `{"trip":"to the loft","path":"direct","old_length":15.4443,"new_length":14.5778,`
      + `"direct_length":14.5778,"floor_check":{"old":"passed","new":"passed",`
      + `"direct":"passed"},"waypoints":[{"at":[0.5,3,0]},{"at":[2,2,0]},{"at":[2,2,0],`
      + `"door":"gate"},{"at":[3,1.857,0]},{"at":[7,1.286,2]},{"at":[9,1,2]},{"at":[9,1,5],`
      + `"ladder":"rope"},{"at":[8,3,5]}]}`,
    `{"trip":"from nowhere","path":"none","reason":"start_off_floor","waypoints":[]}`,
  ])
}

test "a pause is rounded in a square doorway, but not in a slanted one or at a ladder"
    with scenarios {
  level = `{"vertices":[[0,0,0],[3,0,0],[6,0,0],[9,0,0],[0,2.25,0],[3,2.25,0],[6.25,2.25,0],`
    + `[9,2.25,0],[7,0,3],[11,0,3],[7,4,3]],"triangles":[[0,1,5],[0,5,4],[1,2,6],[1,6,5],[2,3,7],`
    + `[2,7,6],[8,9,10]],"doors":[{"name":"square","edge":[1,5]},{"name":"slanted","edge":[2,6]}],`
    + `"ladders":[{"name":"loft","bottom":[7.125,1.876,0],"top":[7.125,1.876,3]}]}`
  trips = `[{"name":"to the loft","from":[0.123,1.456,0],"to":[8.004,0.996,3]}]`

  expect run(level, trips, "--places 2") == output(0, [
    `{"trip":"to the loft","path":"new","old_length":11.5356,"new_length":11.5154,`
      + `"floor_check":{"old":"passed","new":"passed"},"waypoints":[{"at":[0.123,1.456,0]},`
      + `{"at":[3,1.13,0]},{"at":[3,1.13,0],"door":"square"},{"at":[6.125,1.125,0]},`
      + `{"at":[6.125,1.125,0],"door":"slanted"},{"at":[7.125,1.876,0]},{"at":[7.125,1.876,3],`
      + `"ladder":"loft"},{"at":[8.004,0.996,3]}]}`,
  ])
}

test "over humps, one waypoint keeps its digits and the others are rounded" with scenarios {
  level = `{"vertices":[[0,0,0],[0,3,0.5],[2,0,1],[2,3,0.5],[4,0,1],[4,3,0],[6,0,2],[6,3,0.5]],`
    + `"triangles":[[0,1,3],[0,3,2],[2,3,4],[3,5,4],[4,5,7],[4,7,6]]}`
  trips = `[{"name":"over the humps","from":[0,1.2,0.2],"to":[6,1.8,1.1]}]`

  expect run(level, trips, "--places 1") == output(0, [
    `{"trip":"over the humps","path":"new","old_length":6.3259,"new_length":6.3041,`
      + `"floor_check":{"old":"passed","new":"passed"},"waypoints":[{"at":[0,1.2,0.2]},`
      + `{"at":[0.9,1.3,0.2]},{"at":[2,1.4,0.7667]},{"at":[3,1.5,0.8]},{"at":[4,1.6,0.5]},`
      + `{"at":[5.1,1.7,0.7]},{"at":[6,1.8,1.1]}]}`,
  ])
}

test "a direct path through a dip keeps its digits, though it's far shorter than the old one"
    with scenarios {
  level = `{"vertices":[[0,0,1],[0,3,1],[2,0,0.5],[2,3,0],[4,0,1],[4,3,1]],"triangles":[[0,1,2],`
    + `[1,3,2],[2,3,4],[3,5,4]]}`
  trips = `[{"name":"through the dip","from":[0,2.4,1],"to":[4,3,1]}]`

  expect run(level, trips, "--direct --places 1") == output(0, [
    `{"trip":"through the dip","path":"direct","old_length":5.388,"new_length":4.4825,`
      + `"direct_length":4.4776,"floor_check":{"old":"passed","new":"passed","direct":"passed"},`
      + `"waypoints":[{"at":[0,2.4,1]},{"at":[0.3636,2.4545,0.9091]},{"at":[2,2.7,0.05]},`
      + `{"at":[4,3,1]}]}`,
  ])
}

test "an old path is rounded, unless that lengthens it" with scenarios {
  (y, rounded) = each(("-4.008", "-2"), ("-4.012", "-2.006"))
  peak =
    "\{\"vertices\": [[-4,0,0], [0,{y},0], [4,0,0], [0,0,30]]," + `"triangles": [[0,1,3], [1,2,3]]}`

  line = run_trip(peak, "-4,0,0", "4,0,0", "--places 2").stdout
  expect line.starts_with(`{"trip":"t","path":"old","reason":"longer",`)
  expect line.ends_with("[\{\"at\":[-4,0,0]},\{\"at\":[0,{rounded},15]},\{\"at\":[4,0,0]}]}\n")
}

test "along a hall to a mound, all is rounded but the trip's ends and two waypoints"
    with scenarios {
  level = `{"vertices":[[-3,0,0],[-3,2.25,0],[-2,0,0],[-2,2.25,0],[-1,0,0],[-1,2.25,0],[0,0,0],`
    + `[0,2.25,0],[1,0,2],[1,2.25,0.5],[2,-0.5,0],[2,2.25,1]],"triangles":[[0,1,3],[0,3,2],`
    + `[2,3,5],[2,5,4],[4,5,7],[4,7,6],[6,7,9],[6,9,8],[8,9,11],[8,11,10]]}`
  trips = `[{"name":"hall","from":[-3,1.125,0],"to":[2,0.875,0.5]}]`

  expect run(level, trips, "--places 2") == output(0, [
    `{"trip":"hall","path":"old","reason":"longer","old_length":6.3817,"new_length":6.4904,`
      + `"floor_check":{"old":"passed","new":"passed"},"waypoints":[{"at":[-3,1.125,0]},`
      + `{"at":[-2.5,1.13,0]},{"at":[-2,1.13,0]},{"at":[-1.5,1.13,0]},{"at":[-1,1.13,0]},`
      + `{"at":[-0.5,1.13,0]},{"at":[0,1.13,0]},{"at":[0.5,1.13,0.25]},{"at":[1,1.125,1.25]},`
      + `{"at":[1.5,1.125,1.5]},{"at":[2,0.875,0.5]}]}`,
  ])
}

test "a waypoint may be rounded onto the trip's end, and the next trip gets its line too"
    with scenarios {
  (next_trip, exit_code, next_line) = each(
    (
      `{"name":"along the hall","from":[5,1,0],"to":[1,1,0]}`,
      u8(0),
      `{"trip":"along the hall","path":"new","old_length":4.0006,"new_length":4,`
        + `"floor_check":{"old":"passed","new":"passed"},`
        + `"waypoints":[{"at":[5,1,0]},{"at":[1,1,0]}]}`,
    ),
    (
      `{"name":"into the wall","from":[5,1,0],"to":[5,5,0]}`,
      u8(1),
      `{"trip":"into the wall","path":"none","reason":"end_off_floor","waypoints":[]}`,
    ),
  )

  trips = "[{to_the_ramp},{next_trip}]"
  level = hall_to_a_ramp("2.06", "4.97")
  expect run(level, trips, "--places 1") == output(exit_code, [
    `{"trip":"to the ramp","path":"new","old_length":7.9529,"new_length":6.2505,`
      + `"floor_check":{"old":"passed","new":"passed"},"waypoints":[{"at":[5,1,0]},`
      + `{"at":[2.06,2.06,0]},{"at":[1,5,0]},{"at":[1,5,0]}]}`,
    next_line,
  ])
}

test "a trip onto a ramp gets its line with --direct and --places" with scenarios {
  level = hall_to_a_ramp("2.06", "4.97")
  expect run(level, "[{to_the_ramp}]", "--direct --places 1") == output(0, [
    `{"trip":"to the ramp","path":"direct","old_length":7.9529,"new_length":6.2505,`
      + `"direct_length":6.2505,"floor_check":{"old":"passed","new":"passed","direct":"passed"},`
      + `"waypoints":[{"at":[5,1,0]},{"at":[2.06,2.06,0]},{"at":[1,5,0]}]}`,
  ])
}

test "a waypoint may be rounded onto the trip's end at two places" with scenarios {
  level = hall_to_a_ramp("2.006", "4.997")
  expect run(level, "[{to_the_ramp}]", "--places 2") == output(0, [
    `{"trip":"to the ramp","path":"new","old_length":7.9952,"new_length":6.317,`
      + `"floor_check":{"old":"passed","new":"passed"},"waypoints":[{"at":[5,1,0]},`
      + `{"at":[2.006,2.006,0]},{"at":[1,5,0]},{"at":[1,5,0]}]}`,
  ])
}

test "two waypoints may both be rounded onto the trip's end" with scenarios {
  level = `{"vertices":[[0,0,0],[6,0,0],[6,2.06,0],[2.06,2.06,0],[0,2.06,0],[0,4.96,0],`
    + `[2.06,4.96,0],[0,4.98,0.01],[2.06,4.98,0.01],[0,7,0.01],[2.06,7,0.01]],`
    + `"triangles":[[0,1,3],[1,2,3],[0,3,4],[4,3,6],[4,6,5],[5,6,8],[5,8,7],[7,8,10],[7,10,9]]}`

  expect run(level, "[{to_the_ramp}]", "--places 1") == output(0, [
    `{"trip":"to the ramp","path":"new","old_length":7.9602,"new_length":6.255,`
      + `"floor_check":{"old":"passed","new":"passed"},"waypoints":[{"at":[5,1,0]},`
      + `{"at":[2.06,2.06,0]},{"at":[1,5,0]},{"at":[1,5,0]},{"at":[1,5,0]}]}`,
  ])
}

test "a waypoint may be rounded onto the trip's start" with scenarios {
  trips = `[{"name":"back","from":[1,5,0],"to":[5,1,0]}]`

  level = hall_to_a_ramp("2.06", "4.97")
  expect run(level, trips, "--places 1") == output(0, [
    `{"trip":"back","path":"new","old_length":7.9529,"new_length":6.2505,`
      + `"floor_check":{"old":"passed","new":"passed"},"waypoints":[{"at":[1,5,0]},`
      + `{"at":[1,5,0]},{"at":[2.06,2.06,0]},{"at":[5,1,0]}]}`,
  ])
}

test "a waypoint may be rounded onto a ladder's end" with scenarios {
  level = `{"vertices":[[0,0,0],[6,0,0],[6,2.06,0],[2.06,2.06,0],[0,2.06,0],[0,4.97,0],`
    + `[2.06,4.97,0],[0,7,1],[2.06,7,1],[0,4,3],[3,4,3],[0,8,3]],`
    + `"triangles":[[0,1,3],[1,2,3],[0,3,4],[4,3,6],[4,6,5],[5,6,8],[5,8,7],[9,10,11]],`
    + `"ladders":[{"name":"loft","bottom":[1,5,0],"top":[1,5,3]}]}`

  expect run(level, `[{"name":"to the loft","from":[5,1,0],"to":[1,6,3]}]`, "--places 1")
    == output(0, [
      `{"trip":"to the loft","path":"new","old_length":11.9529,"new_length":10.2505,`
        + `"floor_check":{"old":"passed","new":"passed"},"waypoints":[{"at":[5,1,0]},`
        + `{"at":[2.06,2.06,0]},{"at":[1,5,0]},{"at":[1,5,0]},{"at":[1,5,3],"ladder":"loft"},`
        + `{"at":[1,6,3]}]}`,
    ])
}
