// Rule 8: no triangle is drawn twice.
import server/scenarios { CommandResult }
import ./tool { output, refusal, run, run_trip }

fn drawn_twice(first: Int, second: Int) -> CommandResult {
  refusal(
    "can't use the level: triangles[{second}]: it has the same three points as triangles[{first}]"
  )
}

// A hall with a gate across it, and a copy with no gate at this height.
fn two_halls(z: Int) -> Text {
  `{"vertices":[[0,0,0],[3,0,0],[6,0,0],[0,2,0],[3,2,0],[6,2,0],`
    + "[0,0,{z}],[3,0,{z}],[6,0,{z}],[0,2,{z}],[3,2,{z}],[6,2,{z}]],"
    + `"triangles":[[0,1,4],[0,4,3],[1,2,5],[1,5,4],[6,7,10],[6,10,9],[7,8,11],[7,11,10]],`
    + `"doors":[{"name":"gate","edge":[1,4]}]}`
}

test "a hall that's drawn twice is refused" with scenarios {
  expect run_trip(two_halls(0), "1,0.5,0", "5,0.5,0") == drawn_twice(0, 4)
}

test "a copy with its corners in another order is refused, before the ladder that it makes unclear"
    with scenarios {
  level = `{"vertices":[[0,0,0],[3,0,0],[6,0,0],[0,2,0],[3,2,0],[6,2,0],[6,2,0],[3,2,0],[3,0,0]],`
    + `"triangles":[[8,7,6],[0,1,4],[0,4,3],[1,2,5],[1,5,4]],`
    + `"ladders":[{"name":"step","bottom":[4,1.5,0],"top":[1,1.5,0]}]}`

  expect run(level, "[]") == drawn_twice(0, 4)
}

test "a hall may have a copy on another storey" with scenarios {
  trips = `[{"name":"through","from":[1,0.5,0],"to":[5,0.5,0]},`
    + `{"name":"upstairs","from":[1,0.5,3],"to":[5,0.5,3]}]`

  expect run(two_halls(3), trips) == output(0, [
    `{"trip":"through","path":"new","old_length":4.2687,"new_length":4.1231,`
      + `"floor_check":{"old":"passed","new":"passed"},"waypoints":[{"at":[1,0.5,0]},`
      + `{"at":[3,1,0]},{"at":[3,1,0],"door":"gate"},{"at":[5,0.5,0]}]}`,
    `{"trip":"upstairs","path":"new","old_length":4.2687,"new_length":4,`
      + `"floor_check":{"old":"passed","new":"passed"},"waypoints":[{"at":[1,0.5,3]},`
      + `{"at":[5,0.5,3]}]}`,
  ])
}
