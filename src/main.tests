// These tests run the real main, and the real C module, on a simulated machine.
import json
import server/scenarios { CommandResult, run_command }

const house: [u8] = embed "../demo/house.json"

fn with_tool(scene: fn()) {
  files: [(Str, [u8]); 5] = [
    ("house", house),
    (
      "islands",
      `{"vertices": [[0,0,0], [1,0,0], [0,1,0], [5,0,0], [5,1,0]], "triangles": [[0,1,2], [1,3,4]]}`,
    ),
    (
      "peak",
      `{"vertices": [[-4,0,0], [0,-4,0], [4,0,0], [0,0,30]], "triangles": [[0,1,3], [1,2,3]]}`,
    ),
    (
      "cliff",
      `{"vertices": [[0,0,0], [0,2,0], [-0.001,1,9], [3,1,0], [-3,1,9]], "triangles": [[0,1,3], [0,1,2], [1,2,4]]}`,
    ),
    ("flawed", `{"vertices": [], "triangles": [[0,1,2]]}`),
  ]

  scenarios.run(main, autostart: false, files: files, scene)
}

fn trip(from: Str, to: Str) -> Text { "\{\"name\": \"t\", \"from\": [{from}], \"to\": [{to}]}" }

fn run_trip(level: Str, from: Str, to: Str) -> CommandResult {
  run_command("{level} -", input: "[{trip(from, to)}]")
}

test "a trip's line has both lengths, both checks and the new waypoints" with scenarios {
  with_tool(() => {
    expect run_trip("house", "11,3,0", "15.5,2,3") == CommandResult {
      stdout: `{"trip":"t","path":"new","old_length":10.5902,"new_length":9.0311,`
        + `"floor_check":{"old":"passed","new":"passed"},"waypoints":[{"at":[11,3,0]},`
        + `{"at":[12,3,0]},{"at":[12,3,0],"door":"kitchen door"},{"at":[15.5,1,0]},`
        + `{"at":[15.5,1,3],"ladder":"loft ladder"},{"at":[15.5,2,3]}]}`
        + "\n",
    }
  })
}

test "a taut path that would climb over a peak gives way to the old one" with scenarios {
  with_tool(() => {
    expect run_trip("peak", "-4,0,0", "4,0,0") == CommandResult {
      stdout: `{"trip":"t","path":"old","reason":"longer","old_length":31.305,"new_length":60.531,`
        + `"floor_check":{"old":"passed","new":"passed"},`
        + `"waypoints":[{"at":[-4,0,0]},{"at":[0,-2,15]},{"at":[4,0,0]}]}`
        + "\n",
    }
  })
}

test "a taut path that rounding pushes off a sheer slope gives way to the old one" with scenarios {
  with_tool(() => {
    result = run_trip("cliff", "1,1.345,0", "-1,1.345,5.895")
    expect result.exit_code == 0
    expect result.stdout.starts_with(`{"trip":"t","path":"old","reason":"off_floor",`)
    expect result.stdout.contains(`"floor_check":{"old":"passed","new":"failed"}`)
  })
}

type Millimeters = Int where 0 <= it <= 6000

test "the endpoints are printed as they were given" (x: Millimeters, y: Millimeters)
    with scenarios {
  given = "{F64(x) / 1000},{F64(y) / 1000},-0.001"
  with_tool(() => {
    there = json.parse(run_trip("house", given, "13,5,3").stdout)
    expect there.at("waypoints").item(0).at("at").json() == "[{given}]"
    expect run_trip("house", "13,5,3", given).stdout.ends_with("\{\"at\":[{given}]}]}\n")
  })
}

test "a trip with no path says why, and the others still run" with scenarios {
  trips = [
    trip("3,3,0", "0,0,0"),
    trip("0,0,0", "0,0,1"),
    trip("0,0,0", "5,0,0"),
    trip("0,0,0", "0,0,0"),
  ]
  with_tool(() => {
    result = run_command("islands -", input: "[{trips.join(",")}]")
    lines = result.stdout.lines()
    expect result.exit_code == 1 and lines.size == 4
    expect lines[0] == `{"trip":"t","path":"none","reason":"start_off_floor","waypoints":[]}`
    expect lines[1] == `{"trip":"t","path":"none","reason":"end_off_floor","waypoints":[]}`
    expect lines[2] == `{"trip":"t","path":"none","reason":"unreachable","waypoints":[]}`
    expect lines[3].contains(`"old_length":0,`)
  })
}

fn refusal(message: Str) -> CommandResult {
  CommandResult { exit_code: 2, stderr: "straighten: {message}\n" }
}

test "bad input is refused before anything is printed" with scenarios {
  with_tool(() => {
    expect run_command("x -") == refusal(`can't use the level: "x": no such file or folder`)
    expect run_command("flawed -")
      == refusal("can't use the level: triangles[0]: there's no vertex 0")
    expect run_trip("house", "1,1,0", "1.0001,1,0")
      == refusal(`can't use the trips: "[0].to[0]": must have at most 3 digits after the point`)
    expect run_trip("house", "1,1,0", "1000001,1,0")
      == refusal(`can't use the trips: "[0].to[0]": must be -100000 to 100000`)
    expect run_command("house").exit_code == 2
    expect run_command("house -", input: "[]") == CommandResult {}
  })
}
