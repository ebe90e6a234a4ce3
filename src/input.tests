import ./samples { at }

fn trips_from(x: Str) -> List<Trip> {
  read_trips(`[{"name": "a", "from": [` + x + `, 2, 3], "to": [4, 5, 6]}]`)
}

test "a trip's coordinates are read exactly" {
  (text, x) =
    each(("1", 1.0), ("-0.001", -0.001), ("1.2500", 1.25), ("1e2", 100.0), ("-100000", -100000.0))
  expect trips_from(text) == [Trip { name: "a", from: at(x, 2, 3), to: at(4, 5, 6) }]
}

test "a coordinate is refused if it's too fine, too far or not a number" {
  text = each("0.0001", "100000.001", "-100000.001", "1e99", "null", `"NaN"`, "1, 1")
  expect trips_from(text) fails json.Error { .. }
}

const square = `"vertices": [[0,0,0], [1,0,0], [1,1,0], [0,1,0]], "triangles": [[0,1,2], [0,2,3]]`

test "a level's doors and ladders are read" {
  doors = `"doors": [{"name": "gate", "edge": [0, 2]}]`
  ladders = `"ladders": [{"name": "stile", "bottom": [1,0,0], "top": [0,1,0]}]`
  blueprint = read_level("\{{square}, {doors}, {ladders}}").blueprint
  expect blueprint.doors == [Door { name: "gate", posts: [0, 2] }]
  expect blueprint.ladders == [Ladder { name: "stile", bottom: at(1, 0), top: at(0, 1) }]
}

test "a misspelled field is refused" {
  expect read_level("\{{square}, \"dors\": []}") fails json.Error { .. }
}
