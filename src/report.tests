import ./choice { Chosen }
import ./samples { at, grid, walk }

const on_floor = Measures { length: 20_000, is_walkable: true }
const off_floor = Measures { length: 15_001, is_walkable: false }

fn line_for(choice: Choice) -> Text { json_line(grid(["."]), "t", :compared(choice)) }

test "a line says when the old path was kept, and why" {
  route = walk([at(0, 0), at(0.0005, -99999.9995, 100000)])
  expect line_for(Choice {
    chosen: Chosen { route, kind: :old_path(:off_floor) },
    old_measures: on_floor,
    new_measures: off_floor,
  })
    == `{"trip":"t","path":"old","reason":"off_floor","old_length":2,"new_length":1.5001,`
      + `"floor_check":{"old":"passed","new":"failed"},`
      + `"waypoints":[{"at":[0,0,0]},{"at":[0.0005,-99999.9995,100000]}]}`
}

test "a line has no waypoints if neither path is safe" {
  expect line_for(Choice { chosen: none, old_measures: off_floor, new_measures: none })
    == `{"trip":"t","path":"none","reason":"no_safe_path","old_length":1.5001,`
      + `"floor_check":{"old":"failed"},"waypoints":[]}`
}
