// Rule 7: a ladder is no way past a wall or a door, so its ends have to be on the floor and clear.
import server/scenarios { CommandResult }
import ../level/blueprint { Door, Ladder }
import ../samples { at, grid }
import ./formats { level_file }
import ./tool { refusal, run, run_trip }

// A thin wall along x = 4 seals the east room. The west one has a loft.
const sealed_room = `"vertices": [[0,0,0], [4,0,0], [4,4,0], [0,4,0], [4,0,0], [8,0,0], [8,4,0],`
  + `[4,4,0], [0,0,3], [4,0,3], [4,4,3], [0,4,3]],`
  + `"triangles": [[0,1,2], [0,2,3], [4,5,6], [4,6,7], [8,9,10], [8,10,11]]`

// A gate along x = 4 joins two rooms. The west one has a cellar.
const gated_room = `"vertices": [[0,0,0], [4,0,0], [4,4,0], [0,4,0], [8,0,0], [8,4,0],`
  + `[0,0,-3], [4,0,-3], [4,4,-3], [0,4,-3]],`
  + `"triangles": [[0,1,2], [0,2,3], [1,4,5], [1,5,2], [6,7,8], [6,8,9]],`
  + `"doors": [{"name": "gate", "edge": [1,2]}]`

// Two rooms touch at (4, 4). The first has a loft.
const touching_rooms = `"vertices": [[0,0,0], [4,0,0], [4,4,0], [0,4,0], [8,4,0], [8,8,0],`
  + `[4,8,0], [0,0,3], [4,0,3], [4,4,3], [0,4,3]],`
  + `"triangles": [[0,1,2], [0,2,3], [2,4,5], [2,5,6], [7,8,9], [7,9,10]]`

// Two floors are 7 cm apart, under a loft.
const close_floors = `"vertices": [[0,0,0], [4,0,0], [4,4,0], [0,4,0],`
  + `[0,0,0.07], [4,0,0.07], [4,4,0.07], [0,4,0.07], [0,0,3], [4,0,3], [4,4,3], [0,4,3]],`
  + `"triangles": [[0,1,2], [0,2,3], [4,5,6], [4,6,7], [8,9,10], [8,10,11]]`

// A room's two triangles meet along x = y, under a corner of its loft.
const open_room = `"vertices": [[0,0,0], [4,0,0], [4,4,0], [0,4,0],`
  + `[2,2,3], [6,2,3], [6,6,3], [2,6,3]], "triangles": [[0,1,2], [0,2,3], [4,5,6], [4,6,7]]`

// The same, but a thin wall runs from (0, 0) to a free tip at (2, 2).
const half_walled_room = `"vertices": [[0,0,0], [4,0,0], [4,4,0], [0,4,0], [2,2,0], [0,0,0],`
  + `[2,2,3], [6,2,3], [6,6,3], [2,6,3]],`
  + `"triangles": [[0,1,4], [1,2,4], [2,3,4], [3,5,4], [6,7,8], [6,8,9]]`

// `floors` has the level's other fields. Each ladder is a bottom and a top.
fn with_ladders(floors: Str, ladders: [(Str, Str)]) -> Text {
  entries = ladders.map(
    ((bottom, top)) => "\{\"name\": \"loft\", \"bottom\": [{bottom}], \"top\": [{top}]}"
  )

  "\{{floors}, \"ladders\": [{entries.join(",")}]}"
}

fn unclear_ladder(number: Int) -> CommandResult {
  refusal(
    "can't use the level: ladders[{number}]: "
      + "one of its ends is on two floors, or on both sides of a wall or a door"
  )
}

// The result of a trip whose old and new paths are equally long.
fn path(length: Str, waypoints: Str) -> CommandResult {
  CommandResult {
    stdout: `{"trip":"t","path":"new",`
      + "\"old_length\":{length},\"new_length\":{length},"
      + `"floor_check":{"old":"passed","new":"passed"},`
      + "\"waypoints\":[{waypoints}]}\n",
  }
}

test "a ladder that stands exactly on a wall or in a doorway is refused" with scenarios {
  var blueprint = grid(["..#."])
  (bottom, top) = (at(1, 0.1), at(3, 0.1))
  blueprint.ladders.push(Ladder { name: "l", bottom, top })
  if each(false, true) {
    // The door is so wide that its middle is further away than the ladder's top.
    blueprint.vertices[6] = at(1, 10)
    blueprint.doors.push(Door { name: "gate", posts: [1, 6] })
  } else {
    blueprint.vertices.push(at(1, 0))
    blueprint.triangles[0][1] = 10
  }

  level = level_file(blueprint)
  expect run_trip(level, "0.9,0.1,0", "1.1,0.1,0") == unclear_ladder(0)
  expect run(level, "[]") == unclear_ladder(0)
}

test "a ladder is no way past a wall, a door or a corner, or through a floor" with scenarios {
  sealed = with_ladders(sealed_room, [("4,1,0", "4,1,3")])
  expect run_trip(sealed, "3,1,0", "5,1,0") == unclear_ladder(0)

  gated = with_ladders(gated_room, [("3,1,-3", "3,1,0"), ("4,1,-3", "4,1,0"), ("4,0,-3", "4,0,0")])
  expect run_trip(gated, "3,1,0", "5,1,0") == unclear_ladder(1)

  at_post = with_ladders(gated_room, [("4,0,-3", "4,0,0")])
  expect run_trip(at_post, "3,1,0", "5,1,0") == unclear_ladder(0)

  touching = with_ladders(touching_rooms, [("4,4,0", "4,4,3")])
  expect run_trip(touching, "3,1,0", "7,5,0") == unclear_ladder(0)

  close = with_ladders(close_floors, [("3,1,0.02", "3,1,3")])
  expect run_trip(close, "2,1,0", "2,1,0.07") == unclear_ladder(0)
}

test "the first bad ladder is named, and an end off the floor is its first fault" with scenarios {
  on_wall = ("4,1,0", "4,1,3")
  in_air = ("3,1,0", "3,1,2")
  off_floor = refusal("can't use the level: ladders[0]: one of its ends isn't on the floor")
  wall_first = with_ladders(sealed_room, [on_wall, in_air])
  expect run(wall_first, "[]") == unclear_ladder(0)

  for first in [in_air, ("4,1,0", "4,1,2"), ("4,1,-1", "4,1,0")] {
    level = with_ladders(sealed_room, [first, on_wall])
    expect run(level, "[]") == off_floor
  }
}

test "a ladder that's moved a millimeter onto one side serves just that side" with scenarios {
  unreachable = CommandResult {
    exit_code: 1,
    stdout: `{"trip":"t","path":"none","reason":"unreachable","waypoints":[]}` + "\n",
  }

  sealed = with_ladders(sealed_room, [("3.999,1,0", "3.999,1,3")])
  expect run_trip(sealed, "3,1,0", "5,1,0") == unreachable
  expect run_trip(sealed, "3,1,0", "3,1,3") == path(
    "4.998",
    `{"at":[3,1,0]},{"at":[3.999,1,0]},{"at":[3.999,1,3],"ladder":"loft"},{"at":[3,1,3]}`,
  )

  // A trip's own end may still be on the wall.
  expect run_trip(sealed, "4,3,0", "5,3,0") == path("1", `{"at":[4,3,0]},{"at":[5,3,0]}`)

  close = with_ladders(close_floors, [("3,1,0.019", "3,1,3")])
  expect run_trip(close, "2,1,0", "2,1,0.07") == unreachable
}

test "a ladder may end on an open edge, on the rim or at the tip of a wall" with scenarios {
  climb = `{"at":[2,2,0]},{"at":[2,2,3],"ladder":"loft"}`
  open = with_ladders(open_room, [("2,2,0", "2,2,3")])
  expect run_trip(open, "3,2,0", "5,6,3")
    == path("9", `{"at":[3,2,0]},` + climb + `,{"at":[5,6,3]}`)
  expect run_trip(open, "1,2,0", "6,5,3")
    == path("9", `{"at":[1,2,0]},` + climb + `,{"at":[6,5,3]}`)

  half_walled = with_ladders(half_walled_room, [("2,2,0", "2,2,3")])
  expect run_trip(half_walled, "2,1,0", "5,6,3")
    == path("9", `{"at":[2,1,0]},` + climb + `,{"at":[5,6,3]}`)
}
