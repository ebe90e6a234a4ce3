// Files and command lines that are refused. ladder_ends.tests and copies.tests have the rest.
import server/scenarios { CommandResult }
import ./levels { house }
import ./tool { refusal, run, run_trip }

test "bad input is refused before anything is printed" with scenarios {
  expect run(house, "[]", operands: "x -")
    == refusal(`can't use the level: "x": no such file or folder`)
  expect run(`{"vertices": [], "triangles": [[0,1,2]]}`, "[]")
    == refusal("can't use the level: triangles[0]: there's no vertex 0")
  expect run_trip(house, "1,1,0", "1.0001,1,0")
    == refusal(`can't use the trips: "[0].to[0]": must have at most 3 digits after the point`)
  expect run_trip(house, "1,1,0", "1000001,1,0")
    == refusal(`can't use the trips: "[0].to[0]": must be -100000 to 100000`)
  expect run(house, "[]", operands: "level").exit_code == 2
  expect run(house, "[]") == CommandResult {}
}

test "a misplaced door is reported before a triangle that's drawn twice or a bad ladder"
    with scenarios {
  level = `{"vertices":[[0,0,0],[4,0,0],[4,4,0],[0,4,0],[0,0,0],[4,0,0],[4,4,0]],`
    + `"triangles":[[0,1,2],[0,2,3],[4,5,6]],"doors":[{"name":"gate","edge":[0,2]},`
    + `{"name":"in a wall","edge":[0,3]}],"ladders":[{"name":"to nowhere","bottom":[1,3,0],`
    + `"top":[1,3,3]}]}`
  trips = `[{"name":"across","from":[3,1,0],"to":[1,3,0]}]`

  expect run(level, trips)
    == refusal("can't use the level: doors[1]: it isn't on an edge that two triangles share")
}

test "a level with a misspelled field is refused, and the message names it" with scenarios {
  level = `{"vertices":[[0,0,0],[4,0,0],[4,4,0],[0,4,0]],"triangles":[[0,1,2],[0,2,3]],`
    + `"dors":[{"name":"gate","edge":[0,2]}]}`
  trips = `[{"name":"across","from":[3,1,0],"to":[1,3,0]}]`

  result = run(level, trips)
  expect result.exit_code == 2 and result.stdout == "" and result.stderr.contains("dors")
}
