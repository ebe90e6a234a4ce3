// Files and command lines that are refused. ladder_ends.tests and copies.tests have the rest.
import server/scenarios { CommandResult }
import ./levels { house }
import ./tool { refusal, run, run_trip }

test "bad input is refused before anything is printed" with scenarios {
  expect run(house, "[]", operands: "x -")
    == refusal(`can't use the level: "x": no such file or folder`)
  expect run(`{"vertices": [], "triangles": [[0,1,2]]}`, "[]")
    == refusal("can't use the level: triangles[0]: there's no vertex 0")
  expect run_trip(house, "1,1,0", "1.0001,1,0")
    == refusal(`can't use the trips: "[0].to[0]": must have at most 3 digits after the point`)
  expect run_trip(house, "1,1,0", "1000001,1,0")
    == refusal(`can't use the trips: "[0].to[0]": must be -100000 to 100000`)
  expect run(house, "[]", operands: "level").exit_code == 2
  expect run(house, "[]") == CommandResult {}
}
