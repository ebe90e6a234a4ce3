import ./samples { at }

// A line from (0, 0) to (10, 0), which passes this vertex on its left and then crosses a portal.
fn waypoints_past(vertex: Point, is_crease: Bool) -> List<Point> {
  corners = [
    Corner { point: at(0, 0), portals_passed: 0 },
    Corner { point: at(10, 0), portals_passed: 2 },
  ]

  portals = [
    Portal { left: vertex, right: at(6, -1, 1) },
    Portal { left: at(6, 1, 1), right: at(6, -1, 1) },
  ]
  drape(corners, portals, [false, is_crease])
}

test "a vertex within 0.1 mm is a waypoint, but only if the line crosses a crease" {
  expect waypoints_past(at(5, 0.0001), true) == [at(5, 0.0001), at(6, 0, 1)]
  expect waypoints_past(at(5, 0.0002), true) == [at(6, 0, 1)]
  expect waypoints_past(at(5, 0.0001), false) == []
}

test "a line doesn't go back to a vertex that's behind it, or on to one that's beyond it" {
  way = Straightaway { from: at(0, 0), to: at(2, 0), is_rounded: true }
  portal = each(
    Portal { left: at(-1, 0.0001), right: at(21, -0.001) },
    Portal { left: at(3, 0.0001), right: at(-19, -0.001) },
  )

  expect way.waypoint_on(portal, true) == at(1, 0)
}
