// Makes one stretch of a direct path, which may leave the old corridor.
import ./beeline
import ./funnel { Corner, Portal, portals_along, pull_taut }
import ./geometry { Point }
import ./level { Level }
import ./old_module { Spot }
import ./slopes
import ./thinning { Role, Stop, thin }
import ./tighten { tighten }

// Returns the stretch's waypoints, without its two ends, or none if the old triangles are broken.
// Each spot has the triangles that the character may count as being on at that end.
pub fn bends(level: Level, start: Spot, old_triangles: [Size], goal: Spot) -> List<Point>? {
  triangles = try corridor(level, start, old_triangles, goal)
  portals = try portals_along(level, triangles)
  creases = slopes.creases_along(level, triangles)
  corners = pull_taut(start.point, portals, goal.point)

  var stops: List<Stop> = [Stop { point: start.point, role: :fixed }]
  for i in 1..corners.size {
    changes = slope_changes(level, triangles, portals, corners[i - 1], corners[i])
    for point in slopes.drape(corners[i - 1..=i], portals, creases) {
      stops.push(Stop { point, role: if changes.get(point) == 0 { :touched } else { :slope } })
    }

    stops.push(Stop { point: corners[i].point, role: role_of(corners, i) })
  }

  points = thin(level, start.triangles, stops, goal.triangles)
  copy points[1..points.size - 1]
}

// Returns the triangles that the stretch runs over.
fn corridor(level: Level, start: Spot, old_triangles: [Size], goal: Spot) -> List<Size>? {
  // A line can be open over two floors, or on both sides of a wall. If the new path takes it, the
  // direct one goes the same way, so that it's no longer.
  if pull_taut(start.point, try portals_along(level, old_triangles), goal.point).size == 2 {
    return old_triangles
  }

  if beeline.triangles_along(level, start, goal) is some(triangles) { return triangles }

  exits = tighten(level, start.point, try level.exits_along(old_triangles), goal.point)
  [old_triangles[0]] + exits.map(exit => exit.to)
}

// Returns how much the slope along the line changes at each end of the portals that it crosses.
// That only means something for a vertex that the line touches.
fn slope_changes(
  level: Level,
  triangles: [Size],
  portals: [Portal],
  from: Corner,
  to: Corner,
) -> Map<Point, i128> {
  var changes = Map<Point, i128>()
  for i in from.portals_passed..to.portals_passed {
    (before, after) = (level.triangles[triangles[i]], level.triangles[triangles[i + 1]])
    change = after.rise(from.point, to.point) - before.rise(from.point, to.point)
    for end in [portals[i].left, portals[i].right] { changes.get_or_insert(end, 0) += change }
  }

  changes
}

// Where the floor winds around a vertex, the funnel can have a corner at which it goes straight on.
fn role_of(corners: [Corner], i: Size) -> Role {
  [before, corner, after] =
    corners[i - 1..].first_items(3).map(it => it.point.flattened()) else return :fixed
  if slopes.is_straight_through(before, corner, after) { :slope } else { :fixed }
}
