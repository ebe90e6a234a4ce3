// Makes the new path, or the direct one, from the old path's corridor. The string is pinned
// wherever the old path uses a door or a ladder, and each stretch between them is pulled taut by
// itself.
import ./corridor { Corridor }
import ./direct
import ./funnel { portals_along, pull_taut }
import ./geometry { Point }
import ./level { Level }
import ./old_module { Spot, spot }
import ./route { Leg, Route, pauses_in }
import ./slopes

// The new path stays in the old corridor, and the direct path may leave it.
pub type Style = in_corridor | direct

// Returns none if the corridor is broken, so that two triangles in a row don't share an edge.
pub fn straighten(level: Level, corridor: Corridor, style: Style = :in_corridor) -> Route? {
  // Straightening moves neither end, and keeps every door and ladder in its order and its place.
  claim if result is some(route) {
    route.start == corridor.old_route.start
      and route.end() == corridor.old_route.end()
      and pauses_in(route.legs) == pauses_in(corridor.old_route.legs)
  }

  Route { start, legs } = corridor.old_route
  var route = Route { start, legs: [] }, position = start
  var stretch = Stretch { triangles: corridor.stretches[0] }, pause_count = 0
  for i, leg in legs {
    invariant position == if i == 0 { start } else { legs[i - 1].to }
    invariant pauses_in(route.legs) == pauses_in(legs[..i])

    if leg.move != :walk {
      is_door = leg.move is :door(_)
      stretch.ends_at_door = is_door
      walk_on(edit route, try bends(level, style, route.end(), stretch, position), position)
      route.legs.push(leg)
      pause_count += 1
      stretch = Stretch { triangles: corridor.stretches[pause_count], starts_at_door: is_door }
    }

    position = leg.to
  }

  walk_on(edit route, try bends(level, style, route.end(), stretch, position), position)
  route
}

fn walk_on(edit route: Route, by_way_of: [Point], to: Point) {
  claim route.start == old route.start and route.end() == to
  claim pauses_in(route.legs) == pauses_in(old route.legs)

  for point in by_way_of { route.legs.push(Leg { to: point, move: :walk }) }
  if route.end() != to { route.legs.push(Leg { to, move: :walk }) }
}

// The old path from the start or a pause to the next pause or the end.
data Stretch { triangles: [Size], starts_at_door: Bool = false, ends_at_door: Bool = false }

// Where a climb was left out, a corridor can go straight back, and the funnel can't follow that.
fn without_dead_ends(triangles: [Size]) -> List<Size> {
  var kept = List<Size>()
  for triangle in triangles {
    if kept.get(kept.size - 2) == triangle { kept.pop() } else { kept.push(triangle) }
  }

  kept
}

// Returns the waypoints of a taut path along the stretch, without its two ends.
fn bends(level: Level, style: Style, from: Point, stretch: Stretch, to: Point) -> List<Point>? {
  triangles = without_dead_ends(stretch.triangles)
  match style {
    :in_corridor => {
      portals = try portals_along(level, triangles)
      slopes.drape(pull_taut(from, portals, to), portals, slopes.creases_along(level, triangles))
    }
    :direct => {
      // At a door, a character is on the old path's side. Elsewhere it's on whichever suits it.
      start = if stretch.starts_at_door {
        Spot { point: from, triangles: triangles.first_items(1) }
      } else {
        spot(level, from)
      }

      goal = if stretch.ends_at_door {
        Spot { point: to, triangles: triangles.last_items(1) }
      } else {
        spot(level, to)
      }

      direct.bends(level, start, triangles, goal)
    }
  }
}
