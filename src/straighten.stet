// Makes the new path, or the direct one, from the old module's corridor. The string is pinned
// wherever the old path uses a door or a ladder, and each stretch between them is pulled taut by
// itself.
import ./direct
import ./funnel { portals_along, pull_taut }
import ./geometry { Point }
import ./level { Level }
import ./old_module { Corridor, Spot, spot }
import ./route { Leg, Route, pauses_in }
import ./slopes

// The new path stays in the old corridor, and the direct path may leave it.
pub type Style = in_corridor | direct

// Returns none if the corridor is broken, so that two triangles in a row don't share an edge.
pub fn straighten(level: Level, corridor: Corridor, style: Style = :in_corridor) -> Route? {
  // Straightening moves neither end, and keeps every door and ladder in its order and its place.
  claim if result is some(route) {
    route.start == corridor.start
      and route.end() == corridor.old_route().end()
      and pauses_in(route.legs) == pauses_in(corridor.old_route().legs)
  }

  var route = Route { start: corridor.start, legs: [] }, position = corridor.start

  // This has been walked since the last pin.
  var stretch = Stretch { triangles: [corridor.first_triangle] }
  for i, step in corridor.steps {
    invariant route.start == corridor.start
    invariant position == if i == 0 { corridor.start } else { corridor.steps[i - 1].leg.to }
    invariant pauses_in(route.legs) == pauses_in(corridor.steps[..i].map(done => done.leg))

    if step.leg.move != :walk {
      stretch.ends_at_door = step.leg.move is :door(_)
      walk_on(edit route, try bends(level, style, route.end(), stretch, position), position)
      route.legs.push(step.leg)
      stretch = Stretch { triangles: [], starts_at_door: stretch.ends_at_door }
    }

    stretch.enter(step.triangle)
    for triangle in step.onward { stretch.enter(triangle) }
    position = step.leg.to
  }

  walk_on(edit route, try bends(level, style, route.end(), stretch, position), position)
  route
}

fn walk_on(edit route: Route, by_way_of: [Point], to: Point) {
  claim route.start == old route.start and route.end() == to
  claim pauses_in(route.legs) == pauses_in(old route.legs)

  for point in by_way_of { route.legs.push(Leg { to: point, move: :walk }) }
  if route.end() != to { route.legs.push(Leg { to, move: :walk }) }
}

// The old path from the start or a pause to the next pause or the end.
data Stretch { triangles: List<Size>, starts_at_door: Bool = false, ends_at_door: Bool = false }

// Going straight back takes the last triangle out again, since the funnel can't follow a dead end.
fn Stretch.enter(edit self, triangle: Size) {
  if @triangles.get(@triangles.size - 2) == triangle {
    @triangles.pop()
  } else if @triangles.last() != triangle {
    @triangles.push(triangle)
  }
}

// Returns the waypoints of a taut path along the stretch, without its two ends.
fn bends(level: Level, style: Style, from: Point, stretch: Stretch, to: Point) -> List<Point>? {
  triangles = stretch.triangles[..]
  match style {
    :in_corridor => {
      portals = try portals_along(level, triangles)
      slopes.drape(pull_taut(from, portals, to), portals, slopes.creases_along(level, triangles))
    }
    :direct => {
      // At a door, a character is on the old path's side. Elsewhere it's on whichever suits it.
      start = if stretch.starts_at_door {
        Spot { point: from, triangles: triangles.first_items(1) }
      } else {
        spot(level, from)
      }

      goal = if stretch.ends_at_door {
        Spot { point: to, triangles: triangles.last_items(1) }
      } else {
        spot(level, to)
      }

      direct.bends(level, start, triangles, goal)
    }
  }
}
