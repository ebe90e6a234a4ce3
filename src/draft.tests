import random
import ./floor_check
import ./samples { gallery, nudged, stroll }

fn with_moved(route: Route, waypoint: Size, to: Point) -> Route {
  var moved = route
  moved.leg_to(waypoint).to = to
  moved
}

test "a new draft allows just the moves that the floor check does" (seed: u32) {
  var rng = random.new(seed)
  level = gallery(edit rng)
  route = stroll(level, edit rng)
  for waypoint in 1..route.last_waypoint() {
    var draft = Draft(level, route)
    to = nudged(route.point(waypoint), edit rng)
    moved = with_moved(route, waypoint, to)
    is_allowed = floor_check.passes(level, moved)
    expect draft.try_move(level, waypoint, waypoint, to) == is_allowed
    expect draft.route == if is_allowed { moved } else { route }
  }
}

test "a draft stays walkable, whatever moves are tried in whatever order" (seed: u32) {
  var rng = random.new(seed)
  level = gallery(edit rng)
  var draft = Draft(level, stroll(level, edit rng))
  for _ in 0..100 {
    waypoint = 1 + rng.below(draft.route.last_waypoint() - 1)
    if draft.try_move(level, waypoint, waypoint, nudged(draft.route.point(waypoint), edit rng)) {
      expect floor_check.passes(level, draft.route)
    }
  }
}
