import random
import ./floor_check
import ./samples { gallery, nudged, stroll }

fn with_moved(route: Route, leg: Size, to: Point) -> Route {
  var moved = route
  moved.legs[leg].to = to
  moved
}

test "a new draft allows just the moves that the floor check does" (seed: u32) {
  var rng = random.new(seed)
  level = gallery(edit rng)
  route = stroll(level, edit rng)
  for leg in 0..route.legs.size - 1 {
    var draft = Draft(level, route)
    to = nudged(route.legs[leg].to, edit rng)
    moved = with_moved(route, leg, to)
    is_allowed = floor_check.passes(level, moved)
    expect draft.try_move(level, leg, leg + 2, to) == is_allowed
    expect draft.route == if is_allowed { moved } else { route }
  }
}

test "a draft stays walkable, whatever moves are tried in whatever order" (seed: u32) {
  var rng = random.new(seed)
  level = gallery(edit rng)
  var draft = Draft(level, stroll(level, edit rng))
  for _ in 0..100 {
    leg = rng.below(draft.route.legs.size - 1)
    if draft.try_move(level, leg, leg + 2, nudged(draft.point(leg + 1), edit rng)) {
      expect floor_check.passes(level, draft.route)
    }
  }
}
