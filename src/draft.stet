// A walkable route whose waypoints can be moved, without a check of the whole route each time.
import ./floor_check { follow_legs }
import ./geometry { Point }
import ./level { Level }
import ./route { Leg, Route }

// It isn't enough to get to a waypoint, since a move can lead to the wrong side of a wall, or to
// the wrong floor. So each has two lists of triangles. They're complete at first, but a move can
// open ways that they don't show.
pub type Draft {
  pub readonly route: Route,
  from_start: List<List<Size>>,  // A character can get to these from the route's start.
  to_end: List<List<Size>>,      // From these, it can get to the route's end.
}
  claim @from_start.size == @route.last_waypoint() + 1
    and @to_end.size == @route.last_waypoint() + 1

// Its lists only name this level's triangles.
pub spec fn Draft.is_for(self, level: Level) -> Bool {
  (every list in @from_start { level.has_all(list) })
    and every list in @to_end { level.has_all(list) }
}

pub fn Draft.new(level: Level, route: Route) -> Draft {
  claim result.route == route and result.is_for(level)

  last = route.last_waypoint()
  unknown = List.filled(last + 1, List<Size>())
  var draft = Draft { route, from_start: unknown, to_end: unknown }
  draft.from_start[0] = level.triangles_under(route.start)
  draft.to_end[last] = level.triangles_under(route.end())
  draft.look_again(level, 0, last)
  draft
}

// Moves the waypoints from `first` to `last` to one point, and returns true, if the route is then
// known to be walkable. They can't include either of its ends.
pub fn Draft.try_move(edit self, level: Level, first: Size, last: Size, to: Point) -> Bool {
  proved require @is_for(level) and 0 < first <= last < @route.last_waypoint()
  claim @is_for(level) and @route.last_waypoint() == old @route.last_waypoint()

  (before, after) = (first - 1, last + 1)
  var legs = List<Leg>()
  for waypoint in first..=last { legs.push(Leg { ..@route.leg_to(waypoint), to }) }
  legs.push(@route.leg_to(after))
  landed = follow_legs(level, @from_start[before], @route.point(before), legs)
  if not Set.of(landed).has_any(Set.of(@to_end[after])) { return false }

  for waypoint in first..=last { @route.leg_to(waypoint).to = to }
  @look_again(level, before, after)
  true
}

// Follows the legs between two waypoints in each direction, and goes on for as long as a list loses
// a triangle. One that only gains isn't passed on, or moves that opened and closed another floor by
// turns would each go along the whole route.
fn Draft.look_again(edit self, level: Level, before: Size, after: Size) {
  proved require @is_for(level) and after <= @route.last_waypoint()
  claim @is_for(level) and @route == old @route

  for at in before + 1..@from_start.size {
    found = follow_legs(level, @from_start[at - 1], @route.point(at - 1), [@route.leg_to(at)])
    has_lost = replace_list(edit @from_start[at], found)
    if at >= after and not has_lost { break }
  }

  for at in reverse 0..after {
    back = Leg { ..@route.leg_to(at + 1), to: @route.point(at) }
    found = follow_legs(level, @to_end[at + 1], @route.point(at + 1), [back])
    has_lost = replace_list(edit @to_end[at], found)
    if at <= before and not has_lost { break }
  }
}

// Returns whether a triangle was lost.
fn replace_list(edit triangles: List<Size>, take found: List<Size>) -> Bool {
  is_plainly_kept = triangles.is_empty() or found == triangles  // This saves making the sets.
  has_lost = not is_plainly_kept and not Set.of(found).has_all(Set.of(triangles))
  triangles = found
  has_lost
}
