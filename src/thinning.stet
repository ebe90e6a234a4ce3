// Leaves out each waypoint of a stretch that the floor check can do without.
import ./floor_check { follow_line }
import ./geometry { Point }
import ./level { Level }
import ./walkable { Line }

// Why a stretch has a waypoint.
pub type Role =
  | fixed    // It's an end or a bend, so it stays.
  | slope    // The slope changes there.
  | touched  // It's a vertex on the way, and only stops rounding from cutting a corner.

pub data Stop { point: Point, role: Role }

// A character starts at the first stop on one of `starts`, and has to end on one of `goals`.
data Itinerary { starts: [Size], stops: List<Stop>, goals: [Size] }

// The first and last stops have to be fixed. A stop only goes if the rest can then be walked.
pub fn thin(level: Level, starts: [Size], take stops: List<Stop>, goals: [Size]) -> List<Point> {
  var itinerary = Itinerary { starts, stops, goals }

  // Bumps can hold each other in place, and yet all go at once.
  _ = itinerary.leap(level, count_between_fixed)

  // Touched vertices go first, so that none is kept in place of a change of slope that's near it.
  while itinerary.leap(level, ahead => if ahead[1].role == :touched { 1 } else { 0 }) {}
  while itinerary.leap(level, ahead => if ahead[1].role != :fixed { 1 } else { 0 }) {}
  itinerary.stops.map(stop => stop.point)
}

fn count_between_fixed(ahead: [Stop]) -> Size {
  if ahead[0].role != :fixed { return 0 }
  ahead[1..].find_where(stop => stop.role == :fixed) else panic("the last stop is fixed")
}

// Goes along the stretch once. Given the stops from the current one on, `to_skip` says how many to
// try to leave out. Returns whether any were.
//
// A line that has just grown isn't tried again until the next pass, so a pass takes linear time.
fn Itinerary.leap(edit self, level: Level, to_skip: fn([Stop]) -> Size) -> Bool {
  last = @stops.size - 1
  skips = List.filled_by(last, at => to_skip(@stops[at..]))
  if skips.all(skip => skip == 0) { return false }

  onward = @footings_to_goal(level)
  var kept: List<Stop> = [@stops[0]], standing = copy @starts, at = 0
  while at < last {
    var next = at + 1 + skips[at]
    var landed = follow_line(level, standing, @line(at, next))
    if next > at + 1 and not Set.of(landed).has_any(Set.of(onward[next])) {
      next = at + 1
      landed = follow_line(level, standing, @line(at, next))
    }

    kept.push(@stops[next])
    standing = landed
    at = next
  }

  @stops = kept
  @stops.size <= last
}

fn Itinerary.line(self, from: Size, to: Size) -> Line {
  Line { from: @stops[from].point, to: @stops[to].point }
}

// Returns for each stop the triangles from which the rest can be walked. It isn't enough to get to
// a stop, since a shortcut can land on the wrong side of a wall, or on the wrong floor.
fn Itinerary.footings_to_goal(self, level: Level) -> List<List<Size>> {
  var footings: List<List<Size>> = [copy @goals]
  for at in reverse 1..@stops.size {
    footings.push(follow_line(level, footings[footings.size - 1], @line(at, at - 1)))
  }

  footings.reverse()
  footings
}
