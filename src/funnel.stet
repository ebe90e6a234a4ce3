// The funnel algorithm, in Lee and Preparata's form, which takes linear time. It finds the shortest
// way through a run of triangles, as seen from above.
import ./geometry { Point, leftness }
import ./level { Level }
import ./level/exits { Exit }

// An edge that the path has to cross, with its ends as the character sees them on the way through.
pub data Portal { left: Point, right: Point }

pub fn Portal.at(level: Level, exit: Exit) -> Portal {
  Portal { left: level.blueprint.vertices[exit.left], right: level.blueprint.vertices[exit.right] }
}

// Returns none if two triangles in a row don't share an edge.
pub fn portals_along(level: Level, triangles: [Size]) -> List<Portal>? {
  (try level.exits_along(triangles)).map(exit => Portal.at(level, exit))
}

// A point where the path bends, and how many portals lie behind it.
pub data Corner { point: Point, portals_passed: Size }

pub table Side | sign: Int {
  left         | 1
  right        | -1
}

pub fn Side.other(self) -> Side {
  if self == :left { :right } else { :left }
}

// The path is settled as far as the last corner of `taut`, which is the funnel's apex. `left` and
// `right` are the shortest ways from there to the two ends of the latest portal.
type Funnel { taut: List<Corner>, left: Deque<Corner> = Deque(), right: Deque<Corner> = Deque() }

// Returns the path's corners, from `from` to `to` and including both. Each portal has to share one
// end with the next, and the two points have to be in the triangles before and after the portals.
pub fn pull_taut(from: Point, portals: [Portal], to: Point) -> List<Corner> {
  // A portal that an endpoint is on doesn't constrain the path, and would open the funnel flat.
  first = portals.find_where(portal => not portal.is_in_line_with(from)) else portals.size
  end = if portals.find_last_where(portal => not portal.is_in_line_with(to)) is some(last) {
    max(last + 1, first)
  } else {
    first
  }

  var funnel = Funnel { taut: [Corner { point: from, portals_passed: first }] }
  for i in first..end {
    Portal { left, right } = portals[i]
    if i == first or left != portals[i - 1].left {
      funnel.add(:left, Corner { point: left, portals_passed: i })
    }

    if i == first or right != portals[i - 1].right {
      funnel.add(:right, Corner { point: right, portals_passed: i })
    }
  }

  funnel.add(:left, Corner { point: to, portals_passed: end })
  for corner in funnel.left { funnel.taut.push(corner) }
  funnel.taut
}

fn Portal.is_in_line_with(self, point: Point) -> Bool { leftness(@left, @right, point) == 0 }

fn Funnel.add(edit self, side: Side, corner: Corner) {
  match side {
    :left => extend(edit @taut, edit @left, edit @right, side, corner)
    :right => extend(edit @taut, edit @right, edit @left, side, corner)
  }
}

// Makes `near`, which is the funnel's wall on this side, the shortest way to a new corner.
fn extend(
  edit taut: List<Corner>,
  edit near: Deque<Corner>,
  edit far: Deque<Corner>,
  side: Side,
  corner: Corner,
) {
  // The string comes away from each corner that it no longer bends around.
  while near.last() is some(last) {
    before = near.get(near.size - 2) else taut[taut.size - 1]
    if side.sign * leftness(before.point, last.point, corner.point) > 0 { break }
    _ = near.pop_back()
  }

  // If it swings across to the other wall, the corners that it catches on are settled.
  while near.is_empty() and far.first() is some(next) {
    if side.sign * leftness(taut[taut.size - 1].point, next.point, corner.point) >= 0 { break }
    taut.push(next)
    _ = far.pop_front()
  }

  near.push_back(corner)
}
