// A slow model of a string that's pulled tight with only walls, holes and doors to catch it. It
// tries every other way around every vertex of the corridor, for as long as one is shorter. It
// measures a corridor with the funnel, which src/straighten.tests compares with a model of its own.
import ./floor_model
import ./funnel { Corner, Portal, pull_taut }
import ./geometry { Point }
import ./level { Level }
import ./samples { exits_along }

pub type StringModel { level: read Level, open_neighbors: List<List<Size>> }

pub fn StringModel.new(level: Level) -> StringModel {
  open_neighbors = List.filled_by(level.triangles.size, triangle => {
    all = floor_model.neighbors(level.blueprint, triangle)
    all.filter_map(((next, door)) => if door is none { next } else { none })
  })

  StringModel { level, open_neighbors }
}

// Returns the string's two ends and its bends.
pub fn StringModel.pull(self, from: Point, corridor: [Size], to: Point) -> List<Point> {
  var best = copy corridor
  loop {
    points = taut_in(@level, from, best, to)
    best = @rivals(best).first_where(rival => is_shorter(taut_in(@level, from, rival, to), points))
      else return points
  }
}

pub fn taut_in(level: Level, from: Point, corridor: [Size], to: Point) -> List<Point> {
  portals = exits_along(level, corridor).map(exit => Portal.at(level, exit))
  var points = List<Point>()
  for Corner { point, .. } in pull_taut(from, portals, to) {
    // The funnel has a corner wherever the string winds around a vertex, even if it goes straight
    // on.
    if points.last_items(2) is [before, last] and goes_straight(before, last, point) {
      points.pop()
    }

    points.push(point)
  }

  points
}

fn goes_straight(from: Point, middle: Point, to: Point) -> Bool {
  (x1, y1, x2, y2) = (middle.x - from.x, middle.y - from.y, to.x - middle.x, to.y - middle.y)
  x1 * y2 == y1 * x2 and x1 * x2 + y1 * y2 > 0
}

pub fn length_from_above(points: [Point]) -> F64 {
  var length = 0.0
  for i in 1..points.size {
    length += F64(points[i].x - points[i - 1].x).hypot(F64(points[i].y - points[i - 1].y))
  }

  length
}

fn is_shorter(points: [Point], other: [Point]) -> Bool {
  length_from_above(points) < length_from_above(other) * (1 - 1e-14)
}

// The corridors that get from one of its triangles to a later one by another way around a vertex.
fn StringModel.rivals(self, corridor: [Size]) -> List<List<Size>> {
  corners = @level.blueprint.triangles[..]
  var rivals = List<List<Size>>()
  for first, triangle in corridor {
    for vertex in corners[triangle] {
      if first > 0 and corners[corridor[first - 1]].has(vertex) { continue }
      end = first
        + (corridor[first..].find_where(later => not corners[later].has(vertex))
          else (corridor.size - first))
      for way in @ways_around(vertex, triangle, corridor[end - 1]) {
        rivals.push(without_dead_ends([corridor[..first], way[..], corridor[end..]]))
      }
    }
  }

  rivals
}

fn StringModel.ways_around(self, vertex: Size, first: Size, last: Size) -> List<List<Size>> {
  var ways = List<List<Size>>(), pending: List<List<Size>> = [[first]]
  while pending.pop() is some(way) {
    if way.last() == last { ways.push(way) }
    for next in @open_neighbors[way[way.size - 1]] {
      if @level.blueprint.triangles[next].has(vertex) and not way.has(next) {
        pending.push(way + [next])
      }
    }
  }

  ways
}

fn without_dead_ends(parts: [[Size]]) -> List<Size> {
  var corridor = List<Size>()
  for part in parts {
    for triangle in part {
      if corridor.get(corridor.size - 2) == triangle {
        corridor.pop()
      } else {
        corridor.push(triangle)
      }
    }
  }

  corridor
}
