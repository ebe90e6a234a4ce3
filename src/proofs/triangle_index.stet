part of triangle_index

spec fn Bounds.encloses(self, other: Bounds) -> Bool {
  @low[0] <= other.low[0]
    and @low[1] <= other.low[1]
    and @low[2] <= other.low[2]
    and @high[0] >= other.high[0]
    and @high[1] >= other.high[1]
    and @high[2] >= other.high[2]
}

// The leaf has this triangle, and no node from `root` on would make a search skip it.
spec fn is_way_to(nodes: [Node], root: Int, leaf: Int, number: Int, point: Point) -> Bool {
  0 <= root <= leaf < nodes.size
    and nodes[leaf].triangle is some(own)
    and own == number
    and every i in root..=leaf {
      nodes[i].bounds.has(point) or (i < leaf and nodes[i].end <= leaf)
    }
}

// The same, for every point in these bounds.
spec fn is_leaf(nodes: [Node], root: Int, leaf: Int, number: Int, bounds: Bounds) -> Bool {
  0 <= root <= leaf < nodes.size
    and nodes[leaf].triangle is some(own)
    and own == number
    and every i in root..=leaf {
      nodes[i].bounds.encloses(bounds) or (i < leaf and nodes[i].end <= leaf)
    }
}

spec fn has_leaf(nodes: [Node], root: Int, number: Int, bounds: Bounds) -> Bool {
  opaque
  any leaf in 0..nodes.size { is_leaf(nodes, root, leaf, number, bounds) }
}

proof fn leaf_is_under(nodes: [Node], root: Int, child: Int, number: Int, bounds: Bounds) {
  require 0 <= root < child <= nodes.size and nodes[root].bounds.encloses(bounds)
  require every i in root + 1..child { nodes[i].end <= child }
  require has_leaf(nodes, child, number, bounds)
  claim has_leaf(nodes, root, number, bounds)
}

// A point that's held is a weighted mean of the corners, give or take the height's tolerance.
proof fn bounds_have_held_points(triangle: Triangle, point: Point) {
  claim if triangle.holds(point) { Bounds.around(triangle).has(point) }

  if triangle.holds(point) {
    Triangle { a, b, c } = triangle
    weights = (leftness(b, c, point), leftness(c, a, point), leftness(a, b, point))
    mean_is_between(weights.0, weights.1, weights.2, a.x, b.x, c.x, point.x, 0)
    mean_is_between(weights.0, weights.1, weights.2, a.y, b.y, c.y, point.y, 0)
    mean_is_between(weights.0, weights.1, weights.2, a.z, b.z, c.z, point.z, height_tolerance)
  }
}
