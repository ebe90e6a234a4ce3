// Finds the triangles that a point stands on, without trying them all.
import ./geometry { Point, Triangle, height_tolerance, leftness, mean_is_between }

part proofs/triangle_index

data Bounds { low: [Int; 3], high: [Int; 3] }

fn Bounds.around(triangle: Triangle) -> Bounds {
  Triangle { a, b, c } = triangle
  Bounds {
    low: [
      min(a.x, min(b.x, c.x)),
      min(a.y, min(b.y, c.y)),
      min(a.z, min(b.z, c.z)) - height_tolerance,
    ],
    high: [
      max(a.x, max(b.x, c.x)),
      max(a.y, max(b.y, c.y)),
      max(a.z, max(b.z, c.z)) + height_tolerance,
    ],
  }
}

fn Bounds.include(edit self, other: Bounds) {
  claim @encloses(old self) and @encloses(other)

  for axis in 0..3 {
    @low[axis] = min(@low[axis], other.low[axis])
    @high[axis] = max(@high[axis], other.high[axis])
  }
}

fn Bounds.has(self, point: Point) -> Bool {
  @low[0] <= point.x <= @high[0]
    and @low[1] <= point.y <= @high[1]
    and @low[2] <= point.z <= @high[2]
}

// A node of a binary tree. Its descendants follow it in the list, up to the position `end`. Only a
// leaf has a triangle.
data Node { bounds: Bounds, end: Size, triangle: Size? }

pub type TriangleIndex { nodes: List<Node> }

// A search for this point comes upon the triangle with this number.
pub spec fn TriangleIndex.finds(self, number: Int, point: Point) -> Bool {
  opaque
  any leaf in 0..@nodes.size { is_way_to(@nodes, 0, leaf, number, point) }
}

pub spec fn TriangleIndex.lists(self, number: Size) -> Bool {
  any node in @nodes { node.triangle == number }
}

// It finds each of these triangles, and lists no other.
pub spec fn TriangleIndex.covers(self, triangles: [Triangle]) -> Bool {
  (every number: Size { number < triangles.size or not @lists(number) })
    and every number, triangle in triangles {
      every point: Point {
        if triangle.holds(point) { @finds(number, point) }
      }
    }
}

pub fn TriangleIndex.new(triangles: [Triangle]) -> TriangleIndex {
  claim result.covers(triangles)

  var leaves = List.filled_by(triangles.size, number => (number, Bounds.around(triangles[number])))
  var index = TriangleIndex { nodes: [] }
  spec all = leaves
  if not leaves.is_empty() { index.add_tree(edit leaves) }
  prove every number, triangle in triangles {
    every point: Point {
      if triangle.holds(point) { index.finds(number, point) }
    }
  } by {
    bounds_have_held_points(triangle, point)
    prove has_leaf(index.nodes, 0, all[number].0, all[number].1)
  }

  index
}

fn TriangleIndex.add_tree(edit self, edit leaves: [(Int, Bounds)]) {
  require not leaves.is_empty()
  claim @nodes.size == old @nodes.size + 2 * leaves.size - 1
  claim every i, node in old @nodes { @nodes[i] == node }
  claim every i in old @nodes.size..@nodes.size { @nodes[i].end <= @nodes.size }
  claim every (number, leaf) in old leaves { has_leaf(@nodes, old @nodes.size, number, leaf) }
  claim every i in old @nodes.size..@nodes.size {
    if @nodes[i].triangle is some(own) {
      any (number, _) in old leaves { number == own }
    }
  }

  var bounds = leaves[0].1
  for (_, leaf) in leaves { bounds.include(leaf) }

  end = @nodes.size + 2 * leaves.size - 1
  @nodes.push(Node { bounds, end, triangle: if leaves.size == 1 { leaves[0].0 } else { none } })
  if leaves.size == 1 { return }

  var longest = 0
  for axis in 1..3 {
    if bounds.high[axis] - bounds.low[axis] > bounds.high[longest] - bounds.low[longest] {
      longest = axis
    }
  }

  leaves.sort_by_int(((_, leaf)) => leaf.low[longest] + leaf.high[longest])
  half = leaves.size / 2
  spec sorted = leaves
  spec root = @nodes.size - 1
  @add_tree(edit leaves[..half])
  @add_tree(edit leaves[half..])
  prove every i, (number, leaf) in sorted { has_leaf(@nodes, root, number, leaf) } by {
    if i < half { leaf_is_under(@nodes, root, root + 1, number, leaf) }
  }
}

// Returns the numbers of all the triangles that hold the point, and perhaps of a few others.
pub fn TriangleIndex.near(self, point: Point) -> List<Size> {
  claim every number: Size {
    if @finds(number, point) { result.has(number) }
  }

  claim every number in result { @lists(number) }

  var found = List<Size>(), at = 0
  while @nodes.get(at) is some(node) {
    // No leaf that the point leads to has been skipped.
    invariant every leaf in 0..min(at, @nodes.size) {
      if @nodes[leaf].triangle is some(number) and is_way_to(@nodes, 0, leaf, number, point) {
        found.has(number)
      }
    }

    if not node.bounds.has(point) {
      at = node.end
      continue
    }

    if node.triangle is some(triangle) { found.push(triangle) }
    at += 1
  }

  found
}

pub spec fn are_holders(triangles: [Triangle], point: Point, numbers: [Size]) -> Bool {
  (every number in numbers { number < triangles.size and triangles[number].holds(point) })
    and every number, triangle in triangles {
      if triangle.holds(point) { numbers.has(number) }
    }
}

// Returns the numbers of just the triangles that hold the point.
pub fn holders(triangles: [Triangle], index: TriangleIndex, point: Point) -> List<Size> {
  proved require index.covers(triangles)
  claim are_holders(triangles, point, result)

  index.near(point).filter(number => triangles[number].holds(point))
}
