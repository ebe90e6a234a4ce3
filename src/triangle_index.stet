// Finds the triangles that a point stands on, without trying them all.
import ./geometry { Point, Triangle, height_tolerance }

data Bounds { low: [Int; 3], high: [Int; 3] }

fn Bounds.around(triangle: Triangle) -> Bounds {
  Triangle { a, b, c } = triangle
  Bounds {
    low: [
      min(a.x, min(b.x, c.x)),
      min(a.y, min(b.y, c.y)),
      min(a.z, min(b.z, c.z)) - height_tolerance,
    ],
    high: [
      max(a.x, max(b.x, c.x)),
      max(a.y, max(b.y, c.y)),
      max(a.z, max(b.z, c.z)) + height_tolerance,
    ],
  }
}

fn Bounds.include(edit self, other: Bounds) {
  for axis in 0..3 {
    @low[axis] = min(@low[axis], other.low[axis])
    @high[axis] = max(@high[axis], other.high[axis])
  }
}

fn Bounds.has(self, point: Point) -> Bool {
  @low[0] <= point.x <= @high[0]
    and @low[1] <= point.y <= @high[1]
    and @low[2] <= point.z <= @high[2]
}

// A node of a binary tree. Its descendants follow it in the list, up to the position `end`. Only a
// leaf has a triangle.
data Node { bounds: Bounds, end: Size, triangle: Size? }

pub type TriangleIndex { nodes: List<Node> }

pub fn TriangleIndex.new(triangles: [Triangle]) -> TriangleIndex {
  var leaves = List.filled_by(triangles.size, number => (number, Bounds.around(triangles[number])))
  var index = TriangleIndex { nodes: [] }
  if not leaves.is_empty() { index.add_tree(edit leaves) }
  index
}

fn TriangleIndex.add_tree(edit self, edit leaves: [(Int, Bounds)]) {
  require not leaves.is_empty()

  var bounds = leaves[0].1
  for (_, leaf) in leaves { bounds.include(leaf) }

  end = @nodes.size + 2 * leaves.size - 1
  @nodes.push(Node { bounds, end, triangle: if leaves.size == 1 { leaves[0].0 } else { none } })
  if leaves.size == 1 { return }

  var longest = 0
  for axis in 1..3 {
    if bounds.high[axis] - bounds.low[axis] > bounds.high[longest] - bounds.low[longest] {
      longest = axis
    }
  }

  leaves.sort_by_int(((_, leaf)) => leaf.low[longest] + leaf.high[longest])
  half = leaves.size / 2
  @add_tree(edit leaves[..half])
  @add_tree(edit leaves[half..])
}

// Returns the numbers of all the triangles that hold the point, and perhaps of a few others.
pub fn TriangleIndex.near(self, point: Point) -> List<Size> {
  var found = List<Size>(), at = 0
  while @nodes.get(at) is some(node) {
    if not node.bounds.has(point) {
      at = node.end
      continue
    }

    if node.triangle is some(triangle) { found.push(triangle) }
    at += 1
  }

  found
}
