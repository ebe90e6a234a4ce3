// A level as its designer draws it, and the words that claims use to say what's been drawn.
import ../geometry { Point, Triangle }
import ../span { is_point_on }

// A door stands on the edge between two vertices.
pub data Door { name: Text, posts: [Size; 2] }

pub data Ladder { name: Text, bottom: Point, top: Point }

// A triangle is three vertex numbers, in either direction.
pub data Blueprint {
  vertices: List<Point>,
  triangles: List<[Size; 3]>,
  doors: List<Door> = [],
  ladders: List<Ladder> = [],
}

// The triangle with this number has just these corners, in one direction or the other.
pub spec fn Blueprint.draws(self, number: Int, triangle: Triangle) -> Bool {
  @triangles.get(number) is some([a, b, c])
    and @vertices.get(a) == triangle.a
    and ((@vertices.get(b) == triangle.b and @vertices.get(c) == triangle.c)
      or (@vertices.get(b) == triangle.c and @vertices.get(c) == triangle.b))
}

pub spec fn are_drawn(blueprint: Blueprint, triangles: [Triangle]) -> Bool {
  triangles.size == blueprint.triangles.size
    and every number, triangle in triangles { blueprint.draws(number, triangle) }
}

spec fn has_edge(corners: [Size; 3], a: Size, b: Size) -> Bool {
  [first, second, third] = corners
  a != b and (a == first or a == second or a == third) and (b == first or b == second or b == third)
}

pub spec fn Door.stands_on(self, a: Size, b: Size) -> Bool {
  (@posts[0] == a and @posts[1] == b) or (@posts[0] == b and @posts[1] == a)
}

// The edge has the door with this number, or if that's none, no door at all.
pub spec fn has_door(doors: [Door], a: Size, b: Size, door: Size?) -> Bool {
  match door {
    some(number) => number < doors.size and doors[number].stands_on(a, b)
    none => every other in doors { not other.stands_on(a, b) }
  }
}

// The designer drew a way between these triangles: they share two vertex numbers, and that edge has
// this door, or none. Every other edge is a wall.
pub spec fn Blueprint.joins(self, first: Int, second: Int, door: Size?) -> Bool {
  opaque
  first != second
    and @triangles.get(first) is some([a, b, c])
    and @triangles.get(second) is some(other)
    and ((has_edge(other, a, b) and has_door(@doors, a, b, door))
      or (has_edge(other, b, c) and has_door(@doors, b, c, door))
      or (has_edge(other, c, a) and has_door(@doors, c, a, door)))
}

// The point is on the triangle with this number.
pub spec fn Blueprint.is_under(self, number: Int, point: Point) -> Bool {
  opaque
  any triangle: Triangle { @draws(number, triangle) and is_point_on(triangle, point) }
}

// The blueprint draws just one triangle under each number, as only one of its two directions is
// counterclockwise.
pub proof fn under_is_held(blueprint: Blueprint, triangles: [Triangle], number: Int, point: Point) {
  require are_drawn(blueprint, triangles)
  claim blueprint.is_under(number, point)
    == (0 <= number < triangles.size and is_point_on(triangles[number], point))
}
