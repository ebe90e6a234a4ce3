// A level that has been checked and linked up: its floor triangles, doors and ladders.
import ./geometry { Point, Triangle, leftness }
import ./triangle_index { TriangleIndex }

// A door stands on the edge between two vertices.
pub data Door { name: Text, posts: [Size; 2] }

pub data Ladder { name: Text, bottom: Point, top: Point }

// A level as its designer gives it. A triangle is three vertex numbers, in either direction.
pub data Blueprint {
  vertices: List<Point>,
  triangles: List<[Size; 3]>,
  doors: List<Door> = [],
  ladders: List<Ladder> = [],
}

// Why a blueprint can't be used. Each number is a position in one of its lists.
pub type Flaw =
  | unknown_vertex(triangle: Size, vertex: Size)
  | no_area(triangle: Size)
  | overlap(first: Size, second: Size)
  | misplaced_door(door: Size)
  | shared_doorway(first: Size, second: Size)
  | ladder_off_floor(ladder: Size)

Flaw is Shown {
  fn text(self) -> LogLine {
    match self {
      :unknown_vertex(triangle, vertex) => "triangles[{triangle}]: there's no vertex {vertex}"
      :no_area(triangle) => "triangles[{triangle}]: it has no area when seen from above"
      :overlap(first, second) =>
        "triangles[{second}]: it's on the same side of an edge as triangles[{first}]"
      :misplaced_door(door) => "doors[{door}]: it isn't on an edge that two triangles share"
      :shared_doorway(first, second) => "doors[{second}]: it's on the same edge as doors[{first}]"
      :ladder_off_floor(ladder) => "ladders[{ladder}]: one of its ends isn't on the floor"
    }
  }
}

// A way out of a triangle, over an edge whose ends are on the left and the right as one leaves.
pub data Exit { to: Size, left: Size, right: Size, door: Size? }

pub type Level {
  pub readonly blueprint: Blueprint,
  pub readonly triangles: List<Triangle>,
  pub readonly exits: List<List<Exit>>,  // These are each triangle's exits.
  index: TriangleIndex,
}

pub fn Level.build(take blueprint: Blueprint) -> Level {
  corners = List.filled_by(blueprint.triangles.size, number => counterclockwise(blueprint, number))
  vertices = blueprint.vertices[..]
  triangles = corners.map(three => Triangle {
    a: vertices[three[0]],
    b: vertices[three[1]],
    c: vertices[three[2]],
  })

  exits = link(corners, blueprint.doors)
  index = TriangleIndex.new(triangles)
  level = Level { blueprint, triangles, exits, index }

  for number, ladder in level.blueprint.ladders {
    if level.triangles_under(ladder.bottom).is_empty()
        or level.triangles_under(ladder.top).is_empty() {
      fail Flaw.ladder_off_floor(number)
    }
  }

  level
}

// Returns the triangles that a character at this point is standing on.
pub fn Level.triangles_under(self, point: Point) -> List<Size> {
  @index.near(point).filter(number => @triangles[number].holds(point))
}

fn counterclockwise(blueprint: Blueprint, triangle: Size) -> [Size; 3] {
  [a, b, c] = blueprint.triangles[triangle]
  for vertex in [a, b, c] {
    if vertex >= blueprint.vertices.size { fail Flaw.unknown_vertex(triangle, vertex) }
  }

  turn = leftness(blueprint.vertices[a], blueprint.vertices[b], blueprint.vertices[c])
  if turn == 0 { fail Flaw.no_area(triangle) }
  if turn > 0 { [a, b, c] } else { [a, c, b] }
}

fn sides(corners: [Size; 3]) -> [(Size, Size); 3] {
  [(corners[0], corners[1]), (corners[1], corners[2]), (corners[2], corners[0])]
}

// Since all corners go counterclockwise, two neighbors have their shared edge in opposite
// directions.
fn link(corners: [[Size; 3]], doors: [Door]) -> List<List<Exit>> {
  var owners = Map<(Size, Size), Size>()
  for triangle, three in corners {
    for side in sides(three) {
      if owners.get(side) is some(first) { fail Flaw.overlap(first, triangle) }
      owners[side] = triangle
    }
  }

  var doorways = Map<(Size, Size), Size>()
  for number, door in doors {
    for side in [(door.posts[0], door.posts[1]), (door.posts[1], door.posts[0])] {
      if not owners.has(side) { fail Flaw.misplaced_door(number) }
      if doorways.get(side) is some(first) { fail Flaw.shared_doorway(first, number) }
      doorways[side] = number
    }
  }

  corners.map(three => sides(three).filter_map(((right, left)) => {
    Exit { to: try owners.get((left, right)), left, right, door: doorways.get((right, left)) }
  }))
}
