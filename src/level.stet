// A level that has been checked and linked up: its floor triangles, doors and ladders.
import ./geometry { Point, Triangle, leftness, same_corners_normalize_alike }
import ./span { is_point_on }
import ./triangle_index { TriangleIndex }

part proofs/level

// A door stands on the edge between two vertices.
pub data Door { name: Text, posts: [Size; 2] }

pub data Ladder { name: Text, bottom: Point, top: Point }

// A level as its designer gives it. A triangle is three vertex numbers, in either direction.
pub data Blueprint {
  vertices: List<Point>,
  triangles: List<[Size; 3]>,
  doors: List<Door> = [],
  ladders: List<Ladder> = [],
}

// The triangle with this number has just these corners, in one direction or the other.
spec fn Blueprint.draws(self, number: Int, triangle: Triangle) -> Bool {
  @triangles.get(number) is some([a, b, c])
    and @vertices.get(a) == triangle.a
    and ((@vertices.get(b) == triangle.b and @vertices.get(c) == triangle.c)
      or (@vertices.get(b) == triangle.c and @vertices.get(c) == triangle.b))
}

// The triangles with these numbers have the same three points, in any order.
spec fn Blueprint.are_copies(self, first: Int, second: Int) -> Bool {
  opaque
  @triangles.get(first) is some(one)
    and @triangles.get(second) is some(other)
    and @has_points_of(one, other)
    and @has_points_of(other, one)
}

spec fn Blueprint.has_points_of(self, corners: [Size; 3], others: [Size; 3]) -> Bool {
  every other in others {
    any corner in corners { @vertices.get(corner) == @vertices.get(other) }
  }
}

spec fn Blueprint.has_no_copies_before(self, end: Int) -> Bool {
  every second in 0..end {
    every first in 0..second { not @are_copies(first, second) }
  }
}

spec fn has_edge(corners: [Size; 3], a: Size, b: Size) -> Bool {
  [first, second, third] = corners
  a != b and (a == first or a == second or a == third) and (b == first or b == second or b == third)
}

spec fn Door.stands_on(self, a: Size, b: Size) -> Bool {
  (@posts[0] == a and @posts[1] == b) or (@posts[0] == b and @posts[1] == a)
}

// The edge has the door with this number, or if that's none, no door at all.
spec fn has_door(doors: [Door], a: Size, b: Size, door: Size?) -> Bool {
  match door {
    some(number) => number < doors.size and doors[number].stands_on(a, b)
    none => every other in doors { not other.stands_on(a, b) }
  }
}

// The designer drew a way between these triangles: they share two vertex numbers, and that edge has
// this door, or none. Every other edge is a wall.
pub spec fn Blueprint.joins(self, first: Int, second: Int, door: Size?) -> Bool {
  opaque
  first != second
    and @triangles.get(first) is some([a, b, c])
    and @triangles.get(second) is some(other)
    and ((has_edge(other, a, b) and has_door(@doors, a, b, door))
      or (has_edge(other, b, c) and has_door(@doors, b, c, door))
      or (has_edge(other, c, a) and has_door(@doors, c, a, door)))
}

// The point is on the triangle with this number.
pub spec fn Blueprint.is_under(self, number: Int, point: Point) -> Bool {
  opaque
  any triangle: Triangle { @draws(number, triangle) and is_point_on(triangle, point) }
}

pub spec data Chain { triangles: List<Int> }

// The point is on each of the chain's triangles, and each shares an edge with the next that has no
// door.
pub spec fn Chain.links(self, blueprint: Blueprint, point: Point, first: Int, last: Int) -> Bool {
  @triangles.size > 0
    and @triangles[0] == first
    and @triangles[@triangles.size - 1] == last
    and (every number in @triangles { blueprint.is_under(number, point) })
    and every i in 1..@triangles.size { blueprint.joins(@triangles[i - 1], @triangles[i], none) }
}

pub spec fn Blueprint.links_at(self, point: Point, first: Int, last: Int) -> Bool {
  opaque
  any chain: Chain { chain.links(self, point, first, last) }
}

// Each triangle that the point is on can be reached from each other one, by way of those alone.
pub spec fn Blueprint.is_clear(self, point: Point) -> Bool {
  opaque
  every first in 0..@triangles.size {
    every last in 0..@triangles.size {
      if @is_under(first, point) and @is_under(last, point) { @links_at(point, first, last) }
    }
  }
}

spec fn Blueprint.has_floor_at(self, point: Point) -> Bool {
  any number in 0..@triangles.size { @is_under(number, point) }
}

spec fn Ladder.is_on_floor(self, blueprint: Blueprint) -> Bool {
  blueprint.has_floor_at(@bottom) and blueprint.has_floor_at(@top)
}

pub spec fn Ladder.is_clear(self, blueprint: Blueprint) -> Bool {
  blueprint.is_clear(@bottom) and blueprint.is_clear(@top)
}

spec fn Blueprint.has_good_ladders_before(self, end: Int) -> Bool {
  every number, ladder in @ladders {
    if number < end { ladder.is_on_floor(self) and ladder.is_clear(self) }
  }
}

// If the flaw names a ladder, it's the first bad one, and has that fault.
spec fn Flaw.is_true_of_ladders(self, blueprint: Blueprint) -> Bool {
  match self {
    :ladder_off_floor(number) => blueprint.has_good_ladders_before(number)
      and blueprint.ladders.get(number) is some(ladder)
      and not ladder.is_on_floor(blueprint)
    :unclear_ladder(number) => blueprint.has_good_ladders_before(number)
      and blueprint.ladders.get(number) is some(ladder)
      and ladder.is_on_floor(blueprint)
      and not ladder.is_clear(blueprint)
    else => true
  }
}

// If the flaw names a copy, it's the first triangle that repeats an earlier one, and it names both.
spec fn Flaw.is_true_of_copies(self, blueprint: Blueprint) -> Bool {
  :drawn_twice(first, second) = self else return true
  first < second and blueprint.are_copies(first, second) and blueprint.has_no_copies_before(second)
}

// Why a blueprint can't be used. Each number is a position in one of its lists.
pub type Flaw =
  | unknown_vertex(triangle: Size, vertex: Size)
  | no_area(triangle: Size)
  | overlap(first: Size, second: Size)
  | misplaced_door(door: Size)
  | shared_doorway(first: Size, second: Size)
  | drawn_twice(first: Size, second: Size)
  | ladder_off_floor(ladder: Size)
  | unclear_ladder(ladder: Size)

Flaw is Shown {
  fn text(self) -> LogLine {
    match self {
      :unknown_vertex(triangle, vertex) => "triangles[{triangle}]: there's no vertex {vertex}"
      :no_area(triangle) => "triangles[{triangle}]: it has no area when seen from above"
      :overlap(first, second) =>
        "triangles[{second}]: it's on the same side of an edge as triangles[{first}]"
      :misplaced_door(door) => "doors[{door}]: it isn't on an edge that two triangles share"
      :shared_doorway(first, second) => "doors[{second}]: it's on the same edge as doors[{first}]"
      :drawn_twice(first, second) =>
        "triangles[{second}]: it has the same three points as triangles[{first}]"
      :ladder_off_floor(ladder) => "ladders[{ladder}]: one of its ends isn't on the floor"
      :unclear_ladder(ladder) =>
        "ladders[{ladder}]: one of its ends is on two floors, or on both sides of a wall or a door"
    }
  }
}

// A way out of a triangle, over an edge whose ends are on the left and the right as one leaves.
pub data Exit { to: Size, left: Size, right: Size, door: Size? }

pub type Level {
  pub readonly blueprint: Blueprint,
  pub readonly triangles: List<Triangle>,
  pub readonly exits: List<List<Exit>>,  // These are each triangle's exits.
  index: TriangleIndex,
}
  // The floor is the designer's triangles, each under its own number, and nothing else.
  claim @triangles.size == @blueprint.triangles.size
  claim every number, triangle in @triangles { @blueprint.draws(number, triangle) }

  // Rule 8. No triangle is drawn twice.
  claim @blueprint.has_no_copies_before(@triangles.size)

  // The exits are exactly the ways that the designer drew, each with its own door.
  claim @exits.size == @triangles.size
  claim are_exits_of(@blueprint, @exits)

  // An exit's two triangles lie on either side of its edge, so they only meet there.
  claim every first, own in @exits {
    every exit in own { is_between(@blueprint, @triangles, first, exit) }
  }

  claim @index.covers(@triangles)

  // A ladder's end is on one floor, and on one side of each wall and door.
  claim every ladder in @blueprint.ladders { ladder.is_clear(@blueprint) }

// Each of these is the number of a triangle.
pub spec fn Level.has_all(self, triangles: [Size]) -> Bool {
  every number in triangles { number < @triangles.size }
}

pub spec fn is_between(
  blueprint: Blueprint,
  triangles: [Triangle],
  first: Int,
  exit: Exit,
) -> Bool {
  blueprint.vertices.get(exit.left) is some(left)
    and blueprint.vertices.get(exit.right) is some(right)
    and triangles.get(first) is some(before)
    and before.has_side(right, left)
    and triangles.get(exit.to) is some(after)
    and after.has_side(left, right)
    and has_door(blueprint.doors, exit.left, exit.right, exit.door)
}

pub spec fn are_exits_of(blueprint: Blueprint, exits: [List<Exit>]) -> Bool {
  (every first, own in exits {
    every exit in own {
      exit.to < exits.size and blueprint.joins(first, exit.to, exit.door)
    }
  })
    and every first, own in exits {
      every second: Size {
        every door: Size? {
          if blueprint.joins(first, second, door) {
            any exit in own { exit.to == second and exit.door == door }
          }
        }
      }
    }
}

pub fn Level.build(take blueprint: Blueprint) -> Level {
  claim if succeeds { result.blueprint == old blueprint }

  // It's refused for its ladders exactly when one has an end that's off the floor or isn't clear.
  claim if succeeds {
    result.blueprint.has_good_ladders_before(result.blueprint.ladders.size)
  }

  claim if fails flaw { flaw.is_true_of_ladders(old blueprint) }
  claim if fails flaw { flaw.is_true_of_copies(old blueprint) }

  corners = List.filled_by(blueprint.triangles.size, number => counterclockwise(blueprint, number))
  vertices = blueprint.vertices[..]
  triangles = corners.map(three => Triangle {
    a: vertices[three[0]],
    b: vertices[three[1]],
    c: vertices[three[2]],
  })

  exits = link(blueprint, corners)
  check_copies(blueprint, triangles)
  index = TriangleIndex.new(triangles)
  check_ladders(blueprint, triangles, exits, index)
  Level { blueprint, triangles, exits, index }
}

// Returns the triangles that a character at this point is standing on.
pub fn Level.triangles_under(self, point: Point) -> List<Size> {
  claim every number in result { number < @triangles.size and @triangles[number].holds(point) }
  claim every number, triangle in @triangles {
    if triangle.holds(point) { result.has(number) }
  }

  holders(@triangles, @index, point)
}

// Returns the exit from each of the triangles to the next, or none if two in a row share no edge.
pub fn Level.exits_along(self, triangles: [Size]) -> List<Exit>? {
  var exits = List<Exit>()
  for i in 1..triangles.size {
    own = try @exits.get(triangles[i - 1])
    exits.push(try own.first_where(exit => exit.to == triangles[i]))
  }

  exits
}

fn holders(triangles: [Triangle], index: TriangleIndex, point: Point) -> List<Size> {
  proved require index.covers(triangles)
  claim are_holders(triangles, point, result)

  index.near(point).filter(number => triangles[number].holds(point))
}

// A character on a copy of a floor would pass the doors that only the other one has.
fn check_copies(blueprint: Blueprint, triangles: [Triangle]) {
  proved require are_drawn(blueprint, triangles)
  claim if succeeds { blueprint.has_no_copies_before(triangles.size) }
  claim if fails flaw {
    flaw is :drawn_twice(_, _) and flaw.is_true_of_copies(blueprint)
  }

  var numbers = Map<Triangle, Size>()
  numbers.reserve(triangles.size)
  for number, triangle in triangles {
    invariant blueprint.has_no_copies_before(number)
    invariant every key, earlier in numbers {
      earlier < number and triangles[earlier].normalized() == key
    }

    invariant every earlier in 0..number { numbers.has(triangles[earlier].normalized()) }

    prove every earlier in 0..number {
      blueprint.are_copies(earlier, number)
        == (triangles[earlier].normalized() == triangle.normalized())
    } by {
      copies_are_equal(blueprint, triangles, earlier, number)
    }

    first = numbers.get_or_insert(triangle.normalized(), number)
    if first != number { fail Flaw.drawn_twice(first, number) }
  }
}

// A character may step off a ladder onto any triangle at its end, since the file can't say which
// one is meant. So nothing may lie between them.
fn check_ladders(
  blueprint: Blueprint,
  triangles: [Triangle],
  exits: [List<Exit>],
  index: TriangleIndex,
) {
  proved require are_drawn(blueprint, triangles) and index.covers(triangles)
  proved require exits.size == triangles.size and are_exits_of(blueprint, exits)
  claim if succeeds { blueprint.has_good_ladders_before(blueprint.ladders.size) }
  claim if fails flaw { flaw.is_true_of_ladders(blueprint) }

  for number, ladder in blueprint.ladders {
    invariant blueprint.has_good_ladders_before(number)

    bottom = holders(triangles, index, ladder.bottom)
    top = holders(triangles, index, ladder.top)
    proof holders_are_under(blueprint, triangles, ladder.bottom, bottom)
    proof holders_are_under(blueprint, triangles, ladder.top, top)
    if bottom.is_empty() or top.is_empty() { fail Flaw.ladder_off_floor(number) }
    if not (is_clear(blueprint, exits, ladder.bottom, bottom)
        and is_clear(blueprint, exits, ladder.top, top)) {
      fail Flaw.unclear_ladder(number)
    }
  }
}

// Whether open edges lead from the first of the triangles that the point is on to all the rest, by
// way of no others.
fn is_clear(blueprint: Blueprint, exits: [List<Exit>], point: Point, triangles: [Size]) -> Bool {
  proved require exits.size == blueprint.triangles.size and are_exits_of(blueprint, exits)
  proved require not triangles.is_empty() and are_under(blueprint, point, triangles)
  claim result == blueprint.is_clear(point)

  first = triangles[0]
  var unreached = Set.of(triangles), pending: List<Size> = [first]
  unreached.swap_remove(first)
  proof links_itself(blueprint, point, first)
  while pending.pop() is some(triangle) {
    invariant is_search_from(blueprint, point, first, triangles, unreached, pending)

    // A triangle's neighbors have all been reached, unless it's waiting for that.
    invariant every number in triangles {
      unreached.has(number) or pending.has(number) or is_sealed_from(exits[number], unreached)
    }

    for i, exit in exits[triangle] {
      invariant is_search_from(blueprint, point, first, triangles, unreached, pending)
      invariant not unreached.has(triangle) and is_sealed_from(exits[triangle][..i], unreached)
      invariant every number in triangles {
        number == triangle
          or unreached.has(number)
          or pending.has(number)
          or is_sealed_from(exits[number], unreached)
      }

      if exit.door is none and unreached.swap_remove(exit.to) {
        proof link_goes_on(blueprint, point, first, triangle, exit.to)
        pending.push(exit.to)
      }
    }
  }

  proof search_decides(blueprint, point, exits, first, triangles, unreached)
  unreached.is_empty()
}

fn counterclockwise(blueprint: Blueprint, triangle: Size) -> [Size; 3] {
  claim if succeeds { is_turned(blueprint, triangle, result) }

  [a, b, c] = blueprint.triangles[triangle]
  for vertex in [a, b, c] {
    if vertex >= blueprint.vertices.size { fail Flaw.unknown_vertex(triangle, vertex) }
  }

  turn = leftness(blueprint.vertices[a], blueprint.vertices[b], blueprint.vertices[c])
  if turn == 0 { fail Flaw.no_area(triangle) }
  if turn > 0 { [a, b, c] } else { [a, c, b] }
}

fn sides(corners: [Size; 3]) -> [(Size, Size); 3] {
  [(corners[0], corners[1]), (corners[1], corners[2]), (corners[2], corners[0])]
}

// Since all corners go counterclockwise, two neighbors have their shared edge in opposite
// directions.
fn link(blueprint: Blueprint, corners: [[Size; 3]]) -> List<List<Exit>> {
  proved require corners.size == blueprint.triangles.size
  proved require every number, three in corners { is_turned(blueprint, number, three) }
  claim if fails flaw {
    flaw is :overlap(_, _) | :misplaced_door(_) | :shared_doorway(_, _)
  }

  claim if succeeds {
    result.size == corners.size and are_exits_of(blueprint, result)
  }

  claim if succeeds {
    every first, own in result {
      every exit in own {
        has_side(corners[first], (exit.right, exit.left))
          and has_side(corners[exit.to], (exit.left, exit.right))
          and has_door(blueprint.doors, exit.left, exit.right, exit.door)
      }
    }
  }

  owners = owners_of_sides(corners)
  doorways = doors_on_sides(blueprint.doors, owners)
  exits = corners.map(three => exits_from(three, owners, doorways))
  prove every first, own in exits {
    every second: Size {
      every door: Size? {
        if blueprint.joins(first, second, door) {
          any exit in own { exit.to == second and exit.door == door }
        }
      }
    }
  } by {
    joined_by_a_side(blueprint, corners, owners, doorways, first, second, door)
  }

  exits
}

fn owners_of_sides(corners: [[Size; 3]]) -> Map<(Size, Size), Size> {
  claim if succeeds { are_owners(corners, result) }
  claim if fails flaw { flaw is :overlap(_, _) }

  var owners = Map<(Size, Size), Size>()
  for triangle, three in corners {
    invariant are_owners(corners[..triangle], owners)

    spec before = owners
    for i, side in sides(three) {
      invariant every known, owner in before { owners.get(known) == owner }
      invariant every done in 0..i { owners.get(sides(three)[done]) == triangle }
      invariant every known, owner in owners {
        owner <= triangle and has_side(corners[owner], known)
      }

      if owners.get(side) is some(first) { fail Flaw.overlap(first, triangle) }
      owners[side] = triangle
    }
  }

  owners
}

fn doors_on_sides(doors: [Door], owners: Map<(Size, Size), Size>) -> Map<(Size, Size), Size> {
  claim if succeeds { are_doorways(doors, result) }
  claim if fails flaw { flaw is :misplaced_door(_) | :shared_doorway(_, _) }

  var doorways = Map<(Size, Size), Size>()
  for number, door in doors {
    // Each door so far is listed under both directions of its edge, and nothing else is.
    invariant are_doorways(doors[..number], doorways)

    both_ways = [(door.posts[0], door.posts[1]), (door.posts[1], door.posts[0])]
    spec before = doorways
    for i, side in both_ways {
      invariant every known, owner in before { doorways.get(known) == owner }
      invariant every done in 0..i { doorways.get(both_ways[done]) == number }
      invariant every known, owner in doorways {
        owner <= number and doors[owner].stands_on(known.0, known.1)
      }

      if not owners.has(side) { fail Flaw.misplaced_door(number) }
      if doorways.get(side) is some(first) { fail Flaw.shared_doorway(first, number) }
      doorways[side] = number
    }
  }

  doorways
}

fn exits_from(
  corners: [Size; 3],
  owners: Map<(Size, Size), Size>,
  doorways: Map<(Size, Size), Size>,
) -> List<Exit> {
  claim every exit in result {
    has_side(corners, (exit.right, exit.left))
      and owners.get((exit.left, exit.right)) == exit.to
      and exit.door == doorways.get((exit.right, exit.left))
  }

  claim every side: (Size, Size) {
    if has_side(corners, side) and owners.has((side.1, side.0)) {
      any exit in result { (exit.right, exit.left) == side }
    }
  }

  sides(corners).filter_map(((right, left)) => {
    Exit { to: try owners.get((left, right)), left, right, door: doorways.get((right, left)) }
  })
}
