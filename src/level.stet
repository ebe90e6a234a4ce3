// A level that has been checked and is ready to search: its floor triangles, doors and ladders.
import ./geometry { Point, Triangle }
import ./level/blueprint { Blueprint }
import ./level/copies { check_copies, has_no_copies_before, is_true_of_copies }
import ./level/exits {
  Exit, are_exits_of, counterclockwise, lies_between_its_triangles, find_exits,
}
import ./level/ladder_ends {
  check_ladders, has_clear_ends, has_good_ladders_before, is_true_of_ladders,
}
import ./triangle_index { TriangleIndex, holders }

pub type Level {
  pub readonly blueprint: Blueprint,
  pub readonly triangles: List<Triangle>,
  pub readonly exits: List<List<Exit>>,  // These are each triangle's exits.
  index: TriangleIndex,
}
  // The floor is the designer's triangles, each under its own number, and nothing else.
  claim @triangles.size == @blueprint.triangles.size
  claim every number, triangle in @triangles { @blueprint.draws(number, triangle) }

  // Rule 8. No triangle is drawn twice.
  claim has_no_copies_before(@blueprint, @triangles.size)

  // The exits are exactly the ways that the designer drew, each with its own door.
  claim @exits.size == @triangles.size
  claim are_exits_of(@blueprint, @exits)

  // An exit's two triangles lie on either side of its edge, so they only meet there.
  claim every first, own in @exits {
    every exit in own {
      lies_between_its_triangles(@blueprint, @triangles, first, exit)
    }
  }

  claim @index.covers(@triangles)

  // A ladder's end is on one floor, and on one side of each wall and door.
  claim every ladder in @blueprint.ladders { has_clear_ends(@blueprint, ladder) }

// Each of these is the number of a triangle.
pub spec fn Level.has_all(self, triangles: [Size]) -> Bool {
  every number in triangles { number < @triangles.size }
}

pub fn Level.build(take blueprint: Blueprint) -> Level {
  claim if succeeds { result.blueprint == old blueprint }

  // It's refused for its ladders exactly when one has an end that's off the floor or isn't clear.
  claim if succeeds {
    has_good_ladders_before(result.blueprint, result.blueprint.ladders.size)
  }

  claim if fails flaw { is_true_of_ladders(flaw, old blueprint) }
  claim if fails flaw { is_true_of_copies(flaw, old blueprint) }

  corners = List.filled_by(blueprint.triangles.size, number => counterclockwise(blueprint, number))
  vertices = blueprint.vertices[..]
  triangles = corners.map(three => Triangle {
    a: vertices[three[0]],
    b: vertices[three[1]],
    c: vertices[three[2]],
  })

  exits = find_exits(blueprint, corners)
  check_copies(blueprint, triangles)
  index = TriangleIndex.new(triangles)
  check_ladders(blueprint, triangles, exits, index)
  Level { blueprint, triangles, exits, index }
}

// Returns the triangles that a character at this point is standing on.
pub fn Level.triangles_under(self, point: Point) -> List<Size> {
  claim every number in result { number < @triangles.size and @triangles[number].holds(point) }
  claim every number, triangle in @triangles {
    if triangle.holds(point) { result.has(number) }
  }

  holders(@triangles, @index, point)
}

// Returns the exit from each of the triangles to the next, or none if two in a row share no edge.
pub fn Level.exits_along(self, triangles: [Size]) -> List<Exit>? {
  var exits = List<Exit>()
  for i in 1..triangles.size {
    own = try @exits.get(triangles[i - 1])
    exits.push(try own.first_where(exit => exit.to == triangles[i]))
  }

  exits
}
