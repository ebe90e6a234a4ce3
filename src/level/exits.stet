// Finds the edges that triangles share, and the door that stands on each.
import ../geometry { Triangle, leftness }
import ./blueprint { Blueprint, Door, has_door }
import ./flaw { Flaw }

part proofs/exits

// A way out of a triangle, over an edge whose ends are on the left and the right as one leaves.
pub data Exit { to: Size, left: Size, right: Size, door: Size? }

pub spec fn lies_between_its_triangles(
  blueprint: Blueprint,
  triangles: [Triangle],
  first: Int,
  exit: Exit,
) -> Bool {
  blueprint.vertices.get(exit.left) is some(left)
    and blueprint.vertices.get(exit.right) is some(right)
    and triangles.get(first) is some(before)
    and before.has_side(right, left)
    and triangles.get(exit.to) is some(after)
    and after.has_side(left, right)
    and has_door(blueprint.doors, exit.left, exit.right, exit.door)
}

pub spec fn are_exits_of(blueprint: Blueprint, exits: [List<Exit>]) -> Bool {
  (every first, own in exits {
    every exit in own {
      exit.to < exits.size and blueprint.joins(first, exit.to, exit.door)
    }
  })
    and every first, own in exits {
      every second: Size {
        every door: Size? {
          if blueprint.joins(first, second, door) {
            any exit in own { exit.to == second and exit.door == door }
          }
        }
      }
    }
}

pub fn counterclockwise(blueprint: Blueprint, triangle: Size) -> [Size; 3] {
  claim if succeeds { is_turned(blueprint, triangle, result) }

  [a, b, c] = blueprint.triangles[triangle]
  for vertex in [a, b, c] {
    if vertex >= blueprint.vertices.size { fail Flaw.unknown_vertex(triangle, vertex) }
  }

  turn = leftness(blueprint.vertices[a], blueprint.vertices[b], blueprint.vertices[c])
  if turn == 0 { fail Flaw.no_area(triangle) }
  if turn > 0 { [a, b, c] } else { [a, c, b] }
}

fn sides(corners: [Size; 3]) -> [(Size, Size); 3] {
  [(corners[0], corners[1]), (corners[1], corners[2]), (corners[2], corners[0])]
}

// Since all corners go counterclockwise, two neighbors have their shared edge in opposite
// directions.
pub fn find_exits(blueprint: Blueprint, corners: [[Size; 3]]) -> List<List<Exit>> {
  proved require corners.size == blueprint.triangles.size
  proved require every number, three in corners { is_turned(blueprint, number, three) }
  claim if fails flaw {
    flaw is :same_side_of_edge(_, _) | :misplaced_door(_) | :shared_doorway(_, _)
  }

  claim if succeeds {
    result.size == corners.size and are_exits_of(blueprint, result)
  }

  claim if succeeds {
    every first, own in result {
      every exit in own {
        has_side(corners[first], (exit.right, exit.left))
          and has_side(corners[exit.to], (exit.left, exit.right))
          and has_door(blueprint.doors, exit.left, exit.right, exit.door)
      }
    }
  }

  owners = owners_of_sides(corners)
  doorways = doors_on_sides(blueprint.doors, owners)
  exits = corners.map(three => exits_from(three, owners, doorways))
  prove every first, own in exits {
    every second: Size {
      every door: Size? {
        if blueprint.joins(first, second, door) {
          any exit in own { exit.to == second and exit.door == door }
        }
      }
    }
  } by {
    joined_by_a_side(blueprint, corners, owners, doorways, first, second, door)
  }

  exits
}

fn owners_of_sides(corners: [[Size; 3]]) -> Map<(Size, Size), Size> {
  claim if succeeds { are_owners(corners, result) }
  claim if fails flaw { flaw is :same_side_of_edge(_, _) }

  var owners = Map<(Size, Size), Size>()
  for triangle, three in corners {
    invariant are_owners(corners[..triangle], owners)

    spec before = owners
    for i, side in sides(three) {
      invariant every known, owner in before { owners.get(known) == owner }
      invariant every done in 0..i { owners.get(sides(three)[done]) == triangle }
      invariant every known, owner in owners {
        owner <= triangle and has_side(corners[owner], known)
      }

      if owners.get(side) is some(first) { fail Flaw.same_side_of_edge(first, triangle) }
      owners[side] = triangle
    }
  }

  owners
}

fn doors_on_sides(doors: [Door], owners: Map<(Size, Size), Size>) -> Map<(Size, Size), Size> {
  claim if succeeds { are_doorways(doors, result) }
  claim if fails flaw { flaw is :misplaced_door(_) | :shared_doorway(_, _) }

  var doorways = Map<(Size, Size), Size>()
  for number, door in doors {
    // Each door so far is listed under both directions of its edge, and nothing else is.
    invariant are_doorways(doors[..number], doorways)

    both_ways = [(door.posts[0], door.posts[1]), (door.posts[1], door.posts[0])]
    spec before = doorways
    for i, side in both_ways {
      invariant every known, owner in before { doorways.get(known) == owner }
      invariant every done in 0..i { doorways.get(both_ways[done]) == number }
      invariant every known, owner in doorways {
        owner <= number and doors[owner].stands_on(known.0, known.1)
      }

      if not owners.has(side) { fail Flaw.misplaced_door(number) }
      if doorways.get(side) is some(first) { fail Flaw.shared_doorway(first, number) }
      doorways[side] = number
    }
  }

  doorways
}

fn exits_from(
  corners: [Size; 3],
  owners: Map<(Size, Size), Size>,
  doorways: Map<(Size, Size), Size>,
) -> List<Exit> {
  claim every exit in result {
    has_side(corners, (exit.right, exit.left))
      and owners.get((exit.left, exit.right)) == exit.to
      and exit.door == doorways.get((exit.right, exit.left))
  }

  claim every side: (Size, Size) {
    if has_side(corners, side) and owners.has((side.1, side.0)) {
      any exit in result { (exit.right, exit.left) == side }
    }
  }

  sides(corners).filter_map(((right, left)) => {
    Exit { to: try owners.get((left, right)), left, right, door: doorways.get((right, left)) }
  })
}
