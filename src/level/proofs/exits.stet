part of exits

// The corners are this triangle's, and are three different vertices.
pub spec fn is_turned(blueprint: Blueprint, triangle: Int, corners: [Size; 3]) -> Bool {
  blueprint.triangles.get(triangle) is some([a, b, c])
    and a != b
    and b != c
    and c != a
    and corners[0] == a
    and ((corners[1] == b and corners[2] == c) or (corners[1] == c and corners[2] == b))
}

pub spec fn has_side(corners: [Size; 3], side: (Size, Size)) -> Bool {
  [a, b, c] = corners
  side == (a, b) or side == (b, c) or side == (c, a)
}

spec fn are_owners(corners: [[Size; 3]], owners: Map<(Size, Size), Size>) -> Bool {
  (every side, owner in owners { owner < corners.size and has_side(corners[owner], side) })
    and every number, three in corners {
      owners.get((three[0], three[1])) == number
        and owners.get((three[1], three[2])) == number
        and owners.get((three[2], three[0])) == number
    }
}

spec fn are_doorways(doors: [Door], doorways: Map<(Size, Size), Size>) -> Bool {
  (every side, number in doorways {
    number < doors.size and doors[number].stands_on(side.0, side.1)
  })
    and every number, door in doors {
      doorways.get((door.posts[0], door.posts[1])) == number
        and doorways.get((door.posts[1], door.posts[0])) == number
    }
}

spec fn leads_to(
  owners: Map<(Size, Size), Size>,
  doorways: Map<(Size, Size), Size>,
  side: (Size, Size),
  to: Size,
  door: Size?,
) -> Bool {
  owners.get((side.1, side.0)) == to and doorways.get(side) == door
}

proof fn joined_by_a_side(
  blueprint: Blueprint,
  corners: [[Size; 3]],
  owners: Map<(Size, Size), Size>,
  doorways: Map<(Size, Size), Size>,
  first: Size,
  second: Size,
  door: Size?,
) {
  require corners.size == blueprint.triangles.size and first < corners.size
  require every number, three in corners { is_turned(blueprint, number, three) }
  require are_owners(corners, owners) and are_doorways(blueprint.doors, doorways)
  claim if blueprint.joins(first, second, door) {
    [a, b, c] = corners[first]
    leads_to(owners, doorways, (a, b), second, door)
      or leads_to(owners, doorways, (b, c), second, door)
      or leads_to(owners, doorways, (c, a), second, door)
  }
}
