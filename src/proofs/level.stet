part of level

// The corners are this triangle's, and are three different vertices.
spec fn is_turned(blueprint: Blueprint, triangle: Int, corners: [Size; 3]) -> Bool {
  blueprint.triangles.get(triangle) is some([a, b, c])
    and a != b
    and b != c
    and c != a
    and corners[0] == a
    and ((corners[1] == b and corners[2] == c) or (corners[1] == c and corners[2] == b))
}

spec fn has_side(corners: [Size; 3], side: (Size, Size)) -> Bool {
  [a, b, c] = corners
  side == (a, b) or side == (b, c) or side == (c, a)
}

spec fn are_owners(corners: [[Size; 3]], owners: Map<(Size, Size), Size>) -> Bool {
  (every side, owner in owners { owner < corners.size and has_side(corners[owner], side) })
    and every number, three in corners {
      owners.get((three[0], three[1])) == number
        and owners.get((three[1], three[2])) == number
        and owners.get((three[2], three[0])) == number
    }
}

spec fn are_doorways(doors: [Door], doorways: Map<(Size, Size), Size>) -> Bool {
  (every side, number in doorways {
    number < doors.size and doors[number].stands_on(side.0, side.1)
  })
    and every number, door in doors {
      doorways.get((door.posts[0], door.posts[1])) == number
        and doorways.get((door.posts[1], door.posts[0])) == number
    }
}

spec fn leads_to(
  owners: Map<(Size, Size), Size>,
  doorways: Map<(Size, Size), Size>,
  side: (Size, Size),
  to: Size,
  door: Size?,
) -> Bool {
  owners.get((side.1, side.0)) == to and doorways.get(side) == door
}

proof fn joined_by_a_side(
  blueprint: Blueprint,
  corners: [[Size; 3]],
  owners: Map<(Size, Size), Size>,
  doorways: Map<(Size, Size), Size>,
  first: Size,
  second: Size,
  door: Size?,
) {
  require corners.size == blueprint.triangles.size and first < corners.size
  require every number, three in corners { is_turned(blueprint, number, three) }
  require are_owners(corners, owners) and are_doorways(blueprint.doors, doorways)
  claim if blueprint.joins(first, second, door) {
    [a, b, c] = corners[first]
    leads_to(owners, doorways, (a, b), second, door)
      or leads_to(owners, doorways, (b, c), second, door)
      or leads_to(owners, doorways, (c, a), second, door)
  }
}

pub spec fn are_drawn(blueprint: Blueprint, triangles: [Triangle]) -> Bool {
  triangles.size == blueprint.triangles.size
    and every number, triangle in triangles { blueprint.draws(number, triangle) }
}

// The blueprint draws just one triangle under each number, as only one of its two directions is
// counterclockwise.
pub proof fn under_is_held(blueprint: Blueprint, triangles: [Triangle], number: Int, point: Point) {
  require are_drawn(blueprint, triangles)
  claim blueprint.is_under(number, point)
    == (0 <= number < triangles.size and is_point_on(triangles[number], point))
}

proof fn copies_are_equal(blueprint: Blueprint, triangles: [Triangle], first: Int, second: Int) {
  require are_drawn(blueprint, triangles) and 0 <= first < second < triangles.size
  claim blueprint.are_copies(first, second)
    == (triangles[first].normalized() == triangles[second].normalized())

  (one, other) = (triangles[first], triangles[second])
  prove blueprint.draws(first, one) and blueprint.draws(second, other)
  prove blueprint.are_copies(first, second)
    == (one.has_corners_of(other) and other.has_corners_of(one))
  same_corners_normalize_alike(one, other)
}

spec fn are_holders(triangles: [Triangle], point: Point, numbers: [Size]) -> Bool {
  (every number in numbers { number < triangles.size and triangles[number].holds(point) })
    and every number, triangle in triangles {
      if triangle.holds(point) { numbers.has(number) }
    }
}

spec fn are_under(blueprint: Blueprint, point: Point, numbers: [Size]) -> Bool {
  (every number in numbers {
    number < blueprint.triangles.size and blueprint.is_under(number, point)
  })
    and every number in 0..blueprint.triangles.size {
      if blueprint.is_under(number, point) { numbers.has(number) }
    }
}

proof fn holders_are_under(
  blueprint: Blueprint,
  triangles: [Triangle],
  point: Point,
  numbers: [Size],
) {
  require are_drawn(blueprint, triangles) and are_holders(triangles, point, numbers)
  claim are_under(blueprint, point, numbers)
}

proof fn chain_is_link(blueprint: Blueprint, point: Point, chain: Chain, first: Int, last: Int) {
  require chain.links(blueprint, point, first, last)
  claim blueprint.links_at(point, first, last)
}

proof fn links_itself(blueprint: Blueprint, point: Point, triangle: Int) {
  require blueprint.is_under(triangle, point)
  claim blueprint.links_at(point, triangle, triangle)

  chain_is_link(blueprint, point, Chain { triangles: [triangle] }, triangle, triangle)
}

proof fn link_goes_on(blueprint: Blueprint, point: Point, first: Int, middle: Int, last: Int) {
  require blueprint.links_at(point, first, middle)
  require blueprint.joins(middle, last, none) and blueprint.is_under(last, point)
  claim blueprint.links_at(point, first, last)

  prove every chain: Chain {
    if chain.links(blueprint, point, first, middle) { blueprint.links_at(point, first, last) }
  } by {
    chain_is_link(blueprint, point, Chain { triangles: chain.triangles + [last] }, first, last)
  }
}

// Whatever links to one of a chain's triangles links to all of them.
proof fn chain_is_linked_alike(
  blueprint: Blueprint,
  point: Point,
  from: Int,
  chain: Chain,
  first: Int,
  last: Int,
  steps: Int,
) {
  require chain.links(blueprint, point, first, last) and 0 <= steps < chain.triangles.size
  claim blueprint.links_at(point, from, first)
    == blueprint.links_at(point, from, chain.triangles[steps])

  if steps > 0 {
    (previous, here) = (chain.triangles[steps - 1], chain.triangles[steps])
    chain_is_linked_alike(blueprint, point, from, chain, first, last, steps - 1)

    // An open edge can be crossed either way.
    if blueprint.links_at(point, from, previous) {
      link_goes_on(blueprint, point, from, previous, here)
    }

    if blueprint.links_at(point, from, here) {
      link_goes_on(blueprint, point, from, here, previous)
    }
  }
}

proof fn are_linked_alike(blueprint: Blueprint, point: Point, from: Int, first: Int, last: Int) {
  require blueprint.links_at(point, first, last)
  claim blueprint.links_at(point, from, first) == blueprint.links_at(point, from, last)

  prove every chain: Chain {
    if chain.links(blueprint, point, first, last) {
      blueprint.links_at(point, from, first) == blueprint.links_at(point, from, last)
    }
  } by {
    chain_is_linked_alike(blueprint, point, from, chain, first, last, chain.triangles.size - 1)
  }
}

// Every triangle that the search has reached is linked to its first.
spec fn is_search_from(
  blueprint: Blueprint,
  point: Point,
  first: Size,
  triangles: [Size],
  unreached: Set<Size>,
  pending: [Size],
) -> Bool {
  not unreached.has(first)
    and (every number in unreached { triangles.has(number) })
    and (every number in pending { triangles.has(number) and not unreached.has(number) })
    and every number in triangles {
      unreached.has(number) or blueprint.links_at(point, first, number)
    }
}

spec fn is_sealed_from(exits: [Exit], unreached: Set<Size>) -> Bool {
  every exit in exits { exit.door is not none or not unreached.has(exit.to) }
}

spec fn is_finished(
  blueprint: Blueprint,
  point: Point,
  exits: [List<Exit>],
  first: Size,
  triangles: [Size],
  unreached: Set<Size>,
) -> Bool {
  exits.size == blueprint.triangles.size
    and are_exits_of(blueprint, exits)
    and are_under(blueprint, point, triangles)
    and triangles.has(first)
    and is_search_from(blueprint, point, first, triangles, unreached, [])
    and every number in triangles {
      unreached.has(number) or is_sealed_from(exits[number], unreached)
    }
}

proof fn chain_is_reached(
  blueprint: Blueprint,
  point: Point,
  exits: [List<Exit>],
  first: Size,
  triangles: [Size],
  unreached: Set<Size>,
  chain: Chain,
  last: Size,
  steps: Int,
) {
  require is_finished(blueprint, point, exits, first, triangles, unreached)
  require chain.links(blueprint, point, first, last) and 0 <= steps < chain.triangles.size
  claim 0 <= chain.triangles[steps] < exits.size and not unreached.has(chain.triangles[steps])

  if steps > 0 {
    chain_is_reached(blueprint, point, exits, first, triangles, unreached, chain, last, steps - 1)
  }
}

// Any two triangles that were reached are linked by way of the first, and no chain leads to
// another.
proof fn search_decides(
  blueprint: Blueprint,
  point: Point,
  exits: [List<Exit>],
  first: Size,
  triangles: [Size],
  unreached: Set<Size>,
) {
  require is_finished(blueprint, point, exits, first, triangles, unreached)
  claim unreached.is_empty() == blueprint.is_clear(point)

  if unreached.keys().first() is some(last) {
    prove every chain: Chain {
      if chain.links(blueprint, point, first, last) { not unreached.has(last) }
    } by {
      chain_is_reached(
        blueprint,
        point,
        exits,
        first,
        triangles,
        unreached,
        chain,
        last,
        chain.triangles.size - 1,
      )
    }

    prove not blueprint.links_at(point, first, last)
  } else {
    prove every one in triangles {
      every other in triangles { blueprint.links_at(point, one, other) }
    } by {
      // From the one, back to the first, and out to the other.
      links_itself(blueprint, point, one)
      are_linked_alike(blueprint, point, one, first, one)
      are_linked_alike(blueprint, point, one, first, other)
    }
  }
}
