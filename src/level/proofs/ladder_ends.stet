part of ladder_ends

spec fn are_under(blueprint: Blueprint, point: Point, numbers: [Size]) -> Bool {
  (every number in numbers {
    number < blueprint.triangles.size and blueprint.is_under(number, point)
  })
    and every number in 0..blueprint.triangles.size {
      if blueprint.is_under(number, point) { numbers.has(number) }
    }
}

proof fn holders_are_under(
  blueprint: Blueprint,
  triangles: [Triangle],
  point: Point,
  numbers: [Size],
) {
  require are_drawn(blueprint, triangles) and are_holders(triangles, point, numbers)
  claim are_under(blueprint, point, numbers)
}

proof fn chain_is_link(blueprint: Blueprint, point: Point, chain: Chain, first: Int, last: Int) {
  require chain.links(blueprint, point, first, last)
  claim links_at(blueprint, point, first, last)
}

proof fn links_itself(blueprint: Blueprint, point: Point, triangle: Int) {
  require blueprint.is_under(triangle, point)
  claim links_at(blueprint, point, triangle, triangle)

  chain_is_link(blueprint, point, Chain { triangles: [triangle] }, triangle, triangle)
}

proof fn link_goes_on(blueprint: Blueprint, point: Point, first: Int, middle: Int, last: Int) {
  require links_at(blueprint, point, first, middle)
  require blueprint.joins(middle, last, none) and blueprint.is_under(last, point)
  claim links_at(blueprint, point, first, last)

  prove every chain: Chain {
    if chain.links(blueprint, point, first, middle) { links_at(blueprint, point, first, last) }
  } by {
    chain_is_link(blueprint, point, Chain { triangles: chain.triangles + [last] }, first, last)
  }
}

// Whatever links to one of a chain's triangles links to all of them.
proof fn chain_is_linked_alike(
  blueprint: Blueprint,
  point: Point,
  from: Int,
  chain: Chain,
  first: Int,
  last: Int,
  steps: Int,
) {
  require chain.links(blueprint, point, first, last) and 0 <= steps < chain.triangles.size
  claim links_at(blueprint, point, from, first)
    == links_at(blueprint, point, from, chain.triangles[steps])

  if steps > 0 {
    (previous, here) = (chain.triangles[steps - 1], chain.triangles[steps])
    chain_is_linked_alike(blueprint, point, from, chain, first, last, steps - 1)

    // An open edge can be crossed either way.
    if links_at(blueprint, point, from, previous) {
      link_goes_on(blueprint, point, from, previous, here)
    }

    if links_at(blueprint, point, from, here) {
      link_goes_on(blueprint, point, from, here, previous)
    }
  }
}

proof fn are_linked_alike(blueprint: Blueprint, point: Point, from: Int, first: Int, last: Int) {
  require links_at(blueprint, point, first, last)
  claim links_at(blueprint, point, from, first) == links_at(blueprint, point, from, last)

  prove every chain: Chain {
    if chain.links(blueprint, point, first, last) {
      links_at(blueprint, point, from, first) == links_at(blueprint, point, from, last)
    }
  } by {
    chain_is_linked_alike(blueprint, point, from, chain, first, last, chain.triangles.size - 1)
  }
}

// Every triangle that the search has reached is linked to its first.
spec fn is_search_from(
  blueprint: Blueprint,
  point: Point,
  first: Size,
  triangles: [Size],
  unreached: Set<Size>,
  pending: [Size],
) -> Bool {
  not unreached.has(first)
    and (every number in unreached { triangles.has(number) })
    and (every number in pending { triangles.has(number) and not unreached.has(number) })
    and every number in triangles {
      unreached.has(number) or links_at(blueprint, point, first, number)
    }
}

spec fn is_sealed_from(exits: [Exit], unreached: Set<Size>) -> Bool {
  every exit in exits { exit.door is not none or not unreached.has(exit.to) }
}

spec fn is_finished(
  blueprint: Blueprint,
  point: Point,
  exits: [List<Exit>],
  first: Size,
  triangles: [Size],
  unreached: Set<Size>,
) -> Bool {
  exits.size == blueprint.triangles.size
    and are_exits_of(blueprint, exits)
    and are_under(blueprint, point, triangles)
    and triangles.has(first)
    and is_search_from(blueprint, point, first, triangles, unreached, [])
    and every number in triangles {
      unreached.has(number) or is_sealed_from(exits[number], unreached)
    }
}

proof fn chain_is_reached(
  blueprint: Blueprint,
  point: Point,
  exits: [List<Exit>],
  first: Size,
  triangles: [Size],
  unreached: Set<Size>,
  chain: Chain,
  last: Size,
  steps: Int,
) {
  require is_finished(blueprint, point, exits, first, triangles, unreached)
  require chain.links(blueprint, point, first, last) and 0 <= steps < chain.triangles.size
  claim 0 <= chain.triangles[steps] < exits.size and not unreached.has(chain.triangles[steps])

  if steps > 0 {
    chain_is_reached(blueprint, point, exits, first, triangles, unreached, chain, last, steps - 1)
  }
}

// Any two triangles that were reached are linked by way of the first, and no chain leads to
// another.
proof fn search_decides(
  blueprint: Blueprint,
  point: Point,
  exits: [List<Exit>],
  first: Size,
  triangles: [Size],
  unreached: Set<Size>,
) {
  require is_finished(blueprint, point, exits, first, triangles, unreached)
  claim unreached.is_empty() == is_clear(blueprint, point)

  if unreached.keys().first() is some(last) {
    prove every chain: Chain {
      if chain.links(blueprint, point, first, last) { not unreached.has(last) }
    } by {
      chain_is_reached(
        blueprint,
        point,
        exits,
        first,
        triangles,
        unreached,
        chain,
        last,
        chain.triangles.size - 1,
      )
    }

    prove not links_at(blueprint, point, first, last)
  } else {
    prove every one in triangles {
      every other in triangles { links_at(blueprint, point, one, other) }
    } by {
      // From the one, back to the first, and out to the other.
      links_itself(blueprint, point, one)
      are_linked_alike(blueprint, point, one, first, one)
      are_linked_alike(blueprint, point, one, first, other)
    }
  }
}
