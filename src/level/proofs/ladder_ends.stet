part of ladder_ends

spec fn are_under(blueprint: Blueprint, point: Point, numbers: [Size]) -> Bool {
  (every number in numbers {
    number < blueprint.triangles.size and blueprint.is_under(number, point)
  })
    and every number in 0..blueprint.triangles.size {
      if blueprint.is_under(number, point) { numbers.has(number) }
    }
}

proof fn holders_are_under(
  blueprint: Blueprint,
  triangles: [Triangle],
  point: Point,
  numbers: [Size],
) {
  require are_drawn(blueprint, triangles) and are_holders(triangles, point, numbers)
  claim are_under(blueprint, point, numbers)
}

proof fn passage_connects(
  blueprint: Blueprint,
  point: Point,
  passage: Passage,
  first: Int,
  last: Int,
) {
  require passage.connects(blueprint, point, first, last)
  claim connects_at(blueprint, point, first, last)
}

proof fn connects_to_itself(blueprint: Blueprint, point: Point, triangle: Int) {
  require blueprint.is_under(triangle, point)
  claim connects_at(blueprint, point, triangle, triangle)

  passage_connects(blueprint, point, Passage { triangles: [triangle] }, triangle, triangle)
}

proof fn connection_goes_on(
  blueprint: Blueprint,
  point: Point,
  first: Int,
  middle: Int,
  last: Int,
) {
  require connects_at(blueprint, point, first, middle)
  require blueprint.joins(middle, last, none) and blueprint.is_under(last, point)
  claim connects_at(blueprint, point, first, last)

  prove every passage: Passage {
    if passage.connects(blueprint, point, first, middle) {
      connects_at(blueprint, point, first, last)
    }
  } by {
    passage_connects(
      blueprint,
      point,
      Passage { triangles: passage.triangles + [last] },
      first,
      last,
    )
  }
}

// Whatever connects to one of a passage's triangles connects to all of them.
proof fn passage_is_connected_alike(
  blueprint: Blueprint,
  point: Point,
  from: Int,
  passage: Passage,
  first: Int,
  last: Int,
  steps: Int,
) {
  require passage.connects(blueprint, point, first, last) and 0 <= steps < passage.triangles.size
  claim connects_at(blueprint, point, from, first)
    == connects_at(blueprint, point, from, passage.triangles[steps])

  if steps > 0 {
    (previous, here) = (passage.triangles[steps - 1], passage.triangles[steps])
    passage_is_connected_alike(blueprint, point, from, passage, first, last, steps - 1)

    // An open edge can be crossed either way.
    if connects_at(blueprint, point, from, previous) {
      connection_goes_on(blueprint, point, from, previous, here)
    }

    if connects_at(blueprint, point, from, here) {
      connection_goes_on(blueprint, point, from, here, previous)
    }
  }
}

proof fn are_connected_alike(blueprint: Blueprint, point: Point, from: Int, first: Int, last: Int) {
  require connects_at(blueprint, point, first, last)
  claim connects_at(blueprint, point, from, first) == connects_at(blueprint, point, from, last)

  prove every passage: Passage {
    if passage.connects(blueprint, point, first, last) {
      connects_at(blueprint, point, from, first) == connects_at(blueprint, point, from, last)
    }
  } by {
    passage_is_connected_alike(
      blueprint,
      point,
      from,
      passage,
      first,
      last,
      passage.triangles.size - 1,
    )
  }
}

// Every triangle that the search has reached is connected to its first.
spec fn is_search_from(
  blueprint: Blueprint,
  point: Point,
  first: Size,
  triangles: [Size],
  unreached: Set<Size>,
  pending: [Size],
) -> Bool {
  not unreached.has(first)
    and (every number in unreached { triangles.has(number) })
    and (every number in pending { triangles.has(number) and not unreached.has(number) })
    and every number in triangles {
      unreached.has(number) or connects_at(blueprint, point, first, number)
    }
}

spec fn is_sealed_from(exits: [Exit], unreached: Set<Size>) -> Bool {
  every exit in exits { exit.door is not none or not unreached.has(exit.to) }
}

spec fn is_finished(
  blueprint: Blueprint,
  point: Point,
  exits: [List<Exit>],
  first: Size,
  triangles: [Size],
  unreached: Set<Size>,
) -> Bool {
  exits.size == blueprint.triangles.size
    and are_exits_of(blueprint, exits)
    and are_under(blueprint, point, triangles)
    and triangles.has(first)
    and is_search_from(blueprint, point, first, triangles, unreached, [])
    and every number in triangles {
      unreached.has(number) or is_sealed_from(exits[number], unreached)
    }
}

proof fn passage_is_reached(
  blueprint: Blueprint,
  point: Point,
  exits: [List<Exit>],
  first: Size,
  triangles: [Size],
  unreached: Set<Size>,
  passage: Passage,
  last: Size,
  steps: Int,
) {
  require is_finished(blueprint, point, exits, first, triangles, unreached)
  require passage.connects(blueprint, point, first, last) and 0 <= steps < passage.triangles.size
  claim 0 <= passage.triangles[steps] < exits.size and not unreached.has(passage.triangles[steps])

  if steps > 0 {
    passage_is_reached(
      blueprint,
      point,
      exits,
      first,
      triangles,
      unreached,
      passage,
      last,
      steps - 1,
    )
  }
}

// Any two triangles that were reached are connected by way of the first, and no passage leads to
// another.
proof fn search_decides(
  blueprint: Blueprint,
  point: Point,
  exits: [List<Exit>],
  first: Size,
  triangles: [Size],
  unreached: Set<Size>,
) {
  require is_finished(blueprint, point, exits, first, triangles, unreached)
  claim unreached.is_empty() == is_clear(blueprint, point)

  if unreached.keys().first() is some(last) {
    prove every passage: Passage {
      if passage.connects(blueprint, point, first, last) { not unreached.has(last) }
    } by {
      passage_is_reached(
        blueprint,
        point,
        exits,
        first,
        triangles,
        unreached,
        passage,
        last,
        passage.triangles.size - 1,
      )
    }

    prove not connects_at(blueprint, point, first, last)
  } else {
    prove every one in triangles {
      every other in triangles { connects_at(blueprint, point, one, other) }
    } by {
      // From the one, back to the first.
      connects_to_itself(blueprint, point, one)
      are_connected_alike(blueprint, point, one, first, one)

      // And from there out to the other.
      are_connected_alike(blueprint, point, one, first, other)
    }
  }
}
