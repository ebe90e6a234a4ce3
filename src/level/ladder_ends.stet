// Rule 7: refuses a level in which a ladder's end is off the floor, or isn't clear.
import ../geometry { Point, Triangle }
import ../triangle_index { TriangleIndex, are_holders, holders }
import ./blueprint { Blueprint, Ladder, are_drawn }
import ./exits { Exit, are_exits_of }
import ./flaw { Flaw }

part proofs/ladder_ends

pub spec data Passage { triangles: List<Int> }

// The point is on each of the passage's triangles, and each shares an edge with the next that has
// no door.
pub spec fn Passage.connects(
  self,
  blueprint: Blueprint,
  point: Point,
  first: Int,
  last: Int,
) -> Bool {
  @triangles.size > 0
    and @triangles[0] == first
    and @triangles[@triangles.size - 1] == last
    and (every number in @triangles { blueprint.is_under(number, point) })
    and every i in 1..@triangles.size { blueprint.joins(@triangles[i - 1], @triangles[i], none) }
}

pub spec fn connects_at(blueprint: Blueprint, point: Point, first: Int, last: Int) -> Bool {
  opaque
  any passage: Passage { passage.connects(blueprint, point, first, last) }
}

// Each triangle that the point is on can be reached from each other one, by way of those alone.
pub spec fn is_clear(blueprint: Blueprint, point: Point) -> Bool {
  opaque
  every first in 0..blueprint.triangles.size {
    every last in 0..blueprint.triangles.size {
      if blueprint.is_under(first, point) and blueprint.is_under(last, point) {
        connects_at(blueprint, point, first, last)
      }
    }
  }
}

spec fn has_floor_at(blueprint: Blueprint, point: Point) -> Bool {
  any number in 0..blueprint.triangles.size { blueprint.is_under(number, point) }
}

spec fn has_ends_on_floor(blueprint: Blueprint, ladder: Ladder) -> Bool {
  has_floor_at(blueprint, ladder.bottom) and has_floor_at(blueprint, ladder.top)
}

pub spec fn has_clear_ends(blueprint: Blueprint, ladder: Ladder) -> Bool {
  is_clear(blueprint, ladder.bottom) and is_clear(blueprint, ladder.top)
}

pub spec fn has_good_ladders_before(blueprint: Blueprint, end: Int) -> Bool {
  every number, ladder in blueprint.ladders {
    if number < end {
      has_ends_on_floor(blueprint, ladder) and has_clear_ends(blueprint, ladder)
    }
  }
}

// If the flaw names a ladder, it's the first bad one, and has that fault.
pub spec fn is_true_of_ladders(flaw: Flaw, blueprint: Blueprint) -> Bool {
  match flaw {
    :ladder_off_floor(number) => has_good_ladders_before(blueprint, number)
      and blueprint.ladders.get(number) is some(ladder)
      and not has_ends_on_floor(blueprint, ladder)
    :unclear_ladder(number) => has_good_ladders_before(blueprint, number)
      and blueprint.ladders.get(number) is some(ladder)
      and has_ends_on_floor(blueprint, ladder)
      and not has_clear_ends(blueprint, ladder)
    else => true
  }
}

// A character may step off a ladder onto any triangle at its end, since the file can't say which
// one is meant. So nothing may lie between them.
pub fn check_ladders(
  blueprint: Blueprint,
  triangles: [Triangle],
  exits: [List<Exit>],
  index: TriangleIndex,
) {
  proved require are_drawn(blueprint, triangles) and index.covers(triangles)
  proved require exits.size == triangles.size and are_exits_of(blueprint, exits)
  claim if succeeds { has_good_ladders_before(blueprint, blueprint.ladders.size) }
  claim if fails flaw { is_true_of_ladders(flaw, blueprint) }

  for number, ladder in blueprint.ladders {
    invariant has_good_ladders_before(blueprint, number)

    bottom = holders(triangles, index, ladder.bottom)
    top = holders(triangles, index, ladder.top)
    proof holders_are_under(blueprint, triangles, ladder.bottom, bottom)
    proof holders_are_under(blueprint, triangles, ladder.top, top)
    if bottom.is_empty() or top.is_empty() { fail Flaw.ladder_off_floor(number) }
    if not (are_connected(blueprint, exits, ladder.bottom, bottom)
        and are_connected(blueprint, exits, ladder.top, top)) {
      fail Flaw.unclear_ladder(number)
    }
  }
}

// Whether open edges lead from the first of the triangles that the point is on to all the rest, by
// way of no others.
fn are_connected(
  blueprint: Blueprint,
  exits: [List<Exit>],
  point: Point,
  triangles: [Size],
) -> Bool {
  proved require exits.size == blueprint.triangles.size and are_exits_of(blueprint, exits)
  proved require not triangles.is_empty() and are_under(blueprint, point, triangles)
  claim result == is_clear(blueprint, point)

  first = triangles[0]
  var unreached = Set.of(triangles), pending: List<Size> = [first]
  unreached.swap_remove(first)
  proof connects_to_itself(blueprint, point, first)
  while pending.pop() is some(triangle) {
    invariant is_search_from(blueprint, point, first, triangles, unreached, pending)

    // A triangle's neighbors have all been reached, unless it's waiting for that.
    invariant every number in triangles {
      unreached.has(number) or pending.has(number) or is_sealed_from(exits[number], unreached)
    }

    for i, exit in exits[triangle] {
      invariant is_search_from(blueprint, point, first, triangles, unreached, pending)
      invariant not unreached.has(triangle) and is_sealed_from(exits[triangle][..i], unreached)
      invariant every number in triangles {
        number == triangle
          or unreached.has(number)
          or pending.has(number)
          or is_sealed_from(exits[number], unreached)
      }

      if exit.door is none and unreached.swap_remove(exit.to) {
        proof connection_goes_on(blueprint, point, first, triangle, exit.to)
        pending.push(exit.to)
      }
    }
  }

  proof search_decides(blueprint, point, exits, first, triangles, unreached)
  unreached.is_empty()
}
