// Rule 8: refuses a level in which a triangle is drawn twice.
import ../geometry { Triangle, same_corners_normalize_alike }
import ./blueprint { Blueprint, are_drawn }
import ./flaw { Flaw }

// The triangles with these numbers have the same three points, in any order.
spec fn are_copies(blueprint: Blueprint, first: Int, second: Int) -> Bool {
  opaque
  blueprint.triangles.get(first) is some(one)
    and blueprint.triangles.get(second) is some(other)
    and has_points_of(blueprint, one, other)
    and has_points_of(blueprint, other, one)
}

spec fn has_points_of(blueprint: Blueprint, corners: [Size; 3], others: [Size; 3]) -> Bool {
  every other in others {
    any corner in corners {
      blueprint.vertices.get(corner) == blueprint.vertices.get(other)
    }
  }
}

pub spec fn has_no_copies_before(blueprint: Blueprint, end: Int) -> Bool {
  every second in 0..end {
    every first in 0..second { not are_copies(blueprint, first, second) }
  }
}

// If the flaw names a copy, it's the first triangle that repeats an earlier one, and it names both.
pub spec fn is_true_of_copies(flaw: Flaw, blueprint: Blueprint) -> Bool {
  :drawn_twice(first, second) = flaw else return true
  first < second
    and are_copies(blueprint, first, second)
    and has_no_copies_before(blueprint, second)
}

// A character on a copy of a floor would pass the doors that only the other one has.
pub fn check_copies(blueprint: Blueprint, triangles: [Triangle]) {
  proved require are_drawn(blueprint, triangles)
  claim if succeeds { has_no_copies_before(blueprint, triangles.size) }
  claim if fails flaw {
    flaw is :drawn_twice(_, _) and is_true_of_copies(flaw, blueprint)
  }

  var numbers = Map<Triangle, Size>()
  numbers.reserve(triangles.size)
  for number, triangle in triangles {
    invariant has_no_copies_before(blueprint, number)
    invariant every key, earlier in numbers {
      earlier < number and triangles[earlier].normalized() == key
    }

    invariant every earlier in 0..number { numbers.has(triangles[earlier].normalized()) }

    prove every earlier in 0..number {
      are_copies(blueprint, earlier, number)
        == (triangles[earlier].normalized() == triangle.normalized())
    } by {
      copies_are_equal(blueprint, triangles, earlier, number)
    }

    first = numbers.get_or_insert(triangle.normalized(), number)
    if first != number { fail Flaw.drawn_twice(first, number) }
  }
}

proof fn copies_are_equal(blueprint: Blueprint, triangles: [Triangle], first: Int, second: Int) {
  require are_drawn(blueprint, triangles) and 0 <= first < second < triangles.size
  claim are_copies(blueprint, first, second)
    == (triangles[first].normalized() == triangles[second].normalized())

  (one, other) = (triangles[first], triangles[second])
  prove blueprint.draws(first, one) and blueprint.draws(second, other)
  prove are_copies(blueprint, first, second)
    == (one.has_corners_of(other) and other.has_corners_of(one))
  same_corners_normalize_alike(one, other)
}
