// A slow model of rule 1, for the other tests to use. It reads only the designer's blueprint, and
// shares none of the program's geometry.
//
// It cuts a line wherever it meets an edge. From one cut to the next, a character has to stay on
// one triangle, and at a cut it may cross any open edge that's there. So a line that touches a
// wall, or runs along one, is judged like any other.
import big { Integer }
import ./geometry { Point }
import ./level/blueprint { Blueprint }
import ./route { Leg, Route }
import ./samples { tolerance }

// A point of a line, which is `part / whole` of the way along.
data Cut { from: Point, to: Point, part: i128, whole: i128 }

fn Cut.at(point: Point) -> Cut { Cut { from: point, to: point, part: 0, whole: 1 } }

// The way from the cut to a point, times `whole`.
fn Cut.offset(self, point: Point) -> List<Integer> {
  [(point.x, @from.x, @to.x), (point.y, @from.y, @to.y), (point.z, @from.z, @to.z)].map(
    ((target, first, last)) => Integer.from_i128(
      i128(target - first) * @whole - i128(last - first) * @part
    )
  )
}

// The cut divides the triangle into three, whose areas are the weights of its corners.
fn is_on(blueprint: Blueprint, triangle: Size, cut: Cut) -> Bool {
  offsets = blueprint.triangles[triangle].map(vertex => cut.offset(blueprint.vertices[vertex]))
  var area = Integer.from_int(0), height = Integer.from_int(0), signs = List<Int>()
  for corner in 0..3 {
    (first, second) = (offsets[(corner + 1) % 3], offsets[(corner + 2) % 3])
    weight = first[0].mul(second[1]).sub(first[1].mul(second[0]))
    signs.push(weight.sign())
    area = area.add(weight)
    height = height.add(weight.mul(offsets[corner][2]))
  }

  limit = area.abs().mul(Integer.from_i128(cut.whole * tolerance))
  not (signs.has(1) and signs.has(-1)) and height.abs().compare(limit) <= 0
}

fn side(a: Point, b: Point, point: Point) -> i128 {
  i128(a.x - point.x) * (b.y - point.y) - i128(a.y - point.y) * (b.x - point.x)
}

// The line's ends, and each point where it meets an edge when seen from above, in order.
fn cuts(blueprint: Blueprint, from: Point, to: Point) -> List<Cut> {
  var all = [i128(0), 1].map(part => Cut { from, to, part, whole: 1 })
  for corners in blueprint.triangles {
    for i in 0..3 {
      (a, b) = (blueprint.vertices[corners[i]], blueprint.vertices[corners[(i + 1) % 3]])
      (before, after) = (side(a, b, from), side(a, b, to))
      if before.sign() * after.sign() < 0
          and side(from, to, a).sign() * side(from, to, b).sign() <= 0 {
        all.push(Cut { from, to, part: before.abs(), whole: before.abs() + after.abs() })
      }
    }
  }

  all.sort_with((first, second) => first.part * second.whole < second.part * first.whole)
  all.dedup()
  all
}

// The triangles that share an edge with this one, each with the door that's on that edge.
pub fn neighbors(blueprint: Blueprint, triangle: Size) -> List<(Size, Size?)> {
  var all = List<(Size, Size?)>()
  for other, corners in blueprint.triangles {
    if blueprint.triangles[triangle].count(vertex => corners.has(vertex)) != 2 { continue }
    door = blueprint.doors.find_where(
      door => door.posts.all(post => corners.has(post) and blueprint.triangles[triangle].has(post))
    )
    all.push((other, door))
  }

  all
}

pub fn triangles_at(blueprint: Blueprint, point: Point) -> List<Size> {
  numbers = List.filled_by(blueprint.triangles.size, number => Size(number))
  numbers.filter(triangle => is_on(blueprint, triangle, Cut.at(point)))
}

// From each triangle that the point is on, a character can get to all the others without moving.
pub fn is_clear(blueprint: Blueprint, point: Point) -> Bool {
  all = triangles_at(blueprint, point)
  stay = Leg { to: point, move: :walk }
  all.all(first => follow(blueprint, [first], point, stay).sorted() == all)
}

// Returns the triangles that a character may be on after a leg, given those before it.
pub fn follow(blueprint: Blueprint, before: [Size], from: Point, leg: Leg) -> List<Size> {
  var on = copy before
  match leg.move {
    :walk => for cut in cuts(blueprint, from, leg.to) {
      on.retain(triangle => is_on(blueprint, triangle, cut))
      var done = 0
      while done < on.size {
        for (next, door) in neighbors(blueprint, on[done]) {
          if door is none and not on.has(next) and is_on(blueprint, next, cut) { on.push(next) }
        }

        done += 1
      }
    }
    :door(number) => on = before
      .flat_map(triangle => neighbors(blueprint, triangle))
      .filter(((next, door)) => door == number and is_on(blueprint, next, Cut.at(from)))
      .filter_map(((next, _)) => if leg.to == from { next } else { none })
    :ladder(number) => {
      ladder = blueprint.ladders.get(number) else return []
      is_end_to_end = [(ladder.bottom, ladder.top), (ladder.top, ladder.bottom)].has((from, leg.to))
      on = if is_end_to_end and not before.is_empty() {
        triangles_at(blueprint, leg.to)
      } else {
        []
      }
    }
  }

  on
}

// Whether the floor leads along the line from one of `starts` to one of `goals`, seen from above.
pub fn is_line_open(
  blueprint: Blueprint,
  starts: [Size],
  from: Point,
  to: Point,
  goals: [Size],
) -> Bool {
  flat = Blueprint { ..blueprint, vertices: blueprint.vertices.map(v => Point { ..v, z: 0 }) }
  leg = Leg { to: Point { ..to, z: 0 }, move: :walk }
  follow(flat, starts, Point { ..from, z: 0 }, leg).any(triangle => goals.has(triangle))
}

pub fn allows(blueprint: Blueprint, route: Route) -> Bool {
  var on = triangles_at(blueprint, route.start), from = route.start
  for leg in route.legs {
    on = follow(blueprint, on, from, leg)
    from = leg.to
  }

  not on.is_empty()
}

// Whether any route at all joins the two points, with the use of doors and ladders.
pub fn has_a_way(blueprint: Blueprint, from: Point, to: Point) -> Bool {
  landings = blueprint.ladders.map(
    ladder => triangles_at(blueprint, ladder.bottom) + triangles_at(blueprint, ladder.top)
  )

  var reached = triangles_at(blueprint, from), done = 0
  while done < reached.size {
    triangle = reached[done]
    for (next, _) in neighbors(blueprint, triangle) { reached.push_unique(next) }
    for ends in landings.filter(ends => ends.has(triangle)) {
      for next in ends { reached.push_unique(next) }
    }

    done += 1
  }

  triangles_at(blueprint, to).any(triangle => reached.has(triangle))
}
