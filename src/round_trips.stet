// Leaves out each climb that comes straight back to where it began. The old search only changes
// triangles in the middle of an edge or by a ladder, so it can take such a climb as a short cut.
import ./climbs { climb_is_left_out, climbs_back, keeps_up_with, leg_is_kept, never_climbs_back }
import ./geometry { Point }
import ./level { Level }
import ./old_module { Corridor, Step }
import ./route { Leg, Route, pauses_in }
import ./walkable { is_walkable }

part proofs/round_trips

spec fn doors_in(legs: [Leg]) -> [Leg] { legs.filter(leg => leg.move is :door(_)) }

pub fn without_round_trips(level: Level, found: Corridor) -> Corridor {
  // Rule 3. No such climb is left, and no trip loses its path.
  claim never_climbs_back(level, result.old_route().legs)
  claim if is_walkable(level, found.old_route()) {
    is_walkable(level, result.old_route())
      and result.old_route().runs_between(found.start, found.old_route().end())
  }

  // Every door stays, and a trip that makes no such climb keeps its corridor.
  claim doors_in(result.old_route().legs) == doors_in(found.old_route().legs)
  claim if never_climbs_back(level, found.old_route().legs) { result == found }

  var kept = Corridor { start: found.start, first_triangle: found.first_triangle, steps: [] }
  var pauses = List<Size>()  // These are positions among the steps that are kept.
  spec whole = found.old_route()
  for i, step in found.steps {
    invariant kept.start == found.start and kept.first_triangle == found.first_triangle
    invariant are_pauses_of(kept.old_route().legs, pauses)
    invariant never_climbs_back(level, kept.old_route().legs)
    invariant doors_in(kept.old_route().legs) == doors_in(whole.legs[..i])
    invariant keeps_up_with(level, kept.old_route(), whole, i)
    invariant if never_climbs_back(level, whole.legs) { kept.steps == found.steps[..i] }

    spec before = kept.old_route()
    proof next_leg_decides(level, before.legs, pauses, step.leg)
    proof holds_for_start(level, whole.legs, i + 1)
    if pauses.last() is some(up) and is_way_back(level, kept.steps[up].leg, step.leg) {
      pauses.pop()
      kept.steps.truncate(up)
      edit arrival = kept.steps[up - 1]
      if arrival.leg.move != :walk { panic("the old module walks up to every ladder") }
      arrival.onward = way_across(level, step.leg.to, arrival.triangle, step.triangle)
      prove kept.old_route().legs == before.legs[..up]
      prove doors_in(before.legs[up..]).size == 0
      prove before.legs == before.legs[..up] + before.legs[up..]
      proof holds_for_start(level, before.legs, up)
      proof climb_is_left_out(level, before, kept.old_route(), whole, i)
    } else {
      if step.leg.move != :walk { pauses.push(kept.steps.size) }
      kept.steps.push(step)
      prove kept.old_route().legs == before.legs + [step.leg]
      proof leg_is_kept(level, before, kept.old_route(), whole, i)
    }
  }

  kept
}

fn is_way_back(level: Level, first: Leg, second: Leg) -> Bool {
  claim result == climbs_back(level, first, second)

  ends = [(first.to, second.to), (second.to, first.to)]
  [first.move, second.move].all(move => {
    move is :ladder(number)
      and level.blueprint.ladders.get(number) is some(ladder)
      and ends.has((ladder.bottom, ladder.top))
  })
}

// Returns the fewest triangles that lead from `first` to `last` without leaving a ladder's end, and
// without a door. It leaves out `first` itself.
fn way_across(level: Level, end: Point, first: Size, last: Size) -> List<Size> {
  var toward_last = Map.of_pairs([(last, last)]), pending = Deque<Size>()
  pending.push_back(last)
  while pending.pop_front() is some(triangle) {
    for exit in level.exits[triangle] {
      if exit.door is none
          and not toward_last.has(exit.to)
          and level.triangles[exit.to].holds(end) {
        toward_last[exit.to] = triangle
        pending.push_back(exit.to)
      }
    }
  }

  var way = List<Size>(), at = first
  while at != last {
    at = toward_last.get(at) else panic("a ladder's end is clear")
    way.push(at)
  }

  way
}
