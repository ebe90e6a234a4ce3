// Leaves out each climb that comes straight back to where it began. The old search only changes
// triangles in the middle of an edge or by a ladder, so it can take such a climb as a short cut.
import ./climbs { climb_is_left_out, climbs_back, keeps_up_with, leg_is_kept, never_climbs_back }
import ./corridor { Corridor }
import ./geometry { Point }
import ./level { Level }
import ./route { Leg, Route, pauses_in }
import ./walkable { is_walkable }

part proofs/round_trips

spec fn doors_in(legs: [Leg]) -> [Leg] { legs.filter(leg => leg.move is :door(_)) }

pub fn without_round_trips(level: Level, found: Corridor) -> Corridor {
  // Rule 3. No such climb is left, and no trip loses its path.
  claim never_climbs_back(level, result.old_route.legs)
  claim if is_walkable(level, found.old_route) {
    is_walkable(level, result.old_route)
      and result.old_route.runs_between(found.old_route.start, found.old_route.end())
  }

  // Every door stays, and a trip that makes no such climb keeps its corridor.
  claim doors_in(result.old_route.legs) == doors_in(found.old_route.legs)
  claim if never_climbs_back(level, found.old_route.legs) { result == found }

  whole = found.old_route
  var kept = Route { start: whole.start, legs: [] }
  var stretches: List<List<Size>> = [found.stretches[0]]
  var pauses = List<Size>()  // These are positions among the legs that are kept.
  var stretch = 0            // This is the number of the latest stretch of `found`.
  for i, leg in whole.legs {
    invariant kept.start == whole.start and are_pauses_of(kept.legs, pauses)
    invariant never_climbs_back(level, kept.legs)
    invariant doors_in(kept.legs) == doors_in(whole.legs[..i])
    invariant keeps_up_with(level, kept, whole, i)
    invariant stretch == whole.legs[..i].count(done => done.move != :walk)
    invariant if never_climbs_back(level, whole.legs) {
      kept.legs == whole.legs[..i] and stretches == found.stretches[..stretch + 1]
    }

    spec before = kept
    proof next_leg_decides(level, before.legs, pauses, leg)
    proof holds_for_start(level, whole.legs, i + 1)
    if leg.move != :walk { stretch += 1 }
    if pauses.last() is some(up) and is_way_back(level, kept.legs[up], leg) {
      pauses.pop()
      kept.legs.truncate(up)
      if kept.legs[up - 1].move != :walk { panic("the old module walks up to every ladder") }

      // The stretch at the ladder's far end goes, and those on either side of it become one.
      stretches.pop()
      join_at(level, leg.to, edit stretches[stretches.size - 1], found.stretches[stretch])
      prove kept.legs == before.legs[..up]
      prove doors_in(before.legs[up..]).size == 0
      prove before.legs == before.legs[..up] + before.legs[up..]
      proof holds_for_start(level, before.legs, up)
      proof climb_is_left_out(level, before, kept, whole, i)
    } else {
      if leg.move != :walk {
        pauses.push(kept.legs.size)
        stretches.push(found.stretches[stretch])
      }

      kept.legs.push(leg)
      prove kept.legs == before.legs + [leg]
      proof leg_is_kept(level, before, kept, whole, i)
    }
  }

  Corridor { old_route: kept, stretches }
}

fn is_way_back(level: Level, first: Leg, second: Leg) -> Bool {
  claim result == climbs_back(level, first, second)

  ends = [(first.to, second.to), (second.to, first.to)]
  [first.move, second.move].all(move => {
    move is :ladder(number)
      and level.blueprint.ladders.get(number) is some(ladder)
      and ends.has((ladder.bottom, ladder.top))
  })
}

// Adds the triangles of the next stretch, which begins at the ladder's end where this one stops.
fn join_at(level: Level, end: Point, edit triangles: List<Size>, next: [Size]) {
  triangles.append(way_across(level, end, triangles[triangles.size - 1], next[0]))
  triangles.extend(next[1..])
}

// Returns the fewest triangles that lead from `first` to `last` without leaving a ladder's end, and
// without a door. It leaves out `first` itself.
fn way_across(level: Level, end: Point, first: Size, last: Size) -> List<Size> {
  var toward_last = Map.of_pairs([(last, last)]), pending = Deque<Size>()
  pending.push_back(last)
  while pending.pop_front() is some(triangle) {
    for exit in level.exits[triangle] {
      if exit.door is none
          and not toward_last.has(exit.to)
          and level.triangles[exit.to].holds(end) {
        toward_last[exit.to] = triangle
        pending.push_back(exit.to)
      }
    }
  }

  var way = List<Size>(), at = first
  while at != last {
    at = toward_last.get(at) else panic("a ladder's end is clear")
    way.push(at)
  }

  way
}
