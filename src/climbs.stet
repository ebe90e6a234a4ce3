// What rules 3 and 7 say about climbing ladders. Nothing here runs: round_trips.stet is proved to
// keep the first, and the second is proved below, of every level that's accepted.
import ./geometry { Point }
import ./level { Level }
import ./level/blueprint { under_is_held }
import ./level/ladder_ends { Passage, is_clear, connects_at }
import ./route { Leg, Route, pauses_in }
import ./span { Fraction, line_of_one_point }
import ./walkable {
  Footing, Line, can_move, can_reach, can_stay, can_walk, has_floor, is_climb, line_end, line_start,
  position_before, stands, walk_goes_on,
}

part proofs/climbs

// The second leg climbs back to where the first began, by the same ladder or a copy of it.
pub spec fn climbs_back(level: Level, first: Leg, second: Leg) -> Bool {
  first.move is :ladder(up)
    and second.move is :ladder(down)
    and is_climb(level, up, second.to, first.to)
    and is_climb(level, down, first.to, second.to)
}

// Rule 3. However the character walks between two pauses, the second doesn't undo the first.
pub spec fn never_climbs_back(level: Level, legs: [Leg]) -> Bool {
  pauses = pauses_in(legs)
  every i in 1..pauses.size { not climbs_back(level, pauses[i - 1], pauses[i]) }
}

// A character can get from one triangle to the other without moving, and without using a door.
spec fn can_step_across(level: Level, point: Point, before: Int, after: Int) -> Bool {
  can_move(level, before, point, Leg { to: point, move: :walk }, after)
}

// Rule 7. A ladder only takes a character from its one end to its other. Whichever triangle it
// steps off onto, it could step across to any other that's there, and so it could where it got on.
pub proof fn ladder_passes_nothing(level: Level, before: Int, from: Point, leg: Leg, after: Int) {
  require leg.move is :ladder(_)
  require stands(level, before, from) and can_move(level, before, from, leg, after)
  claim every other in 0..level.triangles.size {
    if stands(level, other, from) { can_step_across(level, from, before, other) }
  } by {
    clear_point_is_crossed(level, from, before, other)
  }

  claim every other in 0..level.triangles.size {
    if stands(level, other, leg.to) { can_step_across(level, leg.to, after, other) }
  } by {
    clear_point_is_crossed(level, leg.to, after, other)  // Both ends are clear.
  }
}

// Rule 7. Climbing a ladder and coming straight back gets a character nowhere that it couldn't step
// to on the spot.
pub proof fn round_trip_gains_nothing(level: Level, route: Route, legs: Int, triangle: Int) {
  require 0 <= legs and legs + 2 <= route.legs.size
  require route.legs[legs].move is :ladder(_) and route.legs[legs + 1].move == route.legs[legs].move
  require can_reach(level, route, legs + 2, triangle)
  claim any before in 0..level.triangles.size {
    can_reach(level, route, legs, before)
      and can_step_across(level, position_before(route, legs), before, triangle)
  }

  from = position_before(route, legs)
  prove every before in 0..level.triangles.size {
    every above in 0..level.triangles.size {
      if can_reach(level, route, legs, before)
          and can_move(level, before, from, route.legs[legs], above) {
        can_step_across(level, from, before, triangle)
      }
    }
  } by {
    ladder_passes_nothing(level, before, from, route.legs[legs], above)
  }
}
