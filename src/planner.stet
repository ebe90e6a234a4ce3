// Takes one trip from its endpoints to a path.
import ./choice { Choice, Direct, choose, is_safe, weigh_direct }
import ./climbs { never_climbs_back }
import ./corridor { Corridor }
import ./input { Trip }
import ./level { Level }
import ./old_module { Answer, Finder, spot }
import ./round_trips { without_round_trips }
import ./route { Route, pauses_in }
import ./straighten { straighten }
import ./walkable { is_on_floor, is_walkable, never_leaves_floor }

pub type Obstacle = start_off_floor | end_off_floor | unreachable

// A trip only has a direct path if that was asked for, and it has a path without it.
pub type Outcome = compared(Choice, Direct?) | impossible(Obstacle)

// The path that the character is to take, if it has one.
pub fn Outcome.route(self) -> Route? {
  if self is :compared(_, some(direct)) and direct.is_used { direct.route } else { @usual_route() }
}

// The path that it would take without --direct.
fn Outcome.usual_route(self) -> Route? {
  if self is :compared(choice, _) { choice.route } else { none }
}

// Its path is walkable and measures no more than the line's `old_length`, with --direct or without.
pub spec fn Outcome.is_sound(self, level: Level) -> Bool {
  :compared(choice, _) = self else return true
  every option in [@route(), @usual_route()] {
    if option is some(route) {
      is_walkable(level, route) and route.length() <= choice.old_measures.length
    }
  }
}

// The same outcome, with another route in place of the one that the character is to take.
pub fn Outcome.with_route(self, route: Route) -> Outcome {
  proved require self is :compared(_, _)
  claim result.route() == route

  // The choice, its reason, the lengths and the verdicts all stay.
  claim self is :compared(choice, direct)
    and result is :compared(new_choice, new_direct)
    and new_choice == Choice { ..choice, route: new_choice.route }
    and (new_direct?.measures, new_direct?.is_used) == (direct?.measures, direct?.is_used)

  match self {
    :compared(choice, some(direct)) if direct.is_used =>
      :compared(choice, Direct { ..direct, route })
    :compared(choice, direct) => :compared(Choice { ..choice, route }, direct)
    :impossible(_) => panic("the trip has no route to replace")
  }
}

// The old path is the one that the C module found, less any climb that comes straight back.
fn old_corridor(level: Level, found: Answer?) -> Corridor? {
  without_round_trips(level, Corridor.of(try found))
}

// The finder has to be one that was made for this level.
pub fn plan(level: Level, edit finder: Finder, trip: Trip, wants_direct: Bool) -> Outcome {
  // Rules 1 and 2, whatever the C module answers.
  claim if result.route() is some(route) {
    is_safe(level, trip, route) and never_leaves_floor(level, route)
  }

  // Rule 3. No path climbs a ladder only to come straight back.
  claim if result.route() is some(route) { never_climbs_back(level, route.legs) }

  claim result.is_sound(level)  // Rounding starts from this.

  // A trip is only refused for an end that really is off the floor. For any other, the C module is
  // asked once, about just that trip.
  claim if not is_on_floor(level, trip.from) {
    result is :impossible(:start_off_floor)
  } else if not is_on_floor(level, trip.to) {
    result is :impossible(:end_off_floor)
  } else {
    Finder.find.calls.size == 1 and result is :compared(_, _) | :impossible(:unreachable)
  }

  claim before Finder.find(_, start, goal) {
    start.is_at(level, trip.from) and goal.is_at(level, trip.to)
  }

  claim (result is :impossible(:unreachable)) == (Finder.find returned none)

  // No trip loses its path because a climb was left out.
  claim every Finder.find(_, _, _) returned found {
    if found is some(answer) and is_safe(level, trip, answer.route()) { result.route() is not none }
  }

  // Rules 3 and 4, against the old path.
  claim every Finder.find(_, _, _) returned found {
    if old_corridor(level, found) is some(corridor) and result.route() is some(route) {
      pauses_in(route.legs) == pauses_in(corridor.old_route.legs)
        and route.length() <= corridor.old_route.length()
    }
  }

  // Rule 5. If the old path is safe, the trip gets a path. Without --direct it's the new one,
  // unless that's longer or can't be walked.
  claim every Finder.find(_, _, _) returned found {
    if old_corridor(level, found) is some(corridor) and is_safe(level, trip, corridor.old_route) {
      result.usual_route()
        == if straighten(level, corridor) is some(new_route)
            and is_walkable(level, new_route)
            and new_route.length() <= corridor.old_route.length() {
              new_route
            } else {
              corridor.old_route
            }
    }
  }

  // Rule 9. No trip loses its path because of --direct, or gets a longer one.
  claim match result.usual_route() {
    some(usual) => result.route() is some(route) and route.length() <= usual.length()
    none => result.route() is none
  }

  // The direct path is used unless it's longer or can't be walked. Else it changes nothing.
  claim every Finder.find(_, _, _) returned found {
    if old_corridor(level, found) is some(corridor) and result.usual_route() is some(usual) {
      result.route()
        == if wants_direct
            and straighten(level, corridor, :direct) is some(direct_route)
            and is_walkable(level, direct_route)
            and direct_route.length() <= usual.length() {
              direct_route
            } else {
              usual
            }
    }
  }

  // All that's reported is about those paths, and the choice of old or new ignores --direct.
  claim every Finder.find(_, _, _) returned found {
    if old_corridor(level, found) is some(corridor) {
      result is :compared(choice, direct)
        and choice == choose(level, trip, corridor.old_route, straighten(level, corridor))
        and if wants_direct
            and choice.route is some(usual)
            and straighten(level, corridor, :direct) is some(direct_route) {
              direct == weigh_direct(level, trip, usual, direct_route)
            } else {
              direct is none
            }
    }
  }

  start = spot(level, trip.from)
  goal = spot(level, trip.to)
  if start.triangles.is_empty() { return :impossible(:start_off_floor) }
  if goal.triangles.is_empty() { return :impossible(:end_off_floor) }

  corridor = old_corridor(level, finder.find(start, goal)) else return :impossible(:unreachable)
  choice = choose(level, trip, corridor.old_route, straighten(level, corridor))
  direct = if wants_direct and choice.route is some(usual) {
    straighten(level, corridor, :direct).map(route => weigh_direct(level, trip, usual, route))
  } else {
    none
  }

  :compared(choice, direct)
}
