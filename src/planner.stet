// Takes one trip from its endpoints to a path.
import ./choice { Choice, choose, is_safe }

import ./input { Trip }
import ./level { Level }
import ./old_module { Finder, spot }
import ./route { Route, pauses_in }
import ./straighten { straighten }
import ./walkable { is_on_floor, is_walkable, never_leaves_floor }

pub type Obstacle = start_off_floor | end_off_floor | unreachable

pub type Outcome = compared(Choice) | impossible(Obstacle)

// The path that the character is to take, if it has one.
pub fn Outcome.route(self) -> Route? {
  if self is :compared(choice) { choice.route } else { none }
}

// The finder has to be one that was made for this level.
pub fn plan(level: Level, edit finder: Finder, trip: Trip) -> Outcome {
  // Rules 1 and 2, whatever the C module answers.
  claim if result.route() is some(route) {
    is_safe(level, trip, route) and never_leaves_floor(level, route)
  }

  // A trip is only refused for an end that really is off the floor. For any other, the C module is
  // asked once, about just that trip.
  claim if not is_on_floor(level, trip.from) {
    result is :impossible(:start_off_floor)
  } else if not is_on_floor(level, trip.to) {
    result is :impossible(:end_off_floor)
  } else {
    Finder.find.calls.size == 1 and result is :compared(_) | :impossible(:unreachable)
  }

  claim before Finder.find(_, start, goal) {
    start.is_at(level, trip.from) and goal.is_at(level, trip.to)
  }

  claim (result is :impossible(:unreachable)) == (Finder.find returned none)

  // Rules 3 and 4, against the path that the C module found.
  claim every Finder.find(_, _, _) returned found {
    if found is some(corridor) and result.route() is some(route) {
      pauses_in(route.legs) == pauses_in(corridor.old_route().legs)
        and route.length() <= corridor.old_route().length()
    }
  }

  // Rule 5. If the old path is safe, the trip gets a path. It's the new one, unless that's longer
  // or can't be walked.
  claim every Finder.find(_, _, _) returned found {
    if found is some(corridor) and is_safe(level, trip, corridor.old_route()) {
      result.route()
        == if straighten(level, corridor) is some(new_route)
            and is_walkable(level, new_route)
            and new_route.length() <= corridor.old_route().length() {
              new_route
            } else {
              corridor.old_route()
            }
    }
  }

  // All that's reported is about those two paths.
  claim every Finder.find(_, _, _) returned found {
    if found is some(corridor) {
      result == :compared(choose(level, trip, corridor.old_route(), straighten(level, corridor)))
    }
  }

  start = spot(level, trip.from)
  goal = spot(level, trip.to)
  if start.triangles.is_empty() { return :impossible(:start_off_floor) }
  if goal.triangles.is_empty() { return :impossible(:end_off_floor) }

  corridor = finder.find(start, goal) else return :impossible(:unreachable)
  :compared(choose(level, trip, corridor.old_route(), straighten(level, corridor)))
}
