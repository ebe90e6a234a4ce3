// Takes one trip from its endpoints to a path.
import ./choice { Choice, choose }

import ./input { Trip }
import ./level { Level }
import ./old_module { Finder, spot }
import ./route { Route }
import ./straighten { straighten }
import ./walkable { never_leaves_floor }

pub type Obstacle = start_off_floor | end_off_floor | unreachable

pub type Outcome = compared(Choice) | impossible(Obstacle)

// The path that the character is to take, if it has one.
pub fn Outcome.route(self) -> Route? {
  if self is :compared(choice) { choice.route } else { none }
}

// The finder has to be one that was made for this level.
pub fn plan(level: Level, edit finder: Finder, trip: Trip) -> Outcome {
  claim if result.route() is some(route) {
    route.start == trip.from and route.end() == trip.to and never_leaves_floor(level, route)
  }

  start = spot(level, trip.from)
  goal = spot(level, trip.to)
  if start.triangles.is_empty() { return :impossible(:start_off_floor) }
  if goal.triangles.is_empty() { return :impossible(:end_off_floor) }

  corridor = finder.find(start, goal) else return :impossible(:unreachable)
  :compared(choose(level, trip, corridor.old_route(), straighten(level, corridor)))
}
