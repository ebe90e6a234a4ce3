// Takes one trip from its endpoints to a path.
import ./input { Trip }
import ./level { Level }
import ./old_module { Finder, spot }
import ./route { Route }

pub type Obstacle = start_off_floor | end_off_floor | unreachable

pub type Outcome = planned(Route) | impossible(Obstacle)

// The finder has to be one that was made for this level.
pub fn plan(level: Level, edit finder: Finder, trip: Trip) -> Outcome {
  start = spot(level, trip.from)
  goal = spot(level, trip.to)
  if start.triangles.is_empty() { return :impossible(:start_off_floor) }
  if goal.triangles.is_empty() { return :impossible(:end_off_floor) }

  corridor = finder.find(start, goal) else return :impossible(:unreachable)
  :planned(corridor.old_route())
}
