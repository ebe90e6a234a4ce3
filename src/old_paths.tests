// Old paths for the other tests to use.
import ./corridor { Corridor }
import ./geometry { Point }
import ./level { Level }
import ./old_module { Answer, Step, finder_for, spot }
import ./round_trips { without_round_trips }
import ./route { Leg, Move }

// What the C module answers for a trip.
pub fn answer_for(level: Level, from: Point, to: Point) -> Answer? {
  var finder = finder_for(level)
  finder.find(spot(level, from), spot(level, to))
}

// The corridor that the trip's paths are made from.
pub fn corridor_for(level: Level, from: Point, to: Point) -> Corridor? {
  without_round_trips(level, Corridor.of(try answer_for(level, from, to)))
}

pub fn step(to: Point, triangle: Size, move: Move = :walk) -> Step {
  Step { leg: Leg { to, move }, triangle }
}
