// A character's path, as a start and the legs that follow it.
import ./geometry { Point, distance }

// A door or a ladder is named by its position in the level's list.
pub type Move = walk | door(Size) | ladder(Size)

// A door's leg ends where it starts: the character pauses in the doorway, and is then through it.
pub data Leg { to: Point, move: Move }

pub data Route { start: Point, legs: List<Leg> }

pub spec fn Route.runs_between(self, from: Point, to: Point) -> Bool {
  @start == from and to == if @legs.size == 0 { from } else { @legs[@legs.size - 1].to }
}

// A pause is a leg that uses a door or a ladder. These are in order, and each says where it ends.
pub spec fn pauses_in(legs: [Leg]) -> [Leg] {
  legs.filter(leg => leg.move is :door(_) | :ladder(_))
}

// Waypoints are numbered from 0, which is the start. Each other is the end of a leg.
pub fn Route.last_waypoint(self) -> Size { @legs.size }

pub fn Route.leg_to(self, waypoint: Size) -> edit Leg { @legs[waypoint - 1] }

pub fn Route.point(self, waypoint: Size) -> Point {
  proved require waypoint <= @last_waypoint()

  if waypoint == 0 { @start } else { @leg_to(waypoint).to }
}

pub fn Route.end(self) -> Point {
  claim @runs_between(@start, result)

  if @legs.last() is some(leg) { leg.to } else { @start }
}

// Which doors and ladders the route uses, in order, but not where.
pub fn Route.pause_moves(self) -> List<Move> {
  claim result == pauses_in(@legs).map(leg => leg.move)

  @legs.map(leg => leg.move).filter(move => move != :walk)
}

// The distance walked and climbed, in units.
pub fn Route.exact_length(self) -> F64 {
  var total = 0.0, from = @start
  for leg in @legs {
    total += distance(from, leg.to)
    from = leg.to
  }

  total
}

// The distance walked and climbed, to the nearest unit. Only the total is rounded, so a straight
// line measures the same however many legs it's cut into.
pub fn Route.length(self) -> Int {
  @exact_length().round().to_int() else panic("a route that long wouldn't fit in memory")
}
