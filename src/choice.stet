// Chooses between a trip's new path and its old one, and between that and its direct one. Nothing
// is taken on trust here, neither from the C module nor from the funnel.
import ./floor_check
import ./input { Trip }
import ./level { Level }
import ./route { Route, pauses_in }
import ./walkable { is_walkable, never_leaves_floor }

// Why a new path gave way. These names are printed, so `wrong_links` keeps the C module's word for
// pauses.
pub type Rejection = broken_corridor | wrong_endpoints | wrong_links | off_floor | longer

pub data Measures { length: Int, is_walkable: Bool }

pub data Choice {
  route: Route?,  // This is none if the new path was rejected, and the old one isn't safe either.
  rejection: Rejection?,
  old_measures: Measures,
  new_measures: Measures?,
}

// A trip's direct path. If it isn't used, the trip keeps the path that was chosen without it.
pub data Direct { route: Route, measures: Measures, is_used: Bool }

// Rules 1 and 2: the route goes where it was asked to, and a character can follow it.
pub spec fn is_safe(level: Level, trip: Trip, route: Route) -> Bool {
  route.runs_between(trip.from, trip.to) and is_walkable(level, route)
}

spec fn has_same_pause_moves(route: Route, old_route: Route) -> Bool {
  pauses_in(route.legs).map(leg => leg.move) == pauses_in(old_route.legs).map(leg => leg.move)
}

spec fn is_no_worse(route: Route, old_route: Route) -> Bool {
  has_same_pause_moves(route, old_route) and route.length() <= old_route.length()
}

pub spec fn Measures.are_of(self, level: Level, route: Route) -> Bool {
  @length == route.length() and @is_walkable == is_walkable(level, route)
}

pub fn choose(level: Level, trip: Trip, old_route: Route, new_route: Route?) -> Choice {
  // Whichever path a character is given, it's safe and no worse than the one that it had.
  claim if result.route is some(route) {
    is_safe(level, trip, route) and is_no_worse(route, old_route)
  }

  claim if result.route is some(route) { never_leaves_floor(level, route) }

  // A good new path is always used. Any other gives way to the old one, if that's safe.
  claim if new_route is some(route)
      and is_safe(level, trip, route)
      and is_no_worse(route, old_route) {
    result.rejection is none and result.route == route
  } else {
    result.rejection is not none
      and result.route == if is_safe(level, trip, old_route) { old_route } else { none }
  }

  // The reason that's given is true.
  claim match result.rejection {
    none => true
    :broken_corridor => new_route is none
    :wrong_endpoints => new_route is some(route) and not route.runs_between(trip.from, trip.to)
    :wrong_links => new_route is some(route) and not has_same_pause_moves(route, old_route)
    :off_floor => new_route is some(route) and not is_walkable(level, route)
    :longer => new_route is some(route) and route.length() > old_route.length()
  }

  // Each path is reported with its own length and its own verdict.
  claim result.old_measures.are_of(level, old_route)
  claim match new_route {
    some(route) => result.new_measures is some(measures) and measures.are_of(level, route)
    none => result.new_measures is none
  }

  old_measures = measure(level, old_route)
  new_measures = new_route.map(route => measure(level, route))
  rejection: Rejection? = if new_route is some(route) and new_measures is some(measures) {
    if not joins_ends(route, trip) {
      :wrong_endpoints
    } else if route.pause_moves() != old_route.pause_moves() {
      :wrong_links
    } else if not measures.is_walkable {
      :off_floor
    } else if measures.length > old_measures.length {
      :longer
    } else {
      none
    }
  } else {
    :broken_corridor
  }

  is_old_safe = joins_ends(old_route, trip) and old_measures.is_walkable
  route = if rejection is none { new_route } else if is_old_safe { old_route } else { none }
  Choice { route, rejection, old_measures, new_measures }
}

// `other` is the path that the trip gets without --direct.
pub fn weigh_direct(level: Level, trip: Trip, other: Route, take route: Route) -> Direct {
  claim result.route == old route and result.measures.are_of(level, result.route)

  // It's used just when it's safe and no worse, so it wins a tie.
  claim result.is_used == (is_safe(level, trip, result.route) and is_no_worse(result.route, other))
  claim if result.is_used { never_leaves_floor(level, result.route) }

  measures = measure(level, route)
  is_used = joins_ends(route, trip)
    and route.pause_moves() == other.pause_moves()
    and measures.is_walkable
    and measures.length <= other.length()
  Direct { route, measures, is_used }
}

fn measure(level: Level, route: Route) -> Measures {
  Measures { length: route.length(), is_walkable: floor_check.passes(level, route) }
}

fn joins_ends(route: Route, trip: Trip) -> Bool {
  route.start == trip.from and route.end() == trip.to
}
