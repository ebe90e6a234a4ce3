// Chooses between a trip's new path and its old one, and between that and its direct one. Nothing
// is taken on trust here, neither from the C module nor from the funnel.
import ./floor_check
import ./input { Trip }
import ./level { Level }
import ./route { Route, pauses_in }
import ./walkable { is_walkable, never_leaves_floor }

// Why a new path gave way. These names are printed, so `wrong_links` keeps the C module's word for
// pauses.
pub type Rejection = broken_corridor | wrong_endpoints | wrong_links | off_floor | longer

pub data Measures { length: Int, is_walkable: Bool }

// Which of a trip's paths it gets. Its usual path is the one that it gets without --direct.
pub type Kind = new_path | old_path(why: Rejection) | direct_path(usual: Route)

pub data Chosen { route: Route, kind: Kind }

// The path that a trip gets, and the measures of each one that was made.
pub data Choice {
  chosen: Chosen?,  // This is none if the new path was rejected, and the old one isn't safe either.
  old_measures: Measures,
  new_measures: Measures?,
  direct_measures: Measures? = none,
}

pub fn Chosen.usual_route(self) -> read Route {
  if @kind is :direct_path(usual) { usual } else { @route }
}

// Rules 1 and 2: the route goes where it was asked to, and a character can follow it.
pub spec fn is_safe(level: Level, trip: Trip, route: Route) -> Bool {
  route.runs_between(trip.from, trip.to) and is_walkable(level, route)
}

spec fn has_same_pause_moves(route: Route, old_route: Route) -> Bool {
  pauses_in(route.legs).map(leg => leg.move) == pauses_in(old_route.legs).map(leg => leg.move)
}

spec fn is_no_worse(route: Route, old_route: Route) -> Bool {
  has_same_pause_moves(route, old_route) and route.length() <= old_route.length()
}

pub spec fn Measures.are_of(self, level: Level, route: Route) -> Bool {
  @length == route.length() and @is_walkable == is_walkable(level, route)
}

// The route has this fault, as a replacement for the other.
pub spec fn Rejection.is_true_of(
  self,
  level: Level,
  trip: Trip,
  made: Route?,
  other: Route,
) -> Bool {
  match self {
    :broken_corridor => made is none
    :wrong_endpoints => made is some(route) and not route.runs_between(trip.from, trip.to)
    :wrong_links => made is some(route) and not has_same_pause_moves(route, other)
    :off_floor => made is some(route) and not is_walkable(level, route)
    :longer => made is some(route) and route.length() > other.length()
  }
}

// Chooses the trip's usual path.
pub fn choose(level: Level, trip: Trip, old_route: Route, new_route: Route?) -> Choice {
  // Whichever path a character is given, it's safe and no worse than the one that it had.
  claim if result.chosen?.route is some(route) {
    is_safe(level, trip, route) and is_no_worse(route, old_route)
  }

  claim if result.chosen?.route is some(route) { never_leaves_floor(level, route) }

  // A good new path is always used. Any other gives way to the old one, if that's safe, and the
  // reason that's given is true.
  claim if new_route is some(route)
      and is_safe(level, trip, route)
      and is_no_worse(route, old_route) {
    result.chosen == Chosen { route, kind: :new_path }
  } else if is_safe(level, trip, old_route) {
    result.chosen is some(chosen)
      and chosen.route == old_route
      and chosen.kind is :old_path(why)
      and why.is_true_of(level, trip, new_route, old_route)
  } else {
    result.chosen is none
  }

  // Each path is reported with its own length and its own verdict.
  claim result.old_measures.are_of(level, old_route) and result.direct_measures is none
  claim match new_route {
    some(route) => result.new_measures is some(measures) and measures.are_of(level, route)
    none => result.new_measures is none
  }

  old_measures = measure(level, old_route)
  new_measures = new_route.map(route => measure(level, route))
  rejection: Rejection? = if new_route is some(route) and new_measures is some(measures) {
    fault(trip, route, measures, old_route, old_measures.length)
  } else {
    :broken_corridor
  }

  is_old_safe = joins_ends(old_route, trip) and old_measures.is_walkable
  chosen = match rejection {
    none => new_route.map(route => Chosen { route, kind: :new_path })
    some(why) => if is_old_safe { Chosen { route: old_route, kind: :old_path(why) } } else { none }
  }

  Choice { chosen, old_measures, new_measures }
}

// Returns the choice with --direct, given the one without.
pub fn weigh_direct(level: Level, trip: Trip, take choice: Choice, take route: Route) -> Choice {
  proved require choice.chosen is not none

  // The direct path is used just when it's safe and no worse, so it wins a tie.
  claim (old choice).chosen is some(usual)
    and if is_safe(level, trip, old route) and is_no_worse(old route, usual.route) {
      result.chosen == Chosen { route: old route, kind: :direct_path(usual.route) }
        and never_leaves_floor(level, old route)
    } else {
      result.chosen == usual
    }

  // It's measured either way, and the other paths keep their measures.
  claim result.direct_measures is some(measures) and measures.are_of(level, old route)
  claim result.old_measures == (old choice).old_measures
    and result.new_measures == (old choice).new_measures

  measures = measure(level, route)
  choice.direct_measures = measures
  edit chosen = choice.chosen else never
  if fault(trip, route, measures, chosen.route, chosen.route.length()) is none {
    chosen = Chosen { route, kind: :direct_path(chosen.route) }
  }

  choice
}

// Returns why a route with these measures can't replace the other one, or none if it can.
fn fault(
  trip: Trip,
  route: Route,
  measures: Measures,
  other: Route,
  other_length: Int,
) -> Rejection? {
  if not joins_ends(route, trip) {
    :wrong_endpoints
  } else if route.pause_moves() != other.pause_moves() {
    :wrong_links
  } else if not measures.is_walkable {
    :off_floor
  } else if measures.length > other_length {
    :longer
  } else {
    none
  }
}

fn measure(level: Level, route: Route) -> Measures {
  Measures { length: route.length(), is_walkable: floor_check.passes(level, route) }
}

fn joins_ends(route: Route, trip: Trip) -> Bool {
  route.start == trip.from and route.end() == trip.to
}
