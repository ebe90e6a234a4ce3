// Takes one trip from its endpoints to a path.
import ./choice { Choice, Chosen, choose, is_safe, weigh_direct }
import ./climbs { never_climbs_back }
import ./corridor { Corridor }
import ./input { Trip }
import ./level { Level }
import ./old_module { Answer, Finder, spot }
import ./round_trips { without_round_trips }
import ./route { Route, pauses_in }
import ./straighten { straighten }
import ./walkable { is_on_floor, is_walkable, never_leaves_floor }

pub type Obstacle = start_off_floor | end_off_floor | unreachable

pub type Outcome = compared(Choice) | impossible(Obstacle)

// The path that the character is to take, if it has one.
pub fn Outcome.route(self) -> Route? {
  if self is :compared(choice) { choice.chosen?.route } else { none }
}

// Its path is walkable and measures no more than the line's `old_length`, with --direct or without.
pub spec fn Outcome.is_sound(self, level: Level) -> Bool {
  :compared(choice) = self else return true
  chosen = choice.chosen else return true
  every route in [chosen.route, chosen.usual_route()] {
    is_walkable(level, route) and route.length() <= choice.old_measures.length
  }
}

// The finder has to be one that was made for this level.
pub fn plan(level: Level, edit finder: Finder, trip: Trip, wants_direct: Bool) -> Outcome {
  // Rules 1 and 2, whatever the C module answers.
  claim if result.route() is some(route) {
    is_safe(level, trip, route) and never_leaves_floor(level, route)
  }

  // Rule 3. No path climbs a ladder only to come straight back, and no trip loses its path for
  // that.
  claim if result.route() is some(route) { never_climbs_back(level, route.legs) }
  claim every Finder.find(_, _, _) returned found {
    if found is some(answer) and is_safe(level, trip, answer.route()) { result.route() is not none }
  }

  claim result.is_sound(level)  // Rounding starts from this.

  // A trip is only refused for an end that really is off the floor. For any other, the C module is
  // asked once, about just that trip.
  claim if not is_on_floor(level, trip.from) {
    result is :impossible(:start_off_floor)
  } else if not is_on_floor(level, trip.to) {
    result is :impossible(:end_off_floor)
  } else {
    Finder.find.calls.size == 1 and result is :compared(_) | :impossible(:unreachable)
  }

  claim before Finder.find(_, start, goal) {
    start.is_at(level, trip.from) and goal.is_at(level, trip.to)
  }

  claim (result is :impossible(:unreachable)) == (Finder.find returned none)

  // If it finds a way, the trip gets the choice for that corridor, whose claims have the other
  // rules.
  claim every Finder.find(_, _, _) returned found {
    if found is some(answer) {
      result == :compared(choose_in(level, trip, corridor_of(level, answer), wants_direct))
    }
  }

  start = spot(level, trip.from)
  goal = spot(level, trip.to)
  if start.triangles.is_empty() { return :impossible(:start_off_floor) }
  if goal.triangles.is_empty() { return :impossible(:end_off_floor) }

  answer = finder.find(start, goal) else return :impossible(:unreachable)
  :compared(choose_in(level, trip, corridor_of(level, answer), wants_direct))
}

// The old path is the one that the C module found, less any climb that comes straight back.
fn corridor_of(level: Level, answer: Answer) -> Corridor {
  without_round_trips(level, Corridor.of(answer))
}

// Makes the trip's new path, and its direct one if that's wanted, and chooses among the three.
fn choose_in(level: Level, trip: Trip, corridor: Corridor, wants_direct: Bool) -> Choice {
  spec old_route = corridor.old_route

  // Rules 3 and 4. The path pauses just as the old one does, and is no longer.
  claim if result.chosen?.route is some(route) {
    pauses_in(route.legs) == pauses_in(old_route.legs) and route.length() <= old_route.length()
  }

  // Rule 5. If the old path is safe, the trip gets a path. Its usual one is the new one, unless
  // that's longer or can't be walked.
  claim if is_safe(level, trip, old_route) {
    result.chosen is some(chosen)
      and chosen.usual_route() == better_of(level, straighten(level, corridor), old_route)
  }

  // Rule 9. The direct path replaces the usual one on the same terms, so no trip gets a longer one.
  claim if result.chosen is some(chosen) {
    usual = chosen.usual_route()
    chosen.route.length() <= usual.length()
      and chosen.route
        == if wants_direct {
          better_of(level, straighten(level, corridor, :direct), usual)
        } else {
          usual
        }
  }

  // All that's reported is about those paths. The usual one is chosen as it is without --direct, so
  // no trip gains or loses a path because of the option.
  spec usual_choice = choose(level, trip, old_route, straighten(level, corridor))
  claim result
    == if wants_direct
        and usual_choice.chosen is not none
        and straighten(level, corridor, :direct) is some(route) {
          weigh_direct(level, trip, usual_choice, route)
        } else {
          usual_choice
        }

  choice = choose(level, trip, corridor.old_route, straighten(level, corridor))
  if not wants_direct or choice.chosen is none { return choice }
  direct = straighten(level, corridor, :direct) else return choice
  weigh_direct(level, trip, choice, direct)
}

// It's the route that was made, unless that's longer than the other or can't be walked.
spec fn better_of(level: Level, made: Route?, other: Route) -> Route {
  if made is some(route) and is_walkable(level, route) and route.length() <= other.length() {
    route
  } else {
    other
  }
}
