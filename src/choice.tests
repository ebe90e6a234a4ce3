import ./level/blueprint { Ladder, Blueprint }
import ./route { Leg }
import ./samples { at, grid, meter, walk }

const trip = Trip { name: "around the pit", from: at(0, 1.5), to: at(3, 1.5) }

// A room with a pit in its middle, and a ladder laid over the pit.
fn pit() -> Level {
  ladder = Ladder { name: "plank", bottom: trip.from, top: trip.to }
  Level.build(Blueprint { ..grid(["...", ".#.", "..."]), ladders: [ladder] })
}

// This is on the floor if y is at most 1.
fn by_way_of(y: F64) -> Route { walk([trip.from, at(1, y), at(2, y), trip.to]) }

test "a new path that's shorter, or as long, is used" {
  new_route = by_way_of(each(1.0, 0.5))
  choice = choose(pit(), trip, by_way_of(0.5), new_route)
  expect choice.chosen == Chosen { route: new_route, kind: :new_path }
}

test "a new path that's longer or unsafe gives way to the old one, and says why" {
  (new_route, rejection): (Route?, Rejection) = each(
    (by_way_of(0.499), :longer),
    (by_way_of(1.001), :off_floor),
    (walk([trip.from, at(1, 1)]), :wrong_endpoints),
    (walk([at(2, 1), trip.to]), :wrong_endpoints),
    (Route { start: trip.from, legs: [Leg { to: trip.to, move: :ladder(0) }] }, :wrong_links),
    (none, :broken_corridor),
  )

  choice = choose(pit(), trip, by_way_of(0.5), new_route)
  expect choice.chosen == Chosen { route: by_way_of(0.5), kind: :old_path(rejection) }
}

test "an old path that isn't safe is never used" {
  old_route = each(by_way_of(1.5), walk([trip.from]))
  expect choose(pit(), trip, old_route, by_way_of(each(0.0, 1.5))).chosen is none
}

test "a direct path is used if it's shorter or as long, and safe, and has the same pauses" {
  (route, is_used) = each(
    (by_way_of(1), true),
    (by_way_of(0.5), true),
    (by_way_of(0.499), false),
    (by_way_of(1.001), false),
    (walk([trip.from, at(1, 1)]), false),
    (Route { start: trip.from, legs: [Leg { to: trip.to, move: :ladder(0) }] }, false),
  )

  usual = choose(pit(), trip, by_way_of(0), by_way_of(0.5))
  expect weigh_direct(pit(), trip, usual, route).chosen
    == if is_used { Chosen { route, kind: :direct_path(by_way_of(0.5)) } } else { usual.chosen }
}

test "each path has its own length and its own floor check" {
  choice = choose(pit(), trip, walk([trip.from, at(0, 0), at(3, 0), trip.to]), by_way_of(1.5))
  expect choice.old_measures == Measures { length: 6 * meter, is_walkable: true }
  expect choice.new_measures == Measures { length: 3 * meter, is_walkable: false }
}
