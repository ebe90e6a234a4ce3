import ./level/blueprint { Blueprint, Door, Ladder }
import ./old_module { Answer, Step, finder_for, spot }
import ./old_paths { step }
import ./route { Route }
import ./samples { Layout, Terrain, World, at, grid, walk }
import ./straighten { Style, straighten }

const foot = at(1, 1)
const loft = at(1, 1, 3)
const attic = at(1, 1, 6)

// Six triangles meet at the foot of ladder 0: 0, 3, 6, 7, 4 and 1, going counterclockwise. Ladder 1
// is a copy of it, upside down, and ladder 2 goes on up. Triangle 8 is the loft, and 9 the attic.
fn yard(doors: [Door] = []) -> Level {
  var blueprint = Blueprint { ..grid(["..", ".."]), doors }
  for z in [3.0, 6.0] {
    first = blueprint.vertices.size
    blueprint.vertices.extend([at(0, 0, z), at(3, 0, z), at(0, 3, z)])
    blueprint.triangles.push([first, first + 1, first + 2])
  }

  blueprint.ladders = [(foot, loft), (loft, foot), (loft, attic)].map(((bottom, top)) => Ladder {
    name: "ladder",
    bottom,
    top,
  })

  Level.build(blueprint)
}

// It walks from triangle 0 to the foot, takes these steps, and walks on in triangle 4.
fn across_yard(climbs: [Step]) -> Corridor {
  steps = [step(foot, 0)] + climbs + [step(at(0.25, 1.125), 4)]
  Corridor.of(Answer { start: at(0.5, 0.25), first_triangle: 0, steps })
}

fn up_and_back(down: Size = 0) -> List<Step> {
  [step(loft, 8, :ladder(0)), step(loft, 8), step(foot, 4, :ladder(down))]
}

test "a climb that comes back is left out, by the same ladder or a copy, and so is one around it" {
  higher = [step(loft, 8), step(attic, 9, :ladder(2)), step(attic, 9), step(loft, 8, :ladder(2))]
  climbs = each(up_and_back(), up_and_back(1), up_and_back()[..1] + higher[..] + up_and_back()[1..])
  (start, end) = (at(0.5, 0.25), at(0.25, 1.125))
  corridor = without_round_trips(yard(), across_yard(climbs))
  expect corridor.old_route == walk([start, foot, end])
  expect straighten(yard(), corridor, each(Style.all)) == walk([start, end])
}

test "two ladders in a row stay if the second goes on" {
  steps = [step(foot, 0), step(loft, 8, :ladder(0)), step(loft, 8), step(attic, 9, :ladder(2))]
  corridor = Corridor.of(Answer { start: at(0.5, 0.25), first_triangle: 0, steps })
  expect without_round_trips(yard(), corridor) == corridor
}

test "a path that climbed at a door's post goes around the post" {
  level = yard([Door { name: "gate", posts: [3, 4] }])
  corridor = without_round_trips(level, across_yard(up_and_back()))
  expect corridor.stretches == [[0, 3, 6, 7, 4]]
  expect straighten(level, corridor, each(Style.all))
    == walk([at(0.5, 0.25), foot, at(0.25, 1.125)])
}

// The old search may cross an edge for nothing, if its middle is all but on the way to the ladder.
test "the way across may go back over the edge that the old path has just crossed" {
  (start, end) = (at(0.25, 0.375), at(0.25, 1.125))
  steps = [step(at(0.5, 0.5), 0), step(foot, 0)] + up_and_back() + [step(end, 4)]
  corridor = without_round_trips(yard(), Corridor.of(Answer { start, first_triangle: 1, steps }))
  expect corridor.old_route == walk([start, at(0.5, 0.5), foot, end])
  expect straighten(yard(), corridor, each(Style.all)) == walk([start, end])
}

// The model of rule 3's old path, by the points alone. The old module walks on the spot between two
// ladders.
fn route_of_model(found: Route) -> Route {
  var route = found
  for i in reverse 1..found.legs.size {
    if route.legs[i - 1..].first_items(4) is [arrival, up, stay, down]
        and (up.move, down.move) is (:ladder(_), :ladder(_))
        and (stay.to, down.to) == (up.to, arrival.to) {
      route.legs.remove_range(i, i + 3)
    }
  }

  route
}

test "the old path loses just its climbs that come back, and any other corridor is left alone" (
  seed: u32,
  terrain: Terrain,
  layout: Layout,
) {
  World { level, trips } = World(seed, terrain, Layout { ..layout, has_shelves: true })
  var finder = finder_for(level)
  for (from, to) in trips {
    found = Corridor.of(finder.find(spot(level, from), spot(level, to)) else continue)
    corridor = without_round_trips(level, found)
    expect corridor.old_route == route_of_model(found.old_route)
    if corridor.old_route.legs.size == found.old_route.legs.size { expect corridor == found }
  }
}
