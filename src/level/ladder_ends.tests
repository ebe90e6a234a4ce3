import random
import ../floor_model
import ../level { Level, door, verdict }
import ../samples { Layout, Terrain, World, at, grid, point_in }
import ./blueprint { Door }

//   6---7---8
//   |   |   |
//   3---4---5
//   |   |   |
//   0---1---2
fn yard(doors: [Door], ladder_end: Point) -> Blueprint {
  ladder = Ladder { name: "ladder", bottom: at(0.5, 0.1), top: ladder_end }
  Blueprint { ..grid(["..", ".."]), doors, ladders: [ladder] }
}

// A world's floor and doors, with ladders that end anywhere, and now and then in the air.
fn with_any_ladders(seed: u32, terrain: Terrain, layout: Layout) -> Blueprint {
  var rng = random.new(seed), blueprint = World(seed, terrain, layout).level.blueprint
  blueprint.ladders = List.filled_by(1 + rng.below(4), _ => {
    [bottom, top] = List.filled_by(2, _ => {
      point = point_in(blueprint, edit rng, layout.hovers)
      if rng.chance(0.1) { Point { ..point, z: point.z - point.z.sign() * 600 } } else { point }
    }) else never

    Ladder { name: "ladder", bottom, top }
  })

  blueprint
}

fn verdict_of_model(blueprint: Blueprint) -> Text {
  for number, ladder in blueprint.ladders {
    ends = [ladder.bottom, ladder.top]
    if ends.any(end => floor_model.triangles_at(blueprint, end).is_empty()) {
      return "ladders[{number}]: one of its ends isn't on the floor"
    }

    if not ends.all(end => floor_model.is_clear(blueprint, end)) {
      return "ladders[{number}]: one of its ends is on two floors, or on both sides of a wall or a door"
    }
  }

  "accepted"
}

test "a door's post is clear only if there's a way around it on the spot" {
  expect Level.build(yard([door(1, 4)], at(1, 1))).blueprint.ladders.size == 1
  expect Level.build(yard([door(1, 4), door(4, 7)], at(1, 1))) fails :unclear_ladder(0)

  // These two sides are joined too, but only by way of other triangles.
  end = each(at(1, 0), at(1, 0.999))
  expect Level.build(yard([door(1, 4)], end)) fails :unclear_ladder(0)
}

test "a level is refused just when a ladder's end is off the floor or isn't clear" (
  seed: u32,
  terrain: Terrain,
  layout: Layout,
) {
  blueprint = with_any_ladders(seed, terrain, layout)
  expect verdict(blueprint) == verdict_of_model(blueprint)
}

test "random ladders are often accepted, and often refused for each reason" {
  verdicts = List.filled_by(
    120,
    seed => verdict(with_any_ladders(u32(seed), Terrain.all[seed % 3], Layout.numbered(seed))),
  )

  for words in ["accepted", "isn't on the floor", "both sides"] {
    expect verdicts.count(text => text.contains(words)) > 15
  }
}
