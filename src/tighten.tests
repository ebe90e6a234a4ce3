import random
import ./level/blueprint { Blueprint, Door }
import ./samples { Layout, Terrain, World, at, exits_along, grid, plaza, point_on }
import ./string_model { StringModel, taut_in }

fn tightened(level: Level, from: Point, corridor: [Size], to: Point) -> List<Point> {
  exits = tighten(level, from, exits_along(level, corridor), to)
  taut_in(level, from, [corridor[0]] + exits.map(exit => exit.to), to)
}

test "a string slips over open floor, and catches on a pillar or a post" {
  (from, to) = (at(0.5, 0.2), at(2.8, 2.5))
  open = grid(["...", "...", "..."])
  along_walls: List<Size> = [0, 3, 2, 5, 10, 11, 16]
  expect tightened(Level.build(open), from, along_walls, to) == [from, to]

  gate = Door { name: "gate", posts: [6, 10] }
  gated = Level.build(Blueprint { ..open, doors: [gate] })
  expect tightened(gated, from, along_walls, to) == [from, at(2, 1), to]

  pillared = Level.build(grid(["...", ".#.", "..."]))
  expect tightened(pillared, from, [0, 3, 2, 5, 8, 9, 14], to) == [from, at(2, 1), to]
}

// A corridor that wanders at random, so it often crosses itself or winds around something.
fn wander(level: Level, edit rng: random.Rng) -> List<Size> {
  var corridor: List<Size> = [rng.below(level.triangles.size)]
  for _ in 0..rng.below(70) {
    onward = level.exits[corridor[corridor.size - 1]].filter(
      exit => exit.door is none and exit.to != corridor.get(corridor.size - 2)
    )

    exit = rng.choice(onward) else break
    corridor.push(exit.to)
  }

  corridor
}

fn compare_with_model(level: Level, edit rng: random.Rng) {
  model = StringModel(level)
  for _ in 0..8 {
    corridor = wander(level, edit rng)
    from = point_on(level.blueprint, corridor[0], edit rng, false)
    to = point_on(level.blueprint, corridor[corridor.size - 1], edit rng, false)
    expect tightened(level, from, corridor, to) == model.pull(from, corridor, to)
  }
}

test "on a wide floor, any corridor tightens to the model's string" (seed: u32, terrain: Terrain) {
  var rng = random.new(seed)
  compare_with_model(plaza(edit rng, terrain), edit rng)
}

test "among many walls and overlapping floors, any corridor tightens to the model's string" (
  seed: u32,
  terrain: Terrain,
  layout: Layout,
) {
  var rng = random.new(seed)
  compare_with_model(World(seed, terrain, layout).level, edit rng)
}

test "on a floor that goes twice around a vertex, any corridor tightens to the model's string" (
  seed: u32,
) {
  // Each of the eight quarters has an inner triangle, and two more outside that.
  compass = [(1.0, 0.0), (0.0, 1.0), (-1.0, 0.0), (0.0, -1.0)]
  var blueprint = Blueprint { vertices: [at(0, 0)], triangles: [] }
  for i in 0..8 {
    ((x, y), z) = (compass[i % 4], F64(min(i, 8 - i)))
    blueprint.vertices.extend([at(x, y, z), at(3 * x, 3 * y, z)])
    (inner, next) = (2 * i + 1, (2 * i + 3) % 16)
    blueprint.triangles.extend([
      [0, inner, next],
      [inner, inner + 1, next + 1],
      [inner, next + 1, next],
    ])
  }

  var rng = random.new(seed)
  compare_with_model(Level.build(blueprint), edit rng)
}
