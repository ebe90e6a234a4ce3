import ./old_paths { answer_for, step }
import ./samples { Layout, Terrain, World, at }

test "each door and ladder begins a stretch, and a step within a triangle adds none" {
  steps = [
    step(at(1, 0), 1),
    step(at(2, 0), 1),
    step(at(2, 0), 2, :door(0)),
    step(at(3, 0), 3),
    step(at(4, 0), 3),
    step(at(4, 0, 3), 3, :ladder(0)),
  ]

  expect Corridor.of(Answer { start: at(0, 0), first_triangle: 0, steps }).stretches
    == [[0, 1], [2, 3], [3]]
}

test "a corridor has just the C module's triangles, each in its own stretch" (
  seed: u32,
  terrain: Terrain,
  layout: Layout,
) {
  World { level, trips } = World(seed, terrain, layout)
  for (from, to) in trips {
    answer = answer_for(level, from, to) else continue
    var expected: List<(Int, Size)> = [(0, answer.first_triangle)], found = List<(Int, Size)>()
    for i, latest in answer.steps {
      expected.push((answer.steps[..=i].count(done => done.leg.move != :walk), latest.triangle))
    }

    for number, triangles in Corridor.of(answer).stretches {
      for triangle in triangles { found.push((number, triangle)) }
    }

    expected.dedup()
    expect found == expected
  }
}
