// Levels for the other tests to use.
import random
import ./geometry { Coordinate, Point, max_coordinate }
import ./level { Blueprint, Door, Ladder, Level }
import ./route { Leg, Route }

pub const meter = 10_000

fn units(meters: F64) -> Coordinate {
  (meters * F64(meter)).round().to_int(-max_coordinate, max_coordinate) else panic("too far away")
}

// The coordinates are in meters.
pub fn at(x: F64, y: F64, z: F64 = 0) -> Point { Point { x: units(x), y: units(y), z: units(z) } }

pub fn walk(points: [Point]) -> Route {
  Route { start: points[0], legs: points[1..].map(to => Leg { to, move: :walk }) }
}

// A regular grid has many points in line with each other, which is where geometry tends to go
// wrong.
pub type Terrain = regular | skewed | hilly

// A random level, with two storeys that have holes, thin walls, doors and ladders, and some trips
// in it.
pub data World { level: Level, trips: List<(Point, Point)> }

const cells = 5  // This is the width of a storey.

pub fn World.new(seed: u32, terrain: Terrain) -> World {
  var rng = random.new(seed), blueprint = Blueprint { vertices: [], triangles: [] }
  for storey in 0..2 {
    add_storey(edit blueprint, edit rng, storey * 3 * meter, terrain)
  }

  bare = Level.build(blueprint)
  for triangle, exits in bare.exits {
    for exit in exits {
      if triangle < exit.to and rng.chance(0.06) {
        blueprint.doors.push(Door {
          name: "door {blueprint.doors.size}",
          posts: [exit.left, exit.right],
        })
      }
    }
  }

  for number in 0..rng.below(4) {
    (bottom, top) = (point_in(bare, edit rng), point_in(bare, edit rng))
    blueprint.ladders.push(Ladder { name: "ladder {number}", bottom, top })
  }

  trips = List.filled_by(6, _ => (point_in(bare, edit rng), point_in(bare, edit rng)))
  World { level: Level.build(blueprint), trips }
}

fn add_storey(edit blueprint: Blueprint, edit rng: random.Rng, height: Int, terrain: Terrain) {
  first = blueprint.vertices.size
  skew = if terrain == :regular { 0 } else { 20 }
  rise = if terrain == :hilly { 50 } else { 0 }
  for row in 0..=cells {
    for column in 0..=cells {
      blueprint.vertices.push(Point {
        x: column * meter + 120 * rng.below(skew + 1),
        y: row * meter + 120 * rng.below(skew + 1),
        z: height + 120 * rng.below(rise + 1),
      })
    }
  }

  for cell in 0..cells * cells {
    a = first + cell / cells * (cells + 1) + cell % cells
    (b, c, d) = (a + 1, a + cells + 2, a + cells + 1)
    halves: [[Size; 3]; 2] = if rng.chance(0.5) {
      [[a, b, c], [a, d, c]]
    } else {
      [[a, b, d], [b, c, d]]
    }

    for half in halves {
      if rng.chance(0.05) {
        // With its own copy of a vertex, a triangle has thin walls on two sides.
        blueprint.triangles.push([blueprint.vertices.size, half[1], half[2]])
        blueprint.vertices.push(blueprint.vertices[half[0]])
      } else if rng.chance(0.9) {
        blueprint.triangles.push(half)
      }
    }
  }
}

// The point is often on an edge or a vertex.
fn point_in(level: Level, edit rng: random.Rng) -> Point {
  triangle = level.triangles[rng.below(level.triangles.size)]
  corners = [triangle.a, triangle.b, triangle.c]
  picked = List.filled_by(4, _ => corners[rng.below(3)])
  parts = picked[..1 << rng.below(3)]
  Point {
    x: parts.sum(part => part.x) / parts.size,
    y: parts.sum(part => part.y) / parts.size,
    z: parts.sum(part => part.z) / parts.size,
  }
}

// A level of one-meter squares, in which "." is floor. The first row runs from y = 0 to y = 1, and
// the vertex at (x, y) has the number y * (width + 1) + x.
pub fn grid(rows: [Str]) -> Blueprint {
  stride = rows[0].size + 1
  vertices = List.filled_by(stride * (rows.size + 1), i => at(F64(i % stride), F64(i / stride)))
  var triangles = List<[Size; 3]>()
  for y, row in rows {
    for x, square in row.bytes {
      if square != '.' { continue }
      corner = y * stride + x
      triangles.push([corner, corner + 1, corner + stride + 1])
      triangles.push([corner, corner + stride + 1, corner + stride])
    }
  }

  Blueprint { vertices, triangles }
}

// Two squares wide with a ridge along x = 1, which is one meter high.
pub fn ridge() -> Blueprint {
  flat = grid(["..", "..", ".."])
  Blueprint {
    ..flat,
    vertices: flat.vertices.map(v => if v.x == meter { Point { ..v, z: meter } } else { v }),
  }
}
