// Levels for the other tests to use.
import random
import ./floor_check
import ./floor_model
import ./geometry { Coordinate, Point, Triangle, distance, leftness, max_coordinate }
import ./level { Level }
import ./level/blueprint { Blueprint, Door, Ladder }
import ./level/exits { Exit }
import ./route { Leg, Route }

pub const meter = 10_000

// README.md's 5 cm.
pub const tolerance = meter / 20

fn units(meters: F64) -> Coordinate {
  (meters * F64(meter)).round().to_int(-max_coordinate, max_coordinate) else panic("too far away")
}

// The coordinates are in meters.
pub fn at(x: F64, y: F64, z: F64 = 0) -> Point { Point { x: units(x), y: units(y), z: units(z) } }

pub fn at_units(x: Coordinate, y: Coordinate, z: Coordinate = 0) -> Point { Point { x, y, z } }

pub fn walk(points: [Point]) -> Route {
  Route { start: points[0], legs: points[1..].map(to => Leg { to, move: :walk }) }
}

// The exits that lead from each of the triangles to the next.
pub fn exits_along(level: Level, triangles: [Size]) -> List<Exit> {
  level.exits_along(triangles) else panic("they're neighbors")
}

// A regular grid has many points in line with each other, which is where geometry tends to go
// wrong.
pub type Terrain = regular | skewed | hilly

// Where a level lies. The last three reach the limit of the coordinates, and a vast one is 180 km
// across.
pub type Site = near_origin | around_origin | lowest | highest | vast

// What a world has beyond two separate storeys near the origin.
pub data Layout {
  has_ramp: Bool = false,  // It winds from the lower storey to the upper, passing between them.
  is_cramped: Bool = false,  // The storeys are 7 cm apart, so a point can be on two floors at once.
  hovers: Bool = false,  // Trips and ladders end up to 5 cm above or below the floor.
  has_shelves: Bool = false,  // Their ladders are so short that the old search takes them.
  site: Site = :near_origin,
}

// A random level, with two storeys that have holes, thin walls, doors and ladders, and some trips
// in it. Every coordinate is a whole number of millimeters, as in a file.
pub data World { level: Level, trips: List<(Point, Point)> }

const cells = 5  // This is the width of a storey.

pub fn World.new(seed: u32, terrain: Terrain, layout: Layout = Layout {}) -> World {
  var rng = random.new(seed), blueprint = Blueprint { vertices: [], triangles: [] }
  headroom = if layout.is_cramped { 720 } else { 3 * meter }
  add_storey(edit blueprint, edit rng, 0, terrain)
  upper = blueprint.vertices.size
  add_storey(edit blueprint, edit rng, headroom, terrain)
  if layout.has_ramp { add_ramp(edit blueprint, rng.below(cells), upper, headroom) }
  move_to(edit blueprint.vertices, layout.site)

  add_doors(edit blueprint, edit rng, 0.06)
  for number in 0..rng.below(4) {
    bottom = clear_point_in(blueprint, edit rng, layout.hovers)
    top = clear_point_in(blueprint, edit rng, layout.hovers)
    blueprint.ladders.push(Ladder { name: "ladder {number}", bottom, top })
  }

  trips = List.filled_by(6, _ => two_points_in(blueprint, edit rng, layout.hovers))
  if layout.has_shelves { add_shelves(edit blueprint, edit rng, layout.hovers) }
  World { level: Level.build(blueprint), trips }
}

// A wide floor with a few holes, thin walls and doors, so that a path has room to leave its
// corridor.
pub fn plaza(edit rng: random.Rng, terrain: Terrain) -> Level {
  var blueprint = Blueprint { vertices: [], triangles: [] }
  clutter = 0.02 * rng.float()
  add_storey(edit blueprint, edit rng, 0, terrain, width: 9, clutter: clutter)
  add_doors(edit blueprint, edit rng, clutter)
  Level.build(blueprint)
}

// A layout for a test that counts its results, and so goes through a fixed run of seeds.
pub fn Layout.numbered(number: Size) -> Layout {
  Layout {
    has_ramp: number % 2 == 1,
    hovers: number / 2 % 2 == 1,
    is_cramped: number / 4 % 2 == 1,
    site: Site.all[number % Site.all.size],
  }
}

fn add_storey(
  edit blueprint: Blueprint,
  edit rng: random.Rng,
  height: Int,
  terrain: Terrain,
  width: Int = cells,
  clutter: F64 = 0.05,
) {
  first = blueprint.vertices.size
  skew = if terrain == :regular { 0 } else { 20 }
  rise = if terrain == :hilly { 50 } else { 0 }
  for row in 0..=width {
    for column in 0..=width {
      blueprint.vertices.push(Point {
        x: column * meter + 120 * rng.below(skew + 1),
        y: row * meter + 120 * rng.below(skew + 1),
        z: height + 120 * rng.below(rise + 1),
      })
    }
  }

  for cell in 0..width * width {
    a = first + cell / width * (width + 1) + cell % width
    (b, c, d) = (a + 1, a + width + 2, a + width + 1)
    halves: [[Size; 3]; 2] = if rng.chance(0.5) {
      [[a, b, c], [a, d, c]]
    } else {
      [[a, b, d], [b, c, d]]
    }

    for half in halves {
      if rng.chance(clutter) {
        // With its own copy of a vertex, a triangle has thin walls on two sides.
        blueprint.triangles.push([blueprint.vertices.size, half[1], half[2]])
        blueprint.vertices.push(blueprint.vertices[half[0]])
      } else if rng.chance(1 - 2 * clutter) {
        blueprint.triangles.push(half)
      }
    }
  }
}

fn add_doors(edit blueprint: Blueprint, edit rng: random.Rng, chance: F64) {
  bare = Level.build(blueprint)
  for triangle, exits in bare.exits {
    for exit in exits {
      if triangle < exit.to and rng.chance(chance) {
        blueprint.doors.push(Door {
          name: "door {blueprint.doors.size}",
          posts: [exit.left, exit.right],
        })
      }
    }
  }
}

// Each shelf is 13 cm above or below its ladder's foot, and leads nowhere. Some ladders have a
// copy, which is upside down.
fn add_shelves(edit blueprint: Blueprint, edit rng: random.Rng, hovers: Bool) {
  feet = List.filled_by(16, _ => point_in(blueprint, edit rng, hovers))
  for _, bottom in Map.of(feet, foot => (foot.flattened(), foot)) {
    top = Point { ..bottom, z: inward(bottom.z, 1300) }
    first = blueprint.vertices.size
    blueprint.vertices.extend([
      top,
      Point { ..top, x: inward(top.x, 10) },
      Point { ..top, y: inward(top.y, 10) },
    ])
    blueprint.triangles.push([first, first + 1, first + 2])
    blueprint.ladders.push(Ladder { name: "shelf {first}", bottom, top })
    if rng.chance(0.3) {
      blueprint.ladders.push(Ladder { name: "copy {first}", bottom: top, top: bottom })
    }
  }

  blueprint.ladders = blueprint.ladders.filter(
    ladder => [ladder.bottom, ladder.top].all(end => floor_model.is_clear(blueprint, end))
  )
}

// Moves a coordinate away from the nearer limit.
fn inward(coordinate: Coordinate, by: Int) -> Coordinate {
  if coordinate > 0 { coordinate - by } else { coordinate + by }
}

// The ramp leaves the east side of the lower storey by this row, turns back around one vertex,
// climbs over the whole storey, and turns again to join the west side of the upper one. `upper` is
// the number of that storey's first vertex.
fn add_ramp(edit blueprint: Blueprint, row: Int, upper: Int, headroom: Int) {
  // Each new vertex takes the place of the left or the right end of the ramp's latest edge. Its
  // height is in sixths of the headroom.
  var strip: List<(Bool, Int, Int, Int)> = [(false, cells + 1, row, 0)]
  strip.extend([(false, cells + 1, row + 2, 0), (false, cells, row + 2, 1)])
  for column in reverse 1..cells {
    strip.extend([(true, column, row + 1, 6 - column), (false, column, row + 2, 6 - column)])
  }

  var (left, right) = ((row + 2) * (cells + 1) - 1, (row + 1) * (cells + 1) - 1)
  for (is_left, x, y, sixths) in strip {
    next = add_vertex(edit blueprint, x, y, headroom * sixths / 6)
    blueprint.triangles.push([left, right, next])
    if is_left { left = next } else { right = next }
  }

  pivot = upper + (row + 1) * (cells + 1)
  blueprint.triangles.push([left, right, pivot])
  for (x, y) in [(0, row + 2), (-1, row + 2), (-1, row)] {
    next = add_vertex(edit blueprint, x, y, headroom)
    blueprint.triangles.push([pivot, right, next])
    right = next
  }

  blueprint.triangles.push([pivot, right, upper + row * (cells + 1)])
}

fn add_vertex(edit blueprint: Blueprint, column: Int, row: Int, z: Int) -> Size {
  blueprint.vertices.push(Point { x: column * meter, y: row * meter, z })
  blueprint.vertices.size - 1
}

fn move_to(edit vertices: [Point], site: Site) {
  xs = placed(vertices.map(vertex => Int(vertex.x)), site, max_coordinate)
  ys = placed(vertices.map(vertex => Int(vertex.y)), site, max_coordinate)

  // This leaves room for a point to hover.
  zs = placed(vertices.map(vertex => Int(vertex.z)), site, max_coordinate - tolerance)
  for i in 0..vertices.size { vertices[i] = Point { x: xs[i], y: ys[i], z: zs[i] } }
}

fn placed(coordinates: [Int], site: Site, limit: Int) -> List<Int> {
  (least, most) = (coordinates.min() else 0, coordinates.max() else 0)
  coordinates.map(coordinate => match site {
    :near_origin => coordinate
    :around_origin => coordinate - 2 * meter
    :lowest => coordinate - least - limit
    :highest => coordinate - most + limit
    :vast => (coordinate - least) * 25_000 - limit
  })
}

fn two_points_in(blueprint: Blueprint, edit rng: random.Rng, hovers: Bool) -> (Point, Point) {
  (point_in(blueprint, edit rng, hovers), point_in(blueprint, edit rng, hovers))
}

// A point where a ladder may end.
fn clear_point_in(blueprint: Blueprint, edit rng: random.Rng, hovers: Bool) -> Point {
  loop {
    point = point_in(blueprint, edit rng, hovers)
    if floor_model.is_clear(blueprint, point) { return point }
  }
}

// The point is often on an edge or a vertex. If it hovers, it's often as far off as it can be.
pub fn point_in(blueprint: Blueprint, edit rng: random.Rng, hovers: Bool) -> Point {
  point_on(blueprint, rng.below(blueprint.triangles.size), edit rng, hovers)
}

pub fn point_on(blueprint: Blueprint, triangle: Size, edit rng: random.Rng, hovers: Bool) -> Point {
  corners = blueprint.triangles[triangle]
  picked = List.filled_by(4, _ => blueprint.vertices[corners[rng.below(3)]])
  parts = picked[..1 << rng.below(3)]
  lifts = [-tolerance, tolerance, 10 * rng.between(-50, 50)]
  Point {
    x: parts.sum(part => part.x) / parts.size,
    y: parts.sum(part => part.y) / parts.size,
    z: parts.sum(part => part.z) / parts.size + if hovers { lifts[rng.below(3)] } else { 0 },
  }
}

// A level of one-meter squares, in which "." is floor. The first row runs from y = 0 to y = 1, and
// the vertex at (x, y) has the number y * (width + 1) + x.
pub fn grid(rows: [Str]) -> Blueprint {
  stride = rows[0].size + 1
  vertices = List.filled_by(stride * (rows.size + 1), i => at(F64(i % stride), F64(i / stride)))
  var triangles = List<[Size; 3]>()
  for y, row in rows {
    for x, square in row.bytes {
      if square != '.' { continue }
      corner = y * stride + x
      triangles.push([corner, corner + 1, corner + stride + 1])
      triangles.push([corner, corner + stride + 1, corner + stride])
    }
  }

  Blueprint { vertices, triangles }
}

// Two squares wide with a ridge along x = 1, which is one meter high.
pub fn ridge() -> Blueprint {
  flat = grid(["..", "..", ".."])
  Blueprint {
    ..flat,
    vertices: flat.vertices.map(v => if v.x == meter { Point { ..v, z: meter } } else { v }),
  }
}

const gallery_length = 12

// A hall with thin walls along most of its middle, which is at y = 1.005. It may have a carpet 4 cm
// over the floor, with a few holes. So a route can often be walked in several ways.
pub fn gallery(edit rng: random.Rng) -> Level {
  row = ".".repeat(gallery_length)
  var blueprint = grid([row, row])
  for edit vertex in blueprint.vertices { vertex.y += 50 }
  for middle in gallery_length + 1..2 * (gallery_length + 1) {
    if rng.chance(0.3) { continue }
    for edit corners in blueprint.triangles[2 * gallery_length..] {
      if corners.find(middle) is some(i) { corners[i] = blueprint.vertices.size }
    }

    blueprint.vertices.push(blueprint.vertices[middle])
  }

  if rng.chance(0.5) {
    first = blueprint.vertices.size
    carpet = blueprint.triangles.filter(_ => rng.chance(0.95))
    blueprint.triangles.extend(carpet.map(([a, b, c]) => [first + a, first + b, first + c]))
    blueprint.vertices.extend(blueprint.vertices.map(vertex => Point { ..vertex, z: 400 }))
  }

  Level.build(blueprint)
}

// A point near this one in a gallery. It's often on the middle line, and may be on either floor.
pub fn nudged(point: Point, edit rng: random.Rng) -> Point {
  Point {
    x: point.x + 10 * rng.between(-5, 5),
    y: meter + 50 + if rng.chance(0.6) { 0 } else { 10 * rng.between(-8, 8) },
    z: [0, 0, 200, -130, 540][rng.below(5)],
  }
}

// A walkable route down a gallery, which keeps close to its middle.
pub fn stroll(level: Level, edit rng: random.Rng) -> Route {
  var route = walk(List.filled_by(2 * gallery_length + 1, i => at(F64(i) / 2, 1.005)))
  for leg in 0..route.legs.size - 1 {
    var trial = route
    trial.legs[leg].to = nudged(route.legs[leg].to, edit rng)
    if floor_check.passes(level, trial) { route = trial }
  }

  route
}

// A yard with four pillars, turned to any angle. A few of its vertices are raised, or most of them.
pub fn bumpy_yard(edit rng: random.Rng) -> Level {
  var blueprint = grid([".....", ".#.#.", ".....", ".#.#.", "....."])
  (east, north, bumpiness) = (10 * rng.between(700, 1000), 10 * rng.between(-700, 700), rng.float())
  for edit vertex in blueprint.vertices {
    (column, row) = (vertex.x / meter, vertex.y / meter)
    vertex.x = column * east - row * north + 10 * rng.below(2)
    vertex.y = column * north + row * east + 10 * rng.below(2)
    if rng.chance(bumpiness * bumpiness) { vertex.z = 10 * rng.below(500) }
  }

  Level.build(blueprint)
}

// The point of the floor that's over or under this one, to the millimeter.
fn onto_floor(level: Level, point: Point) -> Point? {
  for Triangle { a, b, c } in level.triangles {
    weights = [leftness(b, c, point), leftness(c, a, point), leftness(a, b, point)]
    if weights.any(weight => weight < 0) { continue }
    z = (weights[0] * a.z + weights[1] * b.z + weights[2] * c.z) / leftness(a, b, c)
    return Point { ..point, z: z / 10 * 10 }
  }

  none
}

// A trip whose beeline passes within 0.2 mm of a vertex, and often far closer.
pub fn grazing_trip(level: Level, edit rng: random.Rng) -> (Point, Point) {
  widest_miss = 2 / F64(1 << rng.below(5))
  loop {
    vertex = rng.choice(level.blueprint.vertices) else panic("the yard has vertices")
    (x, y, thousandths) = (rng.between(1, 1500), rng.between(-1500, 1500), rng.between(10, 2000))
    from = Point { ..vertex, x: vertex.x - 10 * x, y: vertex.y - 10 * y }
    to = Point {
      ..vertex,
      x: vertex.x + x * thousandths / 1000 * 10,
      y: vertex.y + y * thousandths / 1000 * 10,
    }

    if F64(leftness(from, to, vertex).abs()) < widest_miss * distance(from, to)
        and onto_floor(level, from) is some(start)
        and onto_floor(level, to) is some(end) {
      return if rng.chance(0.5) { (start, end) } else { (end, start) }
    }
  }
}
