// The old C module, which is in oldnav/. old_module.c answers this port by calling it.
import ./geometry { Point }
import ./level { Level }
import ./route { Leg, Route }
import ./walkable { stands }

// A point, and the triangles that it's on. There are several if it's on an edge or a vertex.
pub data Spot { point: Point, triangles: List<Size> }

pub spec fn Spot.is_at(self, level: Level, point: Point) -> Bool {
  @point == point
    and every triangle: Size { @triangles.has(triangle) == stands(level, triangle, point) }
}

pub data LadderEnds { bottom: Spot, top: Spot }

// A leg of the way, and the triangle that the character is in after it.
pub data Step { leg: Leg, triangle: Size }

// The way that the module found. The rest of the program reads it as a Corridor.
pub data Answer { start: Point, first_triangle: Size, steps: List<Step> }

pub foreign type Finder

pub port OldModule {
  // `corners` has three vertex numbers for each triangle, and `door_posts` has two for each door.
  Finder.open(
    vertices: [Point],
    corners: [Size],
    door_posts: [Size],
    ladders: [LadderEnds],
  ) -> Finder
    require corners.size % 3 == 0 and door_posts.size % 2 == 0
    require every corner in corners { corner < vertices.size }

  // Returns none if there's no way from the start to the goal.
  Finder.find(edit self, start: Spot, goal: Spot) -> Answer?
}

pub fn finder_for(level: Level) -> Finder {
  blueprint = level.blueprint
  Finder.open(
    blueprint.vertices,
    blueprint.triangles.flat_map(corners => copy corners[..]),
    blueprint.doors.flat_map(door => copy door.posts[..]),
    blueprint.ladders.map(ladder => LadderEnds {
      bottom: spot(level, ladder.bottom),
      top: spot(level, ladder.top),
    }),
  )
}

pub fn spot(level: Level, point: Point) -> Spot {
  Spot { point, triangles: level.triangles_under(point) }
}

pub fn Answer.route(self) -> Route { Route { start: @start, legs: @steps.map(step => step.leg) } }
