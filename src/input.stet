// Reads the JSON files that describe a level and its trips.
import json { Json }
import ./geometry { Point, units_per_millimeter }
import ./level { Level }
import ./level/blueprint { Blueprint, Door, Ladder }

// A number with more places is refused, since rounding it would move a trip's endpoints.
type Meters = Decimal(3) where -100_000 <= it <= 100_000

type Position = [Meters; 3]

data DoorEntry is Json { name: Text, edge: [Size; 2] }
data LadderEntry is Json { name: Text, bottom: Position, top: Position }
data TripEntry is Json { name: Text, from: Position, to: Position }

data LevelFile is Json {
  vertices: List<Position>,
  triangles: List<[Size; 3]>,
  doors: List<DoorEntry> = [],
  ladders: List<LadderEntry> = [],
}

pub data Trip { name: Text, from: Point, to: Point }

// A position is in whole millimeters, and a point in tenths of one.
spec fn is_at(point: Point, position: Position) -> Bool {
  point.x == 10 * position[0].units
    and point.y == 10 * position[1].units
    and point.z == 10 * position[2].units
}

spec fn LevelFile.describes(self, blueprint: Blueprint) -> Bool {
  blueprint.triangles == @triangles
    and blueprint.vertices.size == @vertices.size
    and blueprint.doors.size == @doors.size
    and blueprint.ladders.size == @ladders.size
    and (every i, vertex in blueprint.vertices { is_at(vertex, @vertices[i]) })
    and (every i, door in blueprint.doors {
      door.name == @doors[i].name and door.posts == @doors[i].edge
    })
    and every i, ladder in blueprint.ladders {
      ladder.name == @ladders[i].name
        and is_at(ladder.bottom, @ladders[i].bottom)
        and is_at(ladder.top, @ladders[i].top)
    }
}

spec fn are_trips_of(entries: [TripEntry], trips: [Trip]) -> Bool {
  trips.size == entries.size and every i, trip in trips {
    trip.name == entries[i].name
      and is_at(trip.from, entries[i].from)
      and is_at(trip.to, entries[i].to)
  }
}

fn point_at(position: Position) -> Point {
  [x, y, z] = position
  Point {
    x: x.units * units_per_millimeter,
    y: y.units * units_per_millimeter,
    z: z.units * units_per_millimeter,
  }
}

// An unknown field is refused, or a misspelled "doors" would let characters walk through them.
pub fn read_level(bytes: [u8]) -> Level {
  // The level has just what the file has, in the same order.
  claim if succeeds {
    json.decode_strict<LevelFile>(bytes).describes(result.blueprint)
  }

  file = json.decode_strict<LevelFile>(bytes)
  Level.build(Blueprint {
    vertices: file.vertices.map(point_at),
    triangles: file.triangles,
    doors: file.doors.map(door => Door { name: door.name, posts: door.edge }),
    ladders: file.ladders.map(ladder => Ladder {
      name: ladder.name,
      bottom: point_at(ladder.bottom),
      top: point_at(ladder.top),
    }),
  })
}

pub fn read_trips(bytes: [u8]) -> List<Trip> {
  claim if json.decode_strict<List<TripEntry>>(bytes) returns entries {
    succeeds and are_trips_of(entries, result)
  }

  claim if json.decode_strict<List<TripEntry>>(bytes) fails _ { fails }

  entries = json.decode_strict<List<TripEntry>>(bytes)
  entries.map(entry => Trip {
    name: entry.name,
    from: point_at(entry.from),
    to: point_at(entry.to),
  })
}
