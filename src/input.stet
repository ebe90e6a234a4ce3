// Reads the JSON files that describe a level and its trips.
import json { Json }
import ./geometry { Point, units_per_millimeter }
import ./level { Blueprint, Door, Ladder, Level }

// A number with more places is refused, since rounding it would move a trip's endpoints.
type Meters = Decimal(3) where -100_000 <= it <= 100_000

type Position = [Meters; 3]

data DoorEntry is Json { name: Text, edge: [Size; 2] }
data LadderEntry is Json { name: Text, bottom: Position, top: Position }
data TripEntry is Json { name: Text, from: Position, to: Position }

data LevelFile is Json {
  vertices: List<Position>,
  triangles: List<[Size; 3]>,
  doors: List<DoorEntry> = [],
  ladders: List<LadderEntry> = [],
}

pub data Trip { name: Text, from: Point, to: Point }

fn point_at(position: Position) -> Point {
  [x, y, z] = position
  Point {
    x: x.units * units_per_millimeter,
    y: y.units * units_per_millimeter,
    z: z.units * units_per_millimeter,
  }
}

// An unknown field is refused, or a misspelled "doors" would let characters walk through them.
pub fn read_level(bytes: [u8]) -> Level {
  file = json.decode_strict<LevelFile>(bytes)
  Level.build(Blueprint {
    vertices: file.vertices.map(point_at),
    triangles: file.triangles,
    doors: file.doors.map(door => Door { name: door.name, posts: door.edge }),
    ladders: file.ladders.map(ladder => Ladder {
      name: ladder.name,
      bottom: point_at(ladder.bottom),
      top: point_at(ladder.top),
    }),
  })
}

pub fn read_trips(bytes: [u8]) -> List<Trip> {
  entries = json.decode_strict<List<TripEntry>>(bytes)
  entries.map(entry => Trip {
    name: entry.name,
    from: point_at(entry.from),
    to: point_at(entry.to),
  })
}
