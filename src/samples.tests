// Levels for the other tests to use.
import ./geometry { Coordinate, Point, max_coordinate }

pub const meter = 10_000

fn units(meters: F64) -> Coordinate {
  (meters * F64(meter)).round().to_int(-max_coordinate, max_coordinate) else panic("too far away")
}

// The coordinates are in meters.
pub fn at(x: F64, y: F64, z: F64 = 0) -> Point { Point { x: units(x), y: units(y), z: units(z) } }
