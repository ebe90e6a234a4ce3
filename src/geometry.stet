// Points in a level. They're whole numbers, so every question about where one lies has an exact
// answer.

// A unit is a tenth of a millimeter. Input is in whole millimeters, so the midpoint of an edge is a
// whole number of units too.
pub const units_per_millimeter = 10

// 100 km. Within this range, the area of any triangle fits in an Int.
pub const max_coordinate = 1_000_000_000

pub type Coordinate = Int where -max_coordinate <= it <= max_coordinate

// z is up.
pub data Point { x: Coordinate, y: Coordinate, z: Coordinate }
