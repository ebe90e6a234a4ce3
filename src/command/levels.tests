// Levels that several of this folder's files use.

pub const house: Str = embed "../../demo/house.json"

// Its middle slope is so sheer that rounding a waypoint to 0.1 mm can put it off the floor.
pub const cliff = `{"vertices": [[0,0,0], [0,2,0], [-0.001,1,9], [3,1,0], [-3,1,9]],`
  + `"triangles": [[0,1,3], [0,1,2], [1,2,4]]}`
