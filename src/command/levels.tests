// Levels that several of this folder's files use.

pub const house: Str = embed "../../demo/house.json"
