import ./level/blueprint { Blueprint, Door }
import ./samples { exits_along, grid }

// The triangles 0, 3, 6, 7, 4 and 1 go counterclockwise around the middle of this yard.
const yard = grid(["..", ".."])

// Returns the triangles after the first, once the corridor is moved over a vertex on its left.
fn moved(blueprint: Blueprint, triangles: [Size], slot: Size) -> List<Size>? {
  level = Level.build(blueprint)
  var chain = Chain(exits_along(level, triangles))
  chain.follow(try chain.detour(level, slot, :left))
  chain.exits().map(exit => exit.to)
}

test "a corridor is moved to the other side of a vertex in open floor" {
  expect moved(yard, [0, 3, 6, 7], each(1, 2, 3)) == [1, 4, 7]
  expect moved(yard, [2, 3, 6, 7, 4, 5], 3) == [3, 0, 1, 4, 5]
}

test "a loop is left out, and so is the dead end that led to it" {
  expect moved(yard, [0, 3, 6, 7, 4, 1, 0, 3], 7) == [3]
  expect moved(yard, [2, 3, 6, 7, 4, 1, 0, 3, 2], 4) == []
}

test "a corridor can't be moved over a wall's corner or a door's post" {
  gate = Door { name: "gate", posts: [3, 4] }
  expect moved(Blueprint { ..yard, doors: [gate] }, [0, 3, 6, 7], 1) is none
  expect moved(grid(["..", "#."]), [0, 3, 4], 1) is none
}
