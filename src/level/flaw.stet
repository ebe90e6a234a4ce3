// Why a blueprint can't be used, and the message that its designer gets.

// Each number is a position in one of the blueprint's lists.
pub type Flaw =
  | unknown_vertex(triangle: Size, vertex: Size)
  | no_area(triangle: Size)
  | same_side_of_edge(first: Size, second: Size)
  | misplaced_door(door: Size)
  | shared_doorway(first: Size, second: Size)
  | drawn_twice(first: Size, second: Size)
  | ladder_off_floor(ladder: Size)
  | unclear_ladder(ladder: Size)

Flaw is Shown {
  fn text(self) -> LogLine {
    match self {
      :unknown_vertex(triangle, vertex) => "triangles[{triangle}]: there's no vertex {vertex}"
      :no_area(triangle) => "triangles[{triangle}]: it has no area when seen from above"
      :same_side_of_edge(first, second) =>
        "triangles[{second}]: it's on the same side of an edge as triangles[{first}]"
      :misplaced_door(door) => "doors[{door}]: it isn't on an edge that two triangles share"
      :shared_doorway(first, second) => "doors[{second}]: it's on the same edge as doors[{first}]"
      :drawn_twice(first, second) =>
        "triangles[{second}]: it has the same three points as triangles[{first}]"
      :ladder_off_floor(ladder) => "ladders[{ladder}]: one of its ends isn't on the floor"
      :unclear_ladder(ladder) =>
        "ladders[{ladder}]: one of its ends is on two floors, or on both sides of a wall or a door"
    }
  }
}
