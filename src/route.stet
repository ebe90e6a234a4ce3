// A character's path, as a start and the legs that follow it.
import ./geometry { Point }

// A door or a ladder is named by its position in the level's list.
pub type Move = walk | door(Size) | ladder(Size)

// A door's leg ends where it starts: the character pauses in the doorway, and is then through it.
pub data Leg { to: Point, move: Move }
