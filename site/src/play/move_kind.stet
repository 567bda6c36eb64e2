// All that a drag or Undo needs to know of a move. A jump is any other, such as a flip, a
// Start over or a whole drag.
pub type MoveKind = slide | tilt(movers: List<Bool>) | jump
