// Judging an angle is slow, and a knob or a slider asks for many in one turn. So this remembers the
// tilts that were found to be closed to the last turn that was tried.
import ../rules/board { Board }
import ./puzzle { Puzzle }
import ./turn { Aim, Turn }

pub type ClosedAngles { turn: Turn? = none, tilts: Set<Int> = Set() }

pub fn ClosedAngles.new() -> ClosedAngles { ClosedAngles {} }

// The board at the open angle that suits this aim. What was closed to another turn is forgotten.
pub fn ClosedAngles.find_open(edit self, puzzle: Puzzle, turn: Turn, aim: Aim) -> Board? {
  if @turn != turn { self = ClosedAngles { turn } }
  turn.toward(puzzle, aim, edit @tilts)
}
