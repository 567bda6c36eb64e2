// Keeps the player's progress in the browser.
import storage
import ../puzzle/puzzle { Puzzle }
import ../rules/board { Board }
import ../rules/pose { Pose }
import ./herds { Herd }
import ./hint_tally { HintTally }
import ./progress { Progress }

live slot = storage.slot("progress", Progress(), from_text: Progress.read)
pub live progress = @slot.value

// It's none for a herd that has no moves saved, or whose save was edited by hand and doesn't fit.
pub fn board(which: Herd, puzzle: Puzzle) -> Board? {
  left = @progress.of(which).poses
  if left.size == puzzle.start.size { Board.of(puzzle.plain, left) } else { none }
}

pub fn board_or_start(which: Herd, puzzle: Puzzle) -> Board {
  board(which, puzzle) else puzzle.start_board()
}

pub fn hints(which: Herd) -> HintTally { @progress.of(which).hints }

type Deed =
  | move(puzzle: read Puzzle, poses: List<Pose>, is_win: Bool, hints: HintTally)
  | beast(read Puzzle)
  | hint(before: HintTally)
  | start_over(List<Pose>)

// All saving goes through here. Each deed is proved to spare the other herds, in progress.stet.
fn save(which: Herd, deed: Deed) {
  @slot.change(it => match deed {
    :move(puzzle, poses, is_win, hints) => {
      it.note(which, poses, is_win, hints: hints)
      if is_win { it.note_beast(which, puzzle) }
    }
    :beast(puzzle) => it.note_beast(which, puzzle)
    :hint(before) => it.note_hint(which, before: before)
    :start_over(start) => it.start_over(which, start)
  })
}

pub fn note(which: Herd, puzzle: Puzzle, poses: [Pose], is_win: Bool, hints: HintTally) {
  save(which, :move(puzzle, poses, is_win, hints))
}

pub fn note_beast(which: Herd, puzzle: Puzzle) { save(which, :beast(puzzle)) }
pub fn note_hint(which: Herd, before: HintTally) { save(which, :hint(before)) }
pub fn start_over(which: Herd, start: [Pose]) { save(which, :start_over(start)) }
