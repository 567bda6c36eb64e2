// The herd that's open, and the moves that can be made in it. Only this file can change the
// session, so hand.stet, outline.stet, longest.stet and sync.stet decide their parts and call it.
import router
import ../point { Point }
import ../puzzle/puzzle { deal }
import ../rules/board { Board }
import ../rules/pose { Pose }
import ../rules/survey
import ../rules/verdict { judge }
import ./grip { Hold }
import ./herds { Herd }
import ./hint_tally { HintTally }
import ./saved
import ./session { Session }

// This is kept for the whole visit, so that a win doesn't change where Back leads.
var default_herd = Herd.chapter(saved.progress.first_unsolved())

pub var herd = wanted_herd()
pub live puzzle = deal(@herd.recipe())
pub var session = session_as_left()
pub var moves_groups = false

pub live poses = @session.board.poses
pub live sighting = survey.look(@puzzle.bodies, @poses)
pub live verdict = judge(@sighting, @puzzle.strictness)

// An address may name no herd, or one that doesn't exist.
fn wanted_herd() -> Herd {
  Herd.from_code(router.query("herd") else "") else @default_herd
}

fn session_as_left() -> Session {
  Session(saved.board_or_start(@herd, @puzzle), hints: saved.hints(@herd))
}

task follow_address {
  restart on router.url

  if wanted_herd() == @herd { return }
  @herd = wanted_herd()
  take_up_save()
}

// Begins again from the save, with no drag and nothing to undo.
pub fn take_up_save() { @session = session_as_left() }

pub fn take_up_saved_hints() { @session.raise_hints_to(saved.hints(@herd)) }

// The zebras that move when the chosen one does.
pub fn movers() -> List<Bool> {
  (leaders, chosen) = (@verdict.leaders, @session.chosen)
  if @moves_groups {
    leaders.map(leader => leader == leaders[chosen])
  } else {
    @session.only_chosen()
  }
}

pub fn choose(zebra: Size) { @session.choose(zebra) }
pub fn choose_next() { @session.choose((@session.chosen + 1) % @poses.size) }
pub fn nudge(dx: Int, dy: Int) { @session.nudge(movers(), dx, dy) }
pub fn tilt_to(degrees: Int) { @session.turn_to(@puzzle, movers(), degrees, :pointing) }
pub fn flip() { @session.flip(@puzzle, movers()) }
pub fn place(pose: Pose) { @session.place(pose) }
pub fn bring_back(win: Board, hints: HintTally) { @session.bring_back(win, hints) }
pub fn undo() { @session.undo() }
pub fn redo() { @session.redo() }

pub fn begin_drag(pointer: Int, hold: Hold) { @session.grab(pointer, hold, movers()) }
pub fn drag_to(place: Point) { @session.drag_to(place) }
pub fn end_drag(take at_rest: Board) { @session.release(at_rest) }
pub fn cancel_drag() { @session.cancel() }

// A trackpad sends many turns of less than a degree.
pub fn tilt_by(degrees: Int) {
  if degrees == 0 { return }
  @session.turn_to(@puzzle, movers(), @session.pose().tilt + degrees, :stepping)
}

pub fn toggle_groups() {
  @moves_groups = not @moves_groups
  @session.end_tilts()
}

pub fn start_over() {
  @session.start_over(@puzzle.start_board())
  saved.start_over(@herd, @puzzle.start)
}
