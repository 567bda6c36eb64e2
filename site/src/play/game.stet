// The page's state, and all that the player can do to it.
import ../picture/hide { Hide }
import ../picture/scene { Scene }
import ../point { Point }
import ../puzzle/puzzle { Puzzle, Recipe, deal }
import ../rules/board { Board }
import ../rules/survey
import ../rules/verdict { judge }
import ./session { Session }

// How far outside a zebra a press still picks it up, since legs are thin and fingers aren't.
const press_slack = 14.0

pub var puzzle = deal(Recipe { size: 2, strictness: 55, seed: 1 })
pub var hides = @puzzle.bodies.map(body => Hide(body))
pub var session = Session(start_of(@puzzle))

pub live poses = @session.board.poses
pub live sighting = survey.look(@puzzle.bodies, @poses)
pub live verdict = judge(@sighting, @puzzle.strictness)

pub live scene = Scene {
  plain: @puzzle.plain,
  poses: @poses,
  seams: @sighting.seams,
  strictness: @puzzle.strictness,
  verdict: @verdict,
  chosen: @session.chosen,
}

fn start_of(dealt: Puzzle) -> Board {
  Board.of(dealt.plain, dealt.start) else panic("a puzzle starts on its plain")
}

pub fn zebra_at(place: Point) -> Size? {
  survey.zebra_at(place, @puzzle.bodies, @poses)
    else survey.zebra_at(place, @puzzle.bodies, @poses, slack: press_slack)
}

// The zebras that slide when the chosen one does.
fn movers() -> List<Bool> {
  List.filled_by(@poses.size, zebra => zebra == @session.chosen)
}

pub fn grab(pointer: Int, place: Point) {
  zebra = zebra_at(place) else return
  @session.choose(zebra)
  @session.grab(pointer, :body(@session.pose().center() - place, movers()))
}

pub fn drag(pointer: Int, place: Point) {
  if @session.is_held_by(pointer) { @session.drag_to(place) }
}

pub fn release(pointer: Int) {
  if @session.is_held_by(pointer) { @session.release() }
}

pub fn lose_grip(pointer: Int) {
  if @session.is_held_by(pointer) { @session.cancel() }
}
