// What a pointer picks up on the plain, and where that comes to rest.
import ../picture/scene { knob_place }
import ../point { Point }
import ../puzzle/group { Group }
import ../puzzle/settle { settle }
import ../rules/board { Board }
import ../rules/survey
import ./game
import ./outline

// How far outside a zebra a press still picks it up, since legs are thin and fingers aren't.
const press_slack = 14.0
const knob_pixels = 20.0

// A zebra that's dropped this near to its hint steps into it.
const hint_pull = 30.0

pub fn zebra_at(place: Point) -> Size? {
  survey.zebra_at(place, game.puzzle.bodies, game.poses)
    else survey.zebra_at(place, game.puzzle.bodies, game.poses, slack: press_slack)
}

// `scale` is how many of the plain's units there are in a pixel.
pub fn is_on_knob(place: Point, scale: F64) -> Bool {
  (knob_place(game.session.pose()) - place).length() <= knob_pixels * scale
}

pub fn grab(pointer: Int, place: Point, scale: F64) {
  if is_on_knob(place, scale) {
    game.begin_drag(pointer, :knob(knob_place(game.session.pose()) - place))
  } else if zebra_at(place) is some(zebra) {
    game.choose(zebra)
    game.begin_drag(pointer, :body(game.session.pose().center() - place))
  }
}

pub fn drag(pointer: Int, place: Point) {
  if not game.session.is_held_by(pointer) { return }
  if game.session.knob_tilt(place) is some(degrees) {
    game.tilt_to(degrees)
  } else {
    game.drag_to(place)
  }
}

pub fn release(pointer: Int) {
  if not game.session.is_held_by(pointer) { return }
  game.end_drag(resting_place())
  outline.notice_put_down()
}

pub fn lose_grip(pointer: Int) {
  if game.session.is_held_by(pointer) { game.cancel_drag() }
}

fn resting_place() -> Board {
  movers = game.session.dragged() else return game.session.board
  drop = Group { board: game.session.board, zebra: game.session.chosen, movers }
  if outline.hint is some(hint)
      and drop.is_lone()
      and hint.zebra == drop.zebra
      and (hint.pose.center() - drop.pose().center()).length() <= hint_pull {
    var board = drop.board
    board.place(hint.zebra, hint.pose)
    return board
  }

  settle(game.puzzle, drop)
}
