// What both canvases paint.
import ../picture/hide { Hide }
import ../picture/scene { Scene }
import ../play/game
import ../play/outline

pub live scene = Scene {
  plain: game.puzzle.plain,
  poses: game.poses,
  seams: game.sighting.seams,
  strictness: game.puzzle.strictness,
  verdict: game.verdict,
  chosen: game.session.chosen,
  movers: game.session.turn(game.movers()).group.movers,
  hint: outline.hint,
}

// Only the browser can make these, so they can't be a live value.
pub var hides: List<Hide> = []

task make_hides {
  restart on game.herd

  @hides = game.puzzle.bodies.map(body => Hide(body))
}
