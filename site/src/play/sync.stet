// Keeps the game and the save in step: it saves this tab's moves, and follows other tabs'.
import ./game
import ./longest
import ./saved

// Another tab may be playing this herd too. Its moves replace the board here, along with any drag
// and all that could be undone, since each of those would be saved over them.
task follow_other_moves {
  restart on saved.progress.of(game.herd).poses

  board = saved.board(game.herd, game.puzzle) else return
  if board.poses != game.poses { game.take_up_save() }
}

// The hints go down at another tab's Start over, which may move no zebra. They also go if the herd
// is forgotten, but then there's no board to take up, and this one keeps its hints.
task follow_other_hints {
  restart on saved.hints(game.herd)

  if saved.hints(game.herd).count >= game.session.hints().count {
    game.take_up_saved_hints()
  } else if saved.board(game.herd, game.puzzle) is not none {
    game.take_up_save()
  }
}

// A drag isn't saved until it ends, since it may yet be canceled.
task save {
  run while not game.session.is_dragging()
  restart on game.herd, game.poses

  if game.poses != saved.board_or_start(game.herd, game.puzzle).poses {
    saved.note(game.herd, game.puzzle, game.poses, game.verdict.is_win, game.session.hints())
  } else if game.verdict.is_win and longest.beast is none {
    // It was left won in an older save.
    saved.note_beast(game.herd, game.puzzle)
  }
}
