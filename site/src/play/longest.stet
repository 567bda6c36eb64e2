// The longest beast of the herd that's open.
import ../rules/board { Board }
import ./beast { checked }
import ./game
import ./saved

// These are apart, so that the beast isn't judged again at each save.
live kept = saved.progress.of(game.herd).longest
pub live beast = checked(game.puzzle, @kept)

pub live can_bring_back = @beast is some(found) and game.session.can_bring_back(found.poses)

pub fn bring_back() {
  found = @beast else return
  win = Board.of(game.puzzle.plain, found.poses) else panic("a beast is on its plain")
  game.bring_back(win, found.hints)
}
