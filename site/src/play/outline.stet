// The outline that a hint puts on the plain, and how long it lasts.
//
// It shows while the other zebras stand where they did when it was asked for, unless its own has
// reached it or the herd is won. So an Undo can bring it back, until it's ended in one of two ways:
// - Its try ends, at a Start over in any tab, or another herd is opened.
// - A zebra is put down, by hand or by Walk there, and that leaves the outline out of sight.
import ../puzzle/hint { Hint, find, followed }
import ../rules/pose { Pose }
import ./game
import ./herds { Herd }
import ./saved

// `goal` is where the herd will stand once the hint has been followed.
data Asked { hint: Hint, goal: List<Pose>, flags_before: List<Bool>, flags_after: List<Bool> }

var asked: Asked? = none
var last_seen = herd_and_hints()

// The hint whose outline shows, and the zebras that it would get flagged.
pub live hint = showing_hint()
pub live hidden_zebras = flagged_by_hint()

fn showing_hint() -> Hint? {
  Asked { hint: found, goal, .. } = try @asked
  is_done = game.verdict.is_win or game.poses == goal
  if is_done or followed(game.poses, found) != goal { none } else { found }
}

fn herd_and_hints() -> (Herd, Int) { (game.herd, game.session.hints().count) }

// A try that has an outline has had a hint, and only a Start over takes that count down.
task end_with_its_try {
  restart on herd_and_hints()

  (herd, hints) = replace(edit @last_seen, herd_and_hints())
  if game.herd != herd or game.session.hints().count < hints { @asked = none }
}

pub fn notice_put_down() {
  if @hint is none { @asked = none }
}

// A zebra isn't the hint's doing if it was flagged when that was asked for, and still is.
fn flagged_by_hint() -> List<Size> {
  if @hint is none { return [] }
  Asked { flags_before, flags_after, .. } = @asked else return []
  flags_now = game.verdict.flagged
  List<Size>
    .filled_by(game.poses.size, zebra => zebra)
    .filter(zebra => flags_after[zebra] and not (flags_before[zebra] and flags_now[zebra]))
}

// The first call shows where a zebra could go, and the second walks it there.
pub fn take_hint() {
  if game.session.is_dragging() { return }
  if @hint is some(shown) {
    game.choose(shown.zebra)
    game.place(shown.pose)
    notice_put_down()
  } else if find(game.puzzle, game.poses) is some(found) {
    game.choose(found.zebra)
    goal = followed(game.poses, found)
    (flags_before, flags_after) = (game.verdict.flagged, game.puzzle.judge(goal).flagged)
    @asked = Asked { hint: found, goal, flags_before, flags_after }

    // The save has the last word on which try this is, since another tab may have begun one.
    saved.note_hint(game.herd, game.session.hints())
    game.take_up_saved_hints()
  }
}
