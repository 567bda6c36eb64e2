// Keeps the player's progress in the browser.
import storage
import ../rules/pose { Pose }
import ./herds { Herd }
import ./progress { Progress }

live slot = storage.slot("progress", Progress(), from_text: Progress.read)
pub live progress = @slot.value

pub fn note(herd: Herd, poses: [Pose], is_win: Bool, hints: Int) {
  (which, where_now) = (copy herd, poses.map(pose => pose))
  @slot.change(it => it.note(which, where_now, is_win, hints: hints))
}

pub fn note_hint(herd: Herd) {
  which = copy herd
  @slot.change(it => it.note_hint(which))
}

pub fn start_over(herd: Herd, start: [Pose]) {
  (which, where_now) = (copy herd, start.map(pose => pose))
  @slot.change(it => it.start_over(which, where_now))
}
