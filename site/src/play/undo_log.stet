// The steps that Undo and Redo go through.
import extra/undo { History }
import ../rules/board { Board }
import ./move_kind { MoveKind }

// What an Undo goes back to.
pub data Checkpoint { board: Board, tries_ended: Size }

// A run of slides or of tilts, such as presses of an arrow key, is undone as one step. It's only
// recorded when it ends, since it's no step at all if it comes back to where it began.
pub data Run { kind: MoveKind, before: Checkpoint }

pub type UndoLog { pub readonly run: Run? = none, history: History<Checkpoint> = History.new() }

pub fn UndoLog.new() -> UndoLog { UndoLog {} }

pub fn UndoLog.can_undo(self) -> Bool { @run is not none or @history.can_undo() }
pub fn UndoLog.can_redo(self) -> Bool { @run is none and @history.can_redo() }

pub fn UndoLog.end_run(edit self) {
  if @run.take() is some(run) { @history.record(run.before) }
}

// A jump is a step of its own. Any other move goes on with a run of its kind, or begins one.
pub fn UndoLog.add(edit self, take kind: MoveKind, take before: Checkpoint, after: Board) {
  if @run is some(run) and run.kind == kind {
    if after == run.before.board { @run = none }
    return
  }

  @end_run()
  if kind == :jump { @history.record(before) } else { @run = Run { kind, before } }
}

// These two return where to go from `now`, which is `now` itself if there's no step to take.
pub fn UndoLog.undo(edit self, take now: Checkpoint) -> Checkpoint {
  @end_run()
  @history.undo(edit now)
  now
}

pub fn UndoLog.redo(edit self, take now: Checkpoint) -> Checkpoint {
  @end_run()
  @history.redo(edit now)
  now
}

// A History forgets what could be redone when it records a step, so this records the last again.
pub fn UndoLog.forget_redo(edit self, take now: Checkpoint) {
  if @history.undo(edit now) { @history.record(now) } else { @history.clear() }
}
