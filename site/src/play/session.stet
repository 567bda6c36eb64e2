// One sitting at a puzzle. It makes the player's moves on the board, and keeps the drag, the tries
// and the steps to undo in line with them.
import ../point { Point }
import ../puzzle/closed_angles { ClosedAngles }
import ../puzzle/group { Group, Obstacle }
import ../puzzle/puzzle { Puzzle }
import ../puzzle/turn { Aim, Control, Turn }
import ../rules/board { Board }
import ../rules/pose { Pose }
import ./grip { Grip, Hold }
import ./hint_tally { HintTally }
import ./move_kind { MoveKind }
import ./tries { Tries }
import ./undo_log { Checkpoint, UndoLog }

pub type Session {
  pub readonly board: Board,
  pub readonly chosen: Size = 0,
  // Why the last flip or tilt stopped short.
  pub readonly obstacle: Obstacle? = none,
  tries: Tries,
  grip: Grip? = none,
  undo_log: UndoLog = UndoLog(),
  closed_angles: ClosedAngles = ClosedAngles(),
}

pub fn Session.new(take board: Board, hints: HintTally = HintTally {}) -> Session {
  Session { board, tries: Tries(hints) }
}

pub fn Session.pose(self) -> Pose { @board.poses[@chosen] }
pub fn Session.hints(self) -> HintTally { @tries.current }
pub fn Session.is_dragging(self) -> Bool { @grip is not none }

pub fn Session.can_undo(self) -> Bool { @dragged() is not none or @undo_log.can_undo() }
pub fn Session.can_redo(self) -> Bool { not @is_dragging() and @undo_log.can_redo() }

pub fn Session.can_bring_back(self, poses: [Pose]) -> Bool {
  not @is_dragging() and poses != @board.poses
}

fn Session.checkpoint(self, take board: Board) -> Checkpoint {
  Checkpoint { board, tries_ended: @tries.ended.size }
}

fn Session.end_run(edit self) {
  @obstacle = none
  @undo_log.end_run()
}

// In the middle of a drag, everything acts on what's being dragged, in place of these `movers`.
fn Session.moving(self, movers: [Bool]) -> [Bool] { @grip?.turn.group.movers else movers }

fn Session.group(self, movers: [Bool]) -> Group {
  Group { board: @board, zebra: @chosen, movers: @moving(movers) }
}

// The turn that's under way, or else the one that these `movers` would begin.
pub fn Session.turn(self, movers: [Bool]) -> Turn {
  if @grip is some(grip) { return grip.turn }
  if @undo_log.run is some(run) and run.kind is :tilt(turning) {
    return Turn(Group { board: run.before.board, zebra: @chosen, movers: turning })
  }

  Turn(@group(movers))
}

pub fn Session.end_tilts(edit self) {
  if @undo_log.run?.kind is some(:tilt(_)) { @end_run() }
  @obstacle = none
}

// A drag keeps its zebra until it ends.
pub fn Session.choose(edit self, zebra: Size) {
  if @is_dragging() or zebra == @chosen or zebra >= @board.poses.size { return }
  @chosen = zebra
  @end_run()
}

// A move in the middle of a drag, such as a turn of the wheel, is a part of that drag's step.
fn Session.move_to(edit self, take board: Board, take kind: MoveKind) {
  if board == @board { return }
  before = @checkpoint(replace(edit @board, board))
  @obstacle = none
  if edit @grip is some(grip) {
    grip.follow(kind, @board)
  } else {
    @undo_log.add(kind, before, @board)
  }
}

// The board as it would be with the chosen zebra in this pose.
fn Session.placed(self, pose: Pose) -> Board {
  var board = @board
  board.place(@chosen, pose)
  board
}

pub fn Session.nudge(edit self, movers: [Bool], dx: Int, dy: Int) {
  var board = @board
  board.slide(@moving(movers), dx, dy)
  @move_to(board, :slide)
}

fn Session.tilt_to(edit self, degrees: Int) {
  @move_to(@placed(@pose().tilted_to(degrees)), :tilt(@only_chosen()))
}

pub fn Session.turn_to(edit self, puzzle: Puzzle, movers: [Bool], asked: Int, control: Control) {
  turn = @turn(movers)

  // A lone zebra can't break up or run out of room, so there are no angles to judge. And unlike a
  // group, it stops at the steepest tilt without a word.
  if turn.group.is_lone() { return @tilt_to(asked) }
  aim = Aim { control, now: @pose().tilt, asked }
  if @closed_angles.find_open(puzzle, turn, aim) is some(board) {
    @move_to(board, :tilt(turn.group.movers))
  }

  @obstacle = turn.obstacle(puzzle, aim, @pose().tilt)
}

pub fn Session.flip(edit self, puzzle: Puzzle, movers: [Bool]) {
  group = @group(movers)

  // A lone zebra's flip can't be refused, so it's spared the slow judging that a group's needs.
  if group.is_lone() { return @place(@pose().flipped()) }
  match group.flipped(puzzle) {
    :open(board) => @move_to(board, :jump)
    :closed(why) => @obstacle = why
  }
}

pub fn Session.place(edit self, pose: Pose) { @move_to(@placed(pose), :jump) }

pub fn Session.raise_hints_to(edit self, hints: HintTally) { @tries.raise_to(hints) }

// Goes back to an earlier win in one step. Its hints come too, or it would earn a new try the star.
pub fn Session.bring_back(edit self, win: Board, hints: HintTally) {
  claim if old @is_dragging() or win.poses == old @board.poses {
    identical(self, old self)
  } else {
    @board == win and @tries.current.count == max(old @tries.current.count, hints.count)
  }

  if not @can_bring_back(win.poses) { return }
  @move_to(win, :jump)
  @raise_hints_to(hints)
}

// Begins a new try. If that moves no zebra it's no step, and it's undone with the step before it.
pub fn Session.start_over(edit self, start: Board) {
  @cancel()
  @end_run()
  if @board == start { @undo_log.forget_redo(@checkpoint(start)) } else { @move_to(start, :jump) }
  @tries.begin_next()
}

// A second finger is ignored while the first is down.
pub fn Session.grab(edit self, pointer: Int, take hold: Hold, movers: [Bool]) {
  if @is_dragging() { return }
  @grip = Grip { pointer, hold, before: @board, turn: Turn(@group(movers)) }
  @end_run()
}

pub fn Session.is_held_by(self, pointer: Int) -> Bool { @grip?.pointer == pointer }

// Slides whatever is held by its body, to follow the pointer.
pub fn Session.drag_to(edit self, place: Point) {
  grip = @grip else return
  (dx, dy) = grip.wanted_slide(place, @pose()) else return
  @nudge(grip.turn.group.movers, dx, dy)
}

pub fn Session.knob_tilt(self, place: Point) -> Int? { @grip?.wanted_tilt(place) }

pub fn Session.only_chosen(self) -> List<Bool> {
  List.filled_by(@board.poses.size, zebra => zebra == @chosen)
}

// Marks the zebras that are being dragged. It's none if nothing has moved, as in a mere click.
pub fn Session.dragged(self) -> List<Bool>? {
  grip = try @grip
  if grip.before == @board { none } else { grip.turn.group.movers }
}

// Ends a drag, with the herd where it has come to rest.
pub fn Session.release(edit self, take at_rest: Board) {
  grip = @grip.take() else return
  if at_rest != @board { @obstacle = none }
  @board = at_rest
  if @board != grip.before { @undo_log.add(:jump, @checkpoint(grip.before), @board) }
}

// Puts back whatever is being dragged.
pub fn Session.cancel(edit self) {
  grip = @grip.take() else return
  @board = grip.before
  @obstacle = none
}

// In the middle of a drag, it's that drag which is undone, unless it has moved nothing.
pub fn Session.undo(edit self) {
  // Joined tries have no fewer hints than any of them had, and none that was never taken.
  claim @tries.current.count >= old @tries.current.count
  claim every ended in (old @tries.ended)[@tries.ended.size..] {
    @tries.current.count >= ended.count
  }

  claim every taken: HintTally {
    if (old @tries.current).are_among(taken)
        and every ended in old @tries.ended { ended.are_among(taken) } {
      @tries.current.are_among(taken)
    }
  }

  has_dragged = @dragged() is not none
  @cancel()
  @end_run()
  if has_dragged { return }
  back = @undo_log.undo(@checkpoint(@board))
  @tries.join_back_to(back.tries_ended)
  @board = back.board
}

// Tries that an Undo has joined stay joined.
pub fn Session.redo(edit self) {
  @end_run()
  if not @can_redo() { return }
  ahead = @undo_log.redo(@checkpoint(copy @board))
  @board = ahead.board
}
