// One sitting at a puzzle: the board, the zebra that's chosen, the drag that's under way, this
// try's hints, and what can be undone.
import extra/undo { History }
import ../point { Point, point }
import ../puzzle/closed_angles { ClosedAngles }
import ../puzzle/group { Group, Obstacle }
import ../puzzle/puzzle { Puzzle }
import ../puzzle/turn { Aim, Control, Turn }
import ../rules/board { Board }
import ../rules/pose { Pose }
import ./hint_tally { HintTally }
import ./tries { Tries }

// `offset` goes from the pointer to the middle of the zebra, or of its knob.
pub type Hold = body(offset: Point) | knob(offset: Point)

// `turn` has the group that's being dragged, and is what any tilt in this drag is worked out from.
data Grip { pointer: Int, hold: Hold, before: Board, turn: Turn }

// A run of small changes of one kind, such as presses of an arrow key, is undone as one step. It's
// only recorded when it ends, since it's no step at all if it comes back to where it began.
type RunKind = sliding | tilting(movers: List<Bool>)
data Run { kind: RunKind, before: Board }

// What an Undo goes back to.
data Checkpoint { board: Board, tries_ended: Size }

pub type Session {
  pub readonly board: Board,
  pub readonly chosen: Size = 0,
  // Why the last flip or tilt stopped short.
  pub readonly obstacle: Obstacle? = none,
  tries: Tries,
  grip: Grip? = none,
  run: Run? = none,
  closed_angles: ClosedAngles = ClosedAngles(),
  history: History<Checkpoint> = History.new(),
}

pub fn Session.new(take board: Board, hints: HintTally = HintTally {}) -> Session {
  Session { board, tries: Tries(hints) }
}

pub fn Session.pose(self) -> Pose { @board.poses[@chosen] }
pub fn Session.hints(self) -> HintTally { @tries.current }
pub fn Session.is_dragging(self) -> Bool { @grip is not none }

pub fn Session.can_undo(self) -> Bool {
  @dragged() is not none or @run is not none or @history.can_undo()
}

pub fn Session.can_redo(self) -> Bool {
  not @is_dragging() and @run is none and @history.can_redo()
}

pub fn Session.can_bring_back(self, poses: [Pose]) -> Bool {
  not @is_dragging() and poses != @board.poses
}

fn Session.checkpoint(self) -> Checkpoint {
  Checkpoint { board: @board, tries_ended: @tries.ended.size }
}

fn Session.record(edit self, take before: Board) {
  @history.record(Checkpoint { board: before, tries_ended: @tries.ended.size })
}

fn Session.end_run(edit self) {
  @obstacle = none
  if @run.take() is some(run) { @record(run.before) }
}

// In the middle of a drag, everything acts on what's being dragged, in place of these `movers`.
fn Session.group(self, movers: [Bool]) -> Group {
  Group { board: @board, zebra: @chosen, movers: @grip?.turn.group.movers else movers }
}

// The turn that's under way, or else the one that these `movers` would begin.
pub fn Session.turn(self, movers: [Bool]) -> Turn {
  if @grip is some(grip) { return grip.turn }
  if @run is some(run) and run.kind is :tilting(turning) {
    return Turn(Group { board: run.before, zebra: @chosen, movers: turning })
  }

  Turn(@group(movers))
}

pub fn Session.end_tilts(edit self) {
  if @run?.kind is some(:tilting(_)) { @end_run() }
  @obstacle = none
}

// A drag keeps its zebra until it ends.
pub fn Session.choose(edit self, zebra: Size) {
  if @is_dragging() or zebra == @chosen or zebra >= @board.poses.size { return }
  @chosen = zebra
  @end_run()
}

// A change in the middle of a drag, such as a turn of the wheel, is a part of that drag's step.
fn Session.change(edit self, make_change: fn(edit Board), run: RunKind? = none) {
  before = @board
  make_change(edit @board)
  if @board == before { return }
  @obstacle = none
  if @grip is some(grip) {
    // The turn goes along with a slide, and begins afresh after a flip.
    turn = match run {
      some(:tilting(_)) => grip.turn
      some(:sliding) => Turn { ..grip.turn, x: @pose().x, y: @pose().y }
      none => Turn(Group { ..grip.turn.group, board: @board })
    }

    @grip = Grip { ..grip, turn }
    return
  }

  if @run is some(under_way) and under_way.kind == run {
    if @board == under_way.before { @run = none }
    return
  }

  @end_run()
  if run is some(kind) { @run = Run { kind, before } } else { @record(before) }
}

pub fn Session.nudge(edit self, movers: [Bool], dx: Int, dy: Int) {
  group = @group(movers)
  @change(it => it.slide(group.movers, dx, dy), run: :sliding)
}

fn Session.tilt_to(edit self, degrees: Int) {
  (zebra, pose) = (@chosen, @pose().tilted_to(degrees))
  @change(it => it.place(zebra, pose), run: :tilting(@only_chosen()))
}

pub fn Session.turn_to(edit self, puzzle: Puzzle, movers: [Bool], asked: Int, control: Control) {
  turn = @turn(movers)

  // A lone zebra can't break up or run out of room, so there are no angles to judge. And unlike a
  // group, it stops at the steepest tilt without a word.
  if turn.group.is_lone() { return @tilt_to(asked) }
  aim = Aim { control, now: @pose().tilt, asked }
  if @closed_angles.find_open(puzzle, turn, aim) is some(board) {
    @change(it => it = board, run: :tilting(turn.group.movers))
  }

  @obstacle = turn.obstacle(puzzle, aim, @pose().tilt)
}

pub fn Session.flip(edit self, puzzle: Puzzle, movers: [Bool]) {
  group = @group(movers)

  // A lone zebra's flip can't be refused, so it's spared the slow judging that a group's needs.
  if group.is_lone() { return @place(@pose().flipped()) }
  match group.flipped(puzzle) {
    :open(board) => @change(it => it = board)
    :closed(why) => @obstacle = why
  }
}

pub fn Session.place(edit self, pose: Pose) {
  zebra = @chosen
  @change(it => it.place(zebra, pose))
}

pub fn Session.raise_hints_to(edit self, hints: HintTally) { @tries.raise_to(hints) }

// Goes back to an earlier win in one step. Its hints come too, or it would earn a new try the star.
pub fn Session.bring_back(edit self, win: Board, hints: HintTally) {
  claim if old @is_dragging() or win.poses == old @board.poses {
    identical(self, old self)
  } else {
    @board == win and @tries.current.count == max(old @tries.current.count, hints.count)
  }

  if not @can_bring_back(win.poses) { return }
  @change(it => it = win)
  @raise_hints_to(hints)
}

// Begins a new try. If that moves no zebra it's no step, and it's undone with the step before it.
pub fn Session.start_over(edit self, start: Board) {
  @cancel()
  @end_run()
  if @board == start { @forget_redo() } else { @change(it => it = start) }
  @tries.begin_next()
}

// A History forgets what could be redone when it records a step, so this records the last again.
fn Session.forget_redo(edit self) {
  var last = @checkpoint()
  if @history.undo(edit last) { @history.record(last) } else { @history.clear() }
}

// A second finger is ignored while the first is down.
pub fn Session.grab(edit self, pointer: Int, take hold: Hold, movers: [Bool]) {
  if @is_dragging() { return }
  @grip = Grip { pointer, hold, before: @board, turn: Turn(@group(movers)) }
  @end_run()
}

pub fn Session.is_held_by(self, pointer: Int) -> Bool { @grip?.pointer == pointer }

// Slides whatever is held by its body, to follow the pointer.
pub fn Session.drag_to(edit self, place: Point) {
  grip = @grip else return
  :body(offset) = grip.hold else return
  way = place - @pose().center() + offset
  @nudge(grip.turn.group.movers, way.x.round().to_int_clamped(), way.y.round().to_int_clamped())
}

// The tilt that the pointer asks for, if it holds the knob. It's measured from the turn's own
// middle, so a group that slides in from an edge doesn't change it.
pub fn Session.knob_tilt(self, place: Point) -> Int? {
  grip = try @grip
  :knob(offset) = grip.hold else return none
  stalk = place - point(F64(grip.turn.x), F64(grip.turn.y)) + offset
  stalk.x.atan2(-stalk.y).to_degrees().round().to_int_clamped()
}

pub fn Session.only_chosen(self) -> List<Bool> {
  List.filled_by(@board.poses.size, zebra => zebra == @chosen)
}

// Marks the zebras that are being dragged. It's none if nothing has moved, as in a mere click.
pub fn Session.dragged(self) -> List<Bool>? {
  grip = try @grip
  if grip.before == @board { none } else { grip.turn.group.movers }
}

// Ends a drag, with the herd where it has come to rest.
pub fn Session.release(edit self, take at_rest: Board) {
  grip = @grip.take() else return
  if at_rest != @board { @obstacle = none }
  @board = at_rest
  if @board != grip.before { @record(grip.before) }
}

// Puts back whatever is being dragged.
pub fn Session.cancel(edit self) {
  grip = @grip.take() else return
  @board = grip.before
  @obstacle = none
}

// In the middle of a drag, it's that drag which is undone, unless it has moved nothing.
pub fn Session.undo(edit self) {
  // Joined tries have no fewer hints than any of them had, and none that was never taken.
  claim @tries.current.count >= old @tries.current.count
  claim every ended in (old @tries.ended)[@tries.ended.size..] {
    @tries.current.count >= ended.count
  }

  claim every taken: HintTally {
    if (old @tries.current).are_among(taken)
        and every ended in old @tries.ended { ended.are_among(taken) } {
      @tries.current.are_among(taken)
    }
  }

  has_dragged = @dragged() is not none
  @cancel()
  @end_run()
  if has_dragged { return }
  var back = @checkpoint()
  @history.undo(edit back)
  @tries.join_back_to(back.tries_ended)
  @board = back.board
}

// Tries that an Undo has joined stay joined.
pub fn Session.redo(edit self) {
  @end_run()
  if not @can_redo() { return }
  var ahead = @checkpoint()
  @history.redo(edit ahead)
  @board = ahead.board
}
