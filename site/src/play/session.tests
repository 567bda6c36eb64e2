import random
import ../point { point }
import ../puzzle/samples { dealt, fragile, group_of, hinted }
import ../rules/pose { Plain }

const first = Pose { x: 200, y: 200 }
const only_first = [true, false]

fn start() -> Board {
  Board.of(Plain { width: 800, height: 500 }, [first, Pose { x: 500, y: 300 }]) else panic("no fit")
}

// One small step leads here from the start.
fn nudged() -> Board {
  var board = start()
  board.slide(only_first, 1, 0)
  board
}

// The first zebra is held 10 to the right of its middle, and has been dragged by (50, 30).
fn mid_drag() -> Session {
  var session = Session(start())
  session.grab(1, :body(point(-10.0, 0.0)), only_first)
  session.drag_to(point(230.0, 210.0))
  session.drag_to(point(260.0, 230.0))
  session
}

test "a drag is one step, along with a tilt that's made during it" {
  var session = mid_drag()
  session.tilt_to(10)
  session.release(session.board)
  expect session.pose() == Pose { x: 250, y: 230, tilt: 10 }
  session.undo()
  expect session.board == start() and not session.can_undo()
  session.redo()
  expect session.pose() == Pose { x: 250, y: 230, tilt: 10 }
}

test "a drag that's canceled or undone leaves nothing behind" {
  var session = mid_drag()
  if each(true, false) { session.cancel() } else { session.undo() }
  session.drag_to(point(400.0, 400.0))
  session.release(session.board)
  expect session.board == start() and not session.can_undo() and not session.can_redo()
}

test "a drag keeps its zebra and its pointer" {
  var session = mid_drag()
  session.choose(1)
  session.grab(2, :knob(point(0.0, 0.0)), [false, true])
  expect session.chosen == 0 and session.is_held_by(1) and not session.is_held_by(2)
}

test "a zebra that's dragged off the plain is under the pointer again when that comes back" {
  var session = mid_drag()
  session.drag_to(point(-900.0, 230.0))
  expect session.pose().x == 140
  session.drag_to(point(310.0, 230.0))
  expect session.pose().x == 300
}

test "the knob leans the zebra toward the pointer, as far as it can go" {
  var session = Session(start())
  session.grab(1, :knob(point(-15.0, 0.0)), only_first)
  for (x, y, tilt) in [(215.0, 100.0, 0), (251.0, 100.0, 20), (0.0, 200.0, -40)] {
    session.tilt_to(session.knob_tilt(point(x, y)) else panic("the knob is held"))
    expect session.pose().tilt == tilt
  }
}

test "a run of nudges is one step, until something else is done" {
  var session = Session(start())
  for _ in 0..3 { session.nudge(only_first, 1, 0) }
  for degrees in 1..=3 { session.tilt_to(degrees) }
  session.undo()
  expect session.pose() == Pose { x: 203, y: 200 }
  session.nudge(only_first, 1, 0)
  session.undo()
  expect session.pose() == Pose { x: 203, y: 200 }
  session.undo()
  expect session.board == start()
}

type Step =
  | choose(Bool)
  | nudge(i8, i8)
  | tilt(i8)
  | flip
  | grab
  | drag(i16, i16)
  | release
  | cancel
  | undo
  | redo
  | start_over
  | hint
  | bring_back

fn take_step(edit session: Session, step: Step) {
  movers = [session.chosen == 0, session.chosen == 1]
  match step {
    :choose(is_second) => session.choose(if is_second { 1 } else { 0 })
    :nudge(dx, dy) => session.nudge(movers, dx, dy)
    :tilt(degrees) => session.tilt_to(degrees)
    :flip => session.place(session.pose().flipped())
    :grab => session.grab(1, :body(point(0.0, 0.0)), movers)
    :drag(x, y) => session.drag_to(point(F64(x), F64(y)))
    :release => session.release(session.board)
    :cancel => session.cancel()
    :undo => session.undo()
    :redo => session.redo()
    :start_over => session.start_over(start())
    :hint => session.raise_hints_to(session.hints().with_one_more())
    :bring_back => session.bring_back(nudged(), HintTally {})
  }
}

test "whatever is done, undoing it all goes back to the start" (steps: List<Step>) {
  var session = Session(start())
  for step in steps { take_step(edit session, step) }

  while session.is_dragging() or session.can_undo() { session.undo() }
  expect session.board == start()
}

// Undo as a person would put it: a list of boards, and a place in that list.
data Timeline { boards: List<Board>, at: Size = 0, run: Text = "", before_run: List<Board> = [] }

// A step that's of the same `run` as the last one, such as another nudge, takes its place. If the
// run is back where it began, it's as if it had never been.
fn Timeline.step_to(edit self, board: Board, run: Str = "") {
  if board == @boards[@at] { return }
  if run == "" or run != @run {
    @before_run = @boards
    @at += 1
  } else if board == @boards[@at - 1] {
    self = Timeline { boards: @before_run, at: @at - 1 }
    return
  }

  @boards.truncate(@at)
  @boards.push(board)
  @run = run
}

test "undo and redo go through just the boards that a plain list has" (steps: List<Step>) {
  var session = Session(start()), line = Timeline { boards: [start()] }, is_held = false
  for step in steps {
    (chosen, had_dragged) = (session.chosen, session.board != line.boards[line.at])
    take_step(edit session, step)
    match step {
      :nudge(_, _) if not is_held => line.step_to(session.board, run: "nudges")
      :tilt(_) if not is_held => line.step_to(session.board, run: "tilts")
      :flip if not is_held => line.step_to(session.board)
      :bring_back if not is_held => line.step_to(nudged())
      :release if is_held => line.step_to(session.board)
      :start_over => {
        line.step_to(start())
        line.boards.truncate(line.at + 1)
      }
      :undo if not had_dragged => line.at = max(line.at - 1, 0)
      :redo if not is_held => line.at = min(line.at + 1, line.boards.size - 1)
      else => {}
    }

    if step is :grab | :undo | :redo | :start_over or session.chosen != chosen { line.run = "" }
    if step is :grab { is_held = true }
    if step is :release | :cancel | :undo | :start_over { is_held = false }

    expect session.is_dragging() == is_held
    expect is_held or session.board == line.boards[line.at]
    expect session.can_undo() == (line.at > 0 or session.board != line.boards[line.at])
    expect session.can_redo() == (not is_held and line.at < line.boards.size - 1)
  }
}

// These are few and small, so that one often takes back another.
const small_steps: List<Step> = [
  :choose(false), :choose(true), :nudge(-1, 0), :nudge(1, 0), :tilt(0), :tilt(1), :flip, :grab,
  :drag(200, 200), :drag(201, 200), :release, :cancel, :undo, :redo, :start_over, :bring_back,
]

fn expect_true_buttons(session: Session) {
  var undone = session, redone = session
  undone.undo()
  redone.redo()
  expect session.can_undo() == (undone.board != session.board)
  expect session.can_redo() == (redone.board != session.board)
}

fn try_all_steps(session: Session, depth: Int) {
  expect_true_buttons(session)
  if depth == 0 { return }
  for step in small_steps {
    var next = session
    take_step(edit next, step)
    try_all_steps(next, depth - 1)
  }
}

test "Undo and Redo are enabled just when they'd change the board, after any four steps" {
  try_all_steps(Session(start()), 4)
}

test "Undo and Redo are enabled just when they'd change the board, in a long game" (picks: [u8]) {
  var session = Session(start())
  for pick in picks {
    take_step(edit session, small_steps[pick % small_steps.size])
    expect_true_buttons(session)
  }
}

type Play = flip | hint | undo | redo | start_over | keep_beast | bring_back

// The tries as a person would count them. Each but the first began at some place in the list of
// boards, and is joined to the one before it when Undo goes back past that place. The hints are
// numbered in the order in which they were taken.
data Try { began_at: Int, hints: List<Int> = [] }

// Adds the oldest of the other hints that it lacks, until it has this many.
fn Try.fill_from(edit self, others: [Int], most: Int) {
  for hint in others.sorted() {
    if @hints.size < most and not @hints.has(hint) { @hints.push(hint) }
  }
}

fn expect_each_hint_counted_once(plays: [Play]) {
  var session = Session(start()), at = 0, taken = 0
  var tries: List<Try> = [Try { began_at: 0 }]
  var beast = session.hints(), beast_hints = List<Int>()
  for play in plays {
    before = session.board
    match play {
      :flip => take_step(edit session, :flip)
      :hint => take_step(edit session, :hint)
      :undo => session.undo()
      :redo => session.redo()
      :start_over => session.start_over(start())
      :keep_beast => beast = session.hints()
      :bring_back => session.bring_back(nudged(), beast)
    }

    if session.board != before {
      at += if play == :undo { -1 } else { 1 }
    }

    edit current = tries[tries.size - 1]
    match play {
      :hint => {
        current.hints.push(taken)
        taken += 1
      }
      :keep_beast => beast_hints = current.hints
      :bring_back if before != nudged() => current.fill_from(beast_hints, beast_hints.size)
      :start_over => tries.push(Try { began_at: at })
      else => {}
    }

    while tries[tries.size - 1].began_at > at {
      joined = tries.remove(tries.size - 1)
      tries[tries.size - 1].fill_from(joined.hints, taken)
    }

    expect session.hints().count <= taken
    expect session.hints().count == tries[tries.size - 1].hints.size
    expect play != :start_over or not session.can_redo()
  }
}

test "a try has its own hints, a beast's, and those of each try that's joined to it" (
  plays: [Play],
) {
  expect_each_hint_counted_once(plays)
}

test "so it has in long games, which begin with a hinted beast" {
  var rng = random.new(0)
  for _ in 0..300 {
    plays = List.filled_by(40, _ => Play.all[rng.below(Play.all.size)])
    expect_each_hint_counted_once([Play.hint, :hint, :flip, :keep_beast] + plays)
  }
}

const zara_and_ziggy = [true, false, true]

// Ziggy is chosen, and has merged with Zara.
fn with_a_group(puzzle: Puzzle) -> Session {
  var session = Session(group_of(puzzle, hinted, 2).board)
  session.choose(2)
  session
}

test "a run of tilts keeps the group that it began with, whoever joins it or leaves" {
  puzzle = dealt(:crowd)
  var session = with_a_group(puzzle), steady = with_a_group(puzzle)
  first_movers = each(zara_and_ziggy, [false, false, true])
  for (movers, tilt) in [(first_movers, 3), ([true, true, true], 8), ([false, false, true], 12)] {
    session.turn_to(puzzle, movers, tilt, :pointing)
    steady.turn_to(puzzle, first_movers, tilt, :pointing)
    expect session.board == steady.board and session.board.poses[1] == hinted[1]
  }

  session.undo()
  expect session.board.poses == hinted and not session.can_undo()
}

test "tilts in a shaky drag add up no rounding, and are one step with it" {
  puzzle = dealt(:crowd)
  var session = with_a_group(puzzle)
  session.grab(1, :body(point(0.0, 0.0)), zara_and_ziggy)
  for tilt in [-5, -4, -3, -2, 5, 11, -6] {
    session.drag_to(point(400.0 + F64(tilt), 300.0))
    session.turn_to(puzzle, session.only_chosen(), tilt, :stepping)
    expect session.pose() == Pose { ..hinted[2], x: i32(400 + tilt), y: 300, tilt }
  }

  session.release(session.board)
  expect session.board.poses[0] == Pose { x: 258, y: 302 }
  session.undo()
  expect session.board.poses == hinted and not session.can_undo()
}

test "whatever is done to a group, it stays merged, nobody else stirs, and it can all be undone" {
  puzzle = dealt(:crowd)
  var rng = random.new(each(0..8)), session = with_a_group(puzzle)
  for _ in 0..150 {
    place = point(F64(rng.below(840)), F64(rng.below(560)))
    match rng.below(10) {
      0 => session.flip(puzzle, zara_and_ziggy)
      1 => session.nudge(zara_and_ziggy, rng.between(-90, 90), rng.between(-90, 90))
      2 => session.grab(1, :body(point(0.0, 0.0)), zara_and_ziggy)
      3 => session.drag_to(place)
      4 => session.release(session.board)
      5 => session.choose(2 * rng.below(2))
      6 => session.undo()
      else => {
        session.turn_to(puzzle, zara_and_ziggy, rng.between(-50, 50), Control.all[rng.below(2)])
      }
    }

    [zara, zeke, ziggy] = session.board.poses else panic("not three")
    expect zeke == hinted[1]
    expect puzzle.judge([zara, Pose { x: -999, y: -999 }, ziggy]).leaders == [0, 1, 0]
    expect_true_buttons(session)
  }

  while session.is_dragging() or session.can_undo() { session.undo() }
  expect session.board.poses == hinted
}

test "the angles that were ruled out for one turn aren't held against another" {
  puzzle = dealt(:crowd)
  var rng = random.new(each(0..4)), session = Session(group_of(puzzle, fragile, 0).board)
  for _ in 0..100 {
    if rng.chance(0.2) { session.end_tilts() }
    if rng.chance(0.1) { session.flip(puzzle, [true, true, false]) }
    var forgetful = Session { ..session, closed_angles: ClosedAngles() }
    (asked, control) = (rng.between(-40, 40), Control.all[rng.below(2)])
    session.turn_to(puzzle, [true, true, false], asked, control)
    forgetful.turn_to(puzzle, [true, true, false], asked, control)
    expect session.board == forgetful.board and session.obstacle == forgetful.obstacle
  }
}
