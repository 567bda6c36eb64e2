// The page's state, and all that the player can do to it.
import router
import ../picture/hide { Hide }
import ../picture/scene { Scene, knob_place }
import ../point { Point }
import ../puzzle/group { Group }
import ../puzzle/hint { Hint, find, followed }
import ../puzzle/puzzle { Puzzle, deal }
import ../puzzle/settle { settle }
import ../rules/board { Board }
import ../rules/pose { Pose }
import ../rules/survey
import ../rules/verdict { judge }
import ./beast { checked }
import ./herds { Herd }
import ./hint_tally { HintTally }
import ./saved
import ./session { Session }

// How far outside a zebra a press still picks it up, since legs are thin and fingers aren't.
const press_slack = 14.0
const knob_pixels = 20.0

// A zebra that's dropped this near to its hint steps into it.
const hint_pull = 30.0

// This is kept for the whole visit, so that a win doesn't change where Back leads.
var default_herd = Herd.chapter(saved.progress.first_unsolved())

pub var herd = wanted_herd()
pub var puzzle = deal(@herd.recipe())
pub var hides = @puzzle.bodies.map(body => Hide(body))
pub var session = Session(as_left(@herd, @puzzle), hints: saved_hints())
pub var moves_groups = false

// A hint is only good while the other zebras stay where they were when it was asked for.
data Asked { hint: Hint, goal: List<Pose>, flags_before: List<Bool>, flags_after: List<Bool> }

var asked: Asked? = none
pub live hint = standing_hint()
pub live hidden_by_hint = flagged_by_hint()

pub live poses = @session.board.poses
pub live sighting = survey.look(@puzzle.bodies, @poses)
pub live verdict = judge(@sighting, @puzzle.strictness)

// These are apart, so that the beast isn't judged again at each save.
live kept_beast = saved.progress.of(@herd).longest
pub live longest = checked(@puzzle, @kept_beast)
pub live can_bring_back_longest = @longest is some(kept) and @session.can_bring_back(kept.poses)

pub live scene = Scene {
  plain: @puzzle.plain,
  poses: @poses,
  seams: @sighting.seams,
  strictness: @puzzle.strictness,
  verdict: @verdict,
  chosen: @session.chosen,
  movers: @session.turn(movers()).group.movers,
  hint: @hint,
}

// An address may name no herd, or one that doesn't exist.
fn wanted_herd() -> Herd {
  Herd.from_code(router.query("herd") else "") else @default_herd
}

task follow_address {
  restart on router.url

  if wanted_herd() != @herd { open(wanted_herd()) }
}

fn open(wanted: Herd) {
  @herd = wanted
  @puzzle = deal(wanted.recipe())
  @hides = @puzzle.bodies.map(body => Hide(body))
  @session = Session(as_left(@herd, @puzzle), hints: saved_hints())
  @asked = none
}

// It's none for a herd that has no moves saved, or whose save was edited by hand and doesn't fit.
fn as_saved(which: Herd, dealt: Puzzle) -> Board? {
  left = saved.progress.of(which).poses
  if left.size == dealt.start.size { Board.of(dealt.plain, left) } else { none }
}

fn as_left(which: Herd, dealt: Puzzle) -> Board { as_saved(which, dealt) else start_of(dealt) }

fn saved_hints() -> HintTally { saved.progress.of(@herd).hints }

// Another tab may be playing this herd too. Its moves replace the board here, along with any drag
// and all that could be undone, since each of those would be saved over them.
task follow_other_tabs {
  restart on saved.progress.of(@herd).poses

  board = as_saved(@herd, @puzzle) else return
  if board.poses != @poses { take_up(board) }
}

// The hints go down at another tab's Start over, which may move no zebra. They also go if the herd
// is forgotten, but then there's no board to take up, and this one keeps its hints.
task follow_other_hints {
  restart on saved_hints()

  hints = saved_hints()
  if hints.count >= @session.hints().count {
    @session.raise_hints_to(hints)
  } else if as_saved(@herd, @puzzle) is some(board) {
    take_up(board)
  }
}

fn take_up(board: Board) {
  hints = saved_hints()
  if hints.count < @session.hints().count { @asked = none }
  @session = Session(board, hints: hints)
}

// A drag isn't saved until it ends, since it may yet be canceled.
task save {
  run while not @session.is_dragging()
  restart on @herd, @poses

  if @poses != as_left(@herd, @puzzle).poses {
    saved.note(@herd, @puzzle, @poses, @verdict.is_win, @session.hints())
  } else if @verdict.is_win and @longest is none {
    // It was left won in an older save.
    saved.note_beast(@herd, @puzzle)
  }
}

fn start_of(dealt: Puzzle) -> Board {
  Board.of(dealt.plain, dealt.start) else panic("a puzzle starts on its plain")
}

pub fn zebra_at(place: Point) -> Size? {
  survey.zebra_at(place, @puzzle.bodies, @poses)
    else survey.zebra_at(place, @puzzle.bodies, @poses, slack: press_slack)
}

// `scale` is how many of the plain's units there are in a pixel.
pub fn is_on_knob(place: Point, scale: F64) -> Bool {
  (knob_place(@session.pose()) - place).length() <= knob_pixels * scale
}

// The zebras that move when the chosen one does.
fn movers() -> List<Bool> {
  (leaders, chosen) = (@verdict.leaders, @session.chosen)
  if @moves_groups {
    leaders.map(leader => leader == leaders[chosen])
  } else {
    @session.only_chosen()
  }
}

pub fn grab(pointer: Int, place: Point, scale: F64) {
  if is_on_knob(place, scale) {
    @session.grab(pointer, :knob(knob_place(@session.pose()) - place), movers())
  } else if zebra_at(place) is some(zebra) {
    @session.choose(zebra)
    @session.grab(pointer, :body(@session.pose().center() - place), movers())
  }
}

pub fn drag(pointer: Int, place: Point) {
  if not @session.is_held_by(pointer) { return }
  if @session.knob_tilt(place) is some(degrees) {
    tilt_to(degrees)
  } else {
    @session.drag_to(place)
  }
}

pub fn release(pointer: Int) {
  if not @session.is_held_by(pointer) { return }
  @session.release(resting_place())
  if @hint is none { @asked = none }
}

fn resting_place() -> Board {
  dragged = @session.dragged() else return @session.board
  drop = Group { board: @session.board, zebra: @session.chosen, movers: dragged }
  if @hint is some(hint)
      and drop.is_lone()
      and hint.zebra == @session.chosen
      and (hint.pose.center() - @session.pose().center()).length() <= hint_pull {
    var board = @session.board
    board.place(hint.zebra, hint.pose)
    return board
  }

  settle(@puzzle, drop)
}

pub fn lose_grip(pointer: Int) {
  if @session.is_held_by(pointer) { @session.cancel() }
}

pub fn cancel_drag() { @session.cancel() }
pub fn choose(zebra: Size) { @session.choose(zebra) }
pub fn choose_next() { @session.choose((@session.chosen + 1) % @poses.size) }
pub fn nudge(dx: Int, dy: Int) { @session.nudge(movers(), dx, dy) }
pub fn tilt_to(degrees: Int) { @session.turn_to(@puzzle, movers(), degrees, :pointing) }
pub fn flip() { @session.flip(@puzzle, movers()) }
pub fn undo() { @session.undo() }
pub fn redo() { @session.redo() }

// A trackpad sends many turns of less than a degree.
pub fn tilt_by(degrees: Int) {
  if degrees == 0 { return }
  @session.turn_to(@puzzle, movers(), @session.pose().tilt + degrees, :stepping)
}

pub fn toggle_groups() {
  @moves_groups = not @moves_groups
  @session.end_tilts()
}

pub fn start_over() {
  @session.start_over(start_of(@puzzle))
  @asked = none
  saved.start_over(@herd, @puzzle.start)
}

pub fn bring_back_longest() {
  kept = @longest else return
  win = Board.of(@puzzle.plain, kept.poses) else panic("a beast is on its plain")
  @session.bring_back(win, kept.hints)
}

fn standing_hint() -> Hint? {
  Asked { hint: found, goal, .. } = try @asked
  if @verdict.is_win or @poses == goal or followed(@poses, found) != goal { none } else { found }
}

// A zebra isn't the hint's doing if it was flagged when that was asked for, and still is.
fn flagged_by_hint() -> List<Size> {
  if @hint is none { return [] }
  Asked { flags_before, flags_after, .. } = @asked else return []
  List<Size>
    .filled_by(@poses.size, zebra => zebra)
    .filter(zebra => flags_after[zebra] and not (flags_before[zebra] and @verdict.flagged[zebra]))
}

// The first call shows where a zebra could go, and the second walks it there.
pub fn take_hint() {
  if @session.is_dragging() { return }
  if @hint is some(shown) {
    @session.choose(shown.zebra)
    @session.place(shown.pose)
    @asked = none
  } else if find(@puzzle, @poses) is some(found) {
    @session.choose(found.zebra)
    goal = followed(@poses, found)
    (flags_before, flags_after) = (@verdict.flagged, @puzzle.judge(goal).flagged)
    @asked = Asked { hint: found, goal, flags_before, flags_after }

    // The save has the last word on which try this is, since another tab may have begun one.
    saved.note_hint(@herd, @session.hints())
    @session.raise_hints_to(saved_hints())
  }
}
