// The page's state, and all that the player can do to it.
import router
import ../picture/scene { knob_place }
import ../point { Point }
import ../puzzle/group { Group }
import ../puzzle/hint { Hint, find, followed }
import ../puzzle/puzzle { deal }
import ../puzzle/settle { settle }
import ../rules/board { Board }
import ../rules/pose { Pose }
import ../rules/survey
import ../rules/verdict { judge }
import ./beast { checked }
import ./herds { Herd }
import ./saved
import ./session { Session }

// How far outside a zebra a press still picks it up, since legs are thin and fingers aren't.
const press_slack = 14.0
const knob_pixels = 20.0

// A zebra that's dropped this near to its hint steps into it.
const hint_pull = 30.0

// This is kept for the whole visit, so that a win doesn't change where Back leads.
var default_herd = Herd.chapter(saved.progress.first_unsolved())

pub var herd = wanted_herd()
pub live puzzle = deal(@herd.recipe())
pub var session = session_as_left()
pub var moves_groups = false

// A hint is only good while the other zebras stay where they were when it was asked for.
data Asked { hint: Hint, goal: List<Pose>, flags_before: List<Bool>, flags_after: List<Bool> }

var asked: Asked? = none
pub live hint = standing_hint()
pub live hidden_by_hint = flagged_by_hint()

pub live poses = @session.board.poses
pub live sighting = survey.look(@puzzle.bodies, @poses)
pub live verdict = judge(@sighting, @puzzle.strictness)

// These are apart, so that the beast isn't judged again at each save.
live kept_beast = saved.progress.of(@herd).longest
pub live longest = checked(@puzzle, @kept_beast)
pub live can_bring_back_longest = @longest is some(kept) and @session.can_bring_back(kept.poses)

// An address may name no herd, or one that doesn't exist.
fn wanted_herd() -> Herd {
  Herd.from_code(router.query("herd") else "") else @default_herd
}

fn session_as_left() -> Session {
  Session(saved.board_or_start(@herd, @puzzle), hints: saved.hints(@herd))
}

task follow_address {
  restart on router.url

  if wanted_herd() == @herd { return }
  @herd = wanted_herd()
  @session = session_as_left()
  @asked = none
}

// Begins again from the save, with no drag and nothing to undo.
pub fn take_up_save() {
  if saved.hints(@herd).count < @session.hints().count { @asked = none }
  @session = session_as_left()
}

pub fn take_up_saved_hints() { @session.raise_hints_to(saved.hints(@herd)) }

pub fn zebra_at(place: Point) -> Size? {
  survey.zebra_at(place, @puzzle.bodies, @poses)
    else survey.zebra_at(place, @puzzle.bodies, @poses, slack: press_slack)
}

// `scale` is how many of the plain's units there are in a pixel.
pub fn is_on_knob(place: Point, scale: F64) -> Bool {
  (knob_place(@session.pose()) - place).length() <= knob_pixels * scale
}

// The zebras that move when the chosen one does.
pub fn movers() -> List<Bool> {
  (leaders, chosen) = (@verdict.leaders, @session.chosen)
  if @moves_groups {
    leaders.map(leader => leader == leaders[chosen])
  } else {
    @session.only_chosen()
  }
}

pub fn grab(pointer: Int, place: Point, scale: F64) {
  if is_on_knob(place, scale) {
    @session.grab(pointer, :knob(knob_place(@session.pose()) - place), movers())
  } else if zebra_at(place) is some(zebra) {
    @session.choose(zebra)
    @session.grab(pointer, :body(@session.pose().center() - place), movers())
  }
}

pub fn drag(pointer: Int, place: Point) {
  if not @session.is_held_by(pointer) { return }
  if @session.knob_tilt(place) is some(degrees) {
    tilt_to(degrees)
  } else {
    @session.drag_to(place)
  }
}

pub fn release(pointer: Int) {
  if not @session.is_held_by(pointer) { return }
  @session.release(resting_place())
  if @hint is none { @asked = none }
}

fn resting_place() -> Board {
  dragged = @session.dragged() else return @session.board
  drop = Group { board: @session.board, zebra: @session.chosen, movers: dragged }
  if @hint is some(hint)
      and drop.is_lone()
      and hint.zebra == @session.chosen
      and (hint.pose.center() - @session.pose().center()).length() <= hint_pull {
    var board = @session.board
    board.place(hint.zebra, hint.pose)
    return board
  }

  settle(@puzzle, drop)
}

pub fn lose_grip(pointer: Int) {
  if @session.is_held_by(pointer) { @session.cancel() }
}

pub fn cancel_drag() { @session.cancel() }
pub fn choose(zebra: Size) { @session.choose(zebra) }
pub fn choose_next() { @session.choose((@session.chosen + 1) % @poses.size) }
pub fn nudge(dx: Int, dy: Int) { @session.nudge(movers(), dx, dy) }
pub fn tilt_to(degrees: Int) { @session.turn_to(@puzzle, movers(), degrees, :pointing) }
pub fn flip() { @session.flip(@puzzle, movers()) }
pub fn undo() { @session.undo() }
pub fn redo() { @session.redo() }

// A trackpad sends many turns of less than a degree.
pub fn tilt_by(degrees: Int) {
  if degrees == 0 { return }
  @session.turn_to(@puzzle, movers(), @session.pose().tilt + degrees, :stepping)
}

pub fn toggle_groups() {
  @moves_groups = not @moves_groups
  @session.end_tilts()
}

pub fn start_over() {
  @session.start_over(@puzzle.start_board())
  @asked = none
  saved.start_over(@herd, @puzzle.start)
}

pub fn bring_back_longest() {
  kept = @longest else return
  win = Board.of(@puzzle.plain, kept.poses) else panic("a beast is on its plain")
  @session.bring_back(win, kept.hints)
}

fn standing_hint() -> Hint? {
  Asked { hint: found, goal, .. } = try @asked
  if @verdict.is_win or @poses == goal or followed(@poses, found) != goal { none } else { found }
}

// A zebra isn't the hint's doing if it was flagged when that was asked for, and still is.
fn flagged_by_hint() -> List<Size> {
  if @hint is none { return [] }
  Asked { flags_before, flags_after, .. } = @asked else return []
  List<Size>
    .filled_by(@poses.size, zebra => zebra)
    .filter(zebra => flags_after[zebra] and not (flags_before[zebra] and @verdict.flagged[zebra]))
}

// The first call shows where a zebra could go, and the second walks it there.
pub fn take_hint() {
  if @session.is_dragging() { return }
  if @hint is some(shown) {
    @session.choose(shown.zebra)
    @session.place(shown.pose)
    @asked = none
  } else if find(@puzzle, @poses) is some(found) {
    @session.choose(found.zebra)
    goal = followed(@poses, found)
    (flags_before, flags_after) = (@verdict.flagged, @puzzle.judge(goal).flagged)
    @asked = Asked { hint: found, goal, flags_before, flags_after }

    // The save has the last word on which try this is, since another tab may have begun one.
    saved.note_hint(@herd, @session.hints())
    take_up_saved_hints()
  }
}
