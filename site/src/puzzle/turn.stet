// Tilts a group as one animal, to an angle that's open.
import ../rules/board { Board }
import ../rules/pose { Pose, Tilt, steepest_tilt }
import ./group { Group, Obstacle, Outcome }
import ./puzzle { Puzzle }

// Each angle is worked out from the group as it was at first, so that rounding never adds up. The
// chosen zebra's middle goes to (x, y), which is where it was unless the group has been slid since.
pub data Turn { group: Group, x: i32, y: i32 }

pub fn Turn.new(take group: Group) -> Turn {
  pose = group.pose()
  Turn { group, x: pose.x, y: pose.y }
}

// Where the group would stand if its chosen zebra had this tilt, or the first reason why it can't.
pub fn Turn.to(self, puzzle: Puzzle, tilt: Int) -> Outcome {
  (from, poses, movers) = (@group.pose(), @group.board.poses, @group.movers)
  for zebra, pose in poses {
    if movers[zebra] and Tilt.of(pose.tilt + tilt - from.tilt) is none {
      return :closed(:too_steep(zebra))
    }
  }

  to = Pose { ..from, x: @x, y: @y, tilt }
  @group.landing(puzzle, List.filled_by(poses.size, zebra => {
    if not movers[zebra] { return poses[zebra] }
    poses[zebra].carried(from, to) else panic("no zebra tilts too far")
  }))
}

// The knob and the slider point at an angle, and a key or the wheel steps toward one.
pub type Control = pointing | stepping

// A tilt that's `asked` of the chosen zebra, and the one that it has `now`.
pub data Aim { control: Control, now: Tilt, asked: Int }

fn Aim.is_short(self, tilt: Int) -> Bool {
  (@now < @asked and tilt < @asked) or (@now > @asked and tilt > @asked)
}

// Of two open angles, the one with the lower rank is taken.
fn Turn.rank(self, aim: Aim, tilt: Int) -> (Bool, Int, Int) {
  (
    aim.control == :stepping and aim.is_short(tilt),
    (tilt - aim.asked).abs(),
    (tilt - @group.pose().tilt).abs(),
  )
}

// The board at the open angle that suits this aim. Judging an angle is slow, so the best go first,
// and `closed` keeps those that this turn has ruled out.
pub fn Turn.toward(self, puzzle: Puzzle, aim: Aim, edit closed: Set<Int>) -> Board? {
  tilts = List<Int>.filled_by(2 * steepest_tilt + 1, i => i - steepest_tilt)
  for tilt in tilts.sorted_by(tilt => @rank(aim, tilt)) {
    if closed.has(tilt) { continue }
    if @to(puzzle, tilt) is :open(board) { return board }
    closed.add(tilt)
  }

  none
}

// Why the group has stopped at this tilt, if that's short of the one that was asked for.
pub fn Turn.obstacle(self, puzzle: Puzzle, aim: Aim, reached: Tilt) -> Obstacle? {
  if aim.is_short(reached) and @to(puzzle, aim.asked) is :closed(why) { why } else { none }
}
