// Flips or turns merged zebras as one animal, but never so as to break them up.
import ../rules/board { Board, has_room }
import ../rules/pose { Pose }
import ../rules/survey
import ../rules/verdict { Verdict, judge }
import ./puzzle { Puzzle }

// `movers` marks the chosen zebra, and any that move with it.
pub data Group { board: Board, zebra: Size, movers: List<Bool> }
  where movers.size == board.poses.size and zebra < movers.size and movers[zebra]

pub type Obstacle = too_steep(zebra: Size) | no_room | breaks_up
pub type Outcome = open(Board) | closed(Obstacle)

pub fn Group.pose(self) -> Pose { @board.poses[@zebra] }
pub fn Group.is_lone(self) -> Bool { @movers.count(it => it) == 1 }

// What the lion would make of the group in these poses, with no other zebra on the plain.
fn Group.judged_alone(self, puzzle: Puzzle, poses: [Pose]) -> Verdict {
  members = List<Size>.filled_by(@movers.size, zebra => zebra).filter(zebra => @movers[zebra])
  bodies = members.map(zebra => puzzle.bodies[zebra])
  judge(survey.look(bodies, members.map(zebra => poses[zebra])), puzzle.strictness)
}

// Whether there are no more animals than there were, and no zebra has gained a flag.
spec fn is_unbroken(before: Verdict, after: Verdict) -> Bool {
  after.count <= before.count and every zebra, is_flagged in after.flagged {
    if is_flagged { before.flagged.get(zebra) == true }
  }
}

pub fn Group.stays_whole(self, puzzle: Puzzle, moved: Board) -> Bool {
  claim result
    == is_unbroken(@judged_alone(puzzle, @board.poses), @judged_alone(puzzle, moved.poses))

  (before, after) = (@judged_alone(puzzle, @board.poses), @judged_alone(puzzle, moved.poses))
  after.count <= before.count and not after.has_new_flag(before)
}

// Slides the group in from the edges, and sees whether it can stand there in these poses.
pub fn Group.landing(self, puzzle: Puzzle, poses: [Pose]) -> Outcome {
  require poses.size == @movers.size
  claim match Board.slid_in(@board.plain, poses, @movers) {
    none => result == :closed(:no_room)
    some(moved) => if @stays_whole(puzzle, moved) {
      result == :open(moved)
    } else {
      result == :closed(:breaks_up)
    }
  }

  moved = Board.slid_in(@board.plain, poses, @movers) else return :closed(:no_room)
  if @stays_whole(puzzle, moved) { :open(moved) } else { :closed(:breaks_up) }
}

// Whether each of the group faces and leans the other way, and is as far from the chosen zebra as
// it was, on its other side. Nobody else has stirred.
spec fn Group.is_mirrored_in(self, after: Board) -> Bool {
  if after.plain != @board.plain or after.poses.size != @board.poses.size { return false }
  (from, to) = (@board.poses[@zebra], after.poses[@zebra])
  every zebra, was in @board.poses {
    now = after.poses[zebra]
    if @movers[zebra] {
      now.x - to.x == from.x - was.x
        and now.y - to.y == was.y - from.y
        and now.tilt == -was.tilt
        and now.is_flipped != was.is_flipped
    } else {
      now == was
    }
  }
}

// The herd with the group mirrored about the upright line through the chosen zebra's middle.
fn Group.mirrored(self) -> List<Pose> {
  claim result.size == @movers.size
  claim result[@zebra].x == @pose().x and result[@zebra].y == @pose().y

  List.filled_by(@movers.size, zebra => {
    pose = @board.poses[zebra]
    if @movers[zebra] { Pose { ..pose.flipped(), x: 2 * @pose().x - pose.x } } else { pose }
  })
}

pub fn Group.flipped(self, puzzle: Puzzle) -> Outcome {
  claim result == @landing(puzzle, @mirrored())
  claim if result is :open(moved) { @stays_whole(puzzle, moved) and @is_mirrored_in(moved) }
  claim if result is :closed(why) { why == :breaks_up }

  mirrored = @mirrored()

  // There's always room, since this slide would mirror them about the middle of the plain.
  spec across = i32(@board.plain.width - 2 * @pose().x)
  prove has_room(@board.plain, mirrored, @movers, across, i32(0))
  @landing(puzzle, mirrored)
}
