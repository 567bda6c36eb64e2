// Flips or turns merged zebras as one animal, but never so as to break them up.
import ../rules/board { Board }
import ../rules/pose { Pose }
import ../rules/survey
import ../rules/verdict { Verdict, judge }
import ./puzzle { Puzzle }

// `movers` marks the chosen zebra, and any that move with it.
pub data Group { board: Board, zebra: Size, movers: List<Bool> }
  where movers.size == board.poses.size and zebra < movers.size and movers[zebra]

pub type Obstacle = too_steep(zebra: Size) | no_room | breaks_up
pub type Outcome = open(Board) | closed(Obstacle)

pub fn Group.pose(self) -> Pose { @board.poses[@zebra] }
pub fn Group.is_lone(self) -> Bool { @movers.count(it => it) == 1 }

// What the lion would make of the group in these poses, with no other zebra on the plain.
fn Group.judged_alone(self, puzzle: Puzzle, poses: [Pose]) -> Verdict {
  members = List<Size>.filled_by(@movers.size, zebra => zebra).filter(zebra => @movers[zebra])
  bodies = members.map(zebra => puzzle.bodies[zebra])
  judge(survey.look(bodies, members.map(zebra => poses[zebra])), puzzle.strictness)
}

pub fn Group.stays_whole(self, puzzle: Puzzle, moved: Board) -> Bool {
  (before, after) = (@judged_alone(puzzle, @board.poses), @judged_alone(puzzle, moved.poses))
  after.count <= before.count and not after.has_new_flag(before)
}

// Slides the group in from the edges, and sees whether it can stand there in these poses.
pub fn Group.landing(self, puzzle: Puzzle, poses: [Pose]) -> Outcome {
  moved = Board.slid_in(@board.plain, poses, @movers) else return :closed(:no_room)
  if @stays_whole(puzzle, moved) { :open(moved) } else { :closed(:breaks_up) }
}

// Mirrors the group about the upright line through the chosen zebra's middle.
pub fn Group.flipped(self, puzzle: Puzzle) -> Outcome {
  @landing(puzzle, List.filled_by(@movers.size, zebra => {
    pose = @board.poses[zebra]
    if @movers[zebra] { Pose { ..pose.flipped(), x: 2 * @pose().x - pose.x } } else { pose }
  }))
}
