import ../play/herds { Chapter, Herd }
import ./puzzle { deal }

pub fn dealt(chapter: Chapter) -> Puzzle { deal(Herd.chapter(chapter).recipe()) }

// The zebras that have merged with this one.
pub fn group_of(puzzle: Puzzle, poses: [Pose], zebra: Size) -> Group {
  board = Board.of(puzzle.plain, poses) else panic("the herd should fit")
  leaders = puzzle.judge(poses).leaders
  Group { board, zebra, movers: leaders.map(leader => leader == leaders[zebra]) }
}

fn poses_of(outcome: Outcome) -> List<Pose> {
  if outcome is :open(board) { board.poses } else { [] }
}

// The second herd after one hint, with Zara and Ziggy merged.
pub const hinted: List<Pose> = [
  Pose { x: 221, y: 420 },
  Pose { x: 409, y: 210 },
  Pose { x: 357, y: 418, tilt: -6, is_flipped: true },
]

test "a group is mirrored about its chosen zebra, and slides in from the edge" {
  puzzle = dealt(:crowd)
  expect poses_of(group_of(puzzle, hinted, 2).flipped(puzzle))
    == [Pose { x: 493, y: 420, is_flipped: true }, hinted[1], Pose { x: 357, y: 418, tilt: 6 }]
  expect poses_of(group_of(puzzle, hinted, 0).flipped(puzzle))
    == [Pose { x: 276, y: 420, is_flipped: true }, hinted[1], Pose { x: 140, y: 418, tilt: 6 }]
}

test "each won herd is still won in a mirror" {
  puzzle = dealt(Chapter.all[each(0..7)])
  expect puzzle.judge(poses_of(group_of(puzzle, puzzle.solution, 1).flipped(puzzle))).is_win
}

test "a group flips even if another zebra will cover its seam" {
  puzzle = dealt(:crowd)
  poses = [Pose { ..hinted[0], y: 320 }, Pose { x: 440, y: 322 }, Pose { ..hinted[2], y: 318 }]

  group = group_of(puzzle, poses, 2)
  expect group.movers == [true, false, true]
  expect puzzle.judge(poses_of(group.flipped(puzzle))).count == 3
}
