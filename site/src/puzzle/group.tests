import ../play/herds { Chapter }
import ./samples { dealt, group_of, hinted }

fn poses_of(outcome: Outcome) -> List<Pose> {
  if outcome is :open(board) { board.poses } else { [] }
}

test "a group is mirrored about its chosen zebra, and slides in from the edge" {
  puzzle = dealt(:crowd)
  expect poses_of(group_of(puzzle, hinted, 2).flipped(puzzle))
    == [Pose { x: 493, y: 420, is_flipped: true }, hinted[1], Pose { x: 357, y: 418, tilt: 6 }]
  expect poses_of(group_of(puzzle, hinted, 0).flipped(puzzle))
    == [Pose { x: 276, y: 420, is_flipped: true }, hinted[1], Pose { x: 140, y: 418, tilt: 6 }]
}

test "each won herd is still won in a mirror" {
  puzzle = dealt(Chapter.all[each(0..7)])
  expect puzzle.judge(poses_of(group_of(puzzle, puzzle.solution, 1).flipped(puzzle))).is_win
}

test "a group flips even if another zebra will cover its seam" {
  puzzle = dealt(:crowd)
  poses = [Pose { ..hinted[0], y: 320 }, Pose { x: 440, y: 322 }, Pose { ..hinted[2], y: 318 }]

  group = group_of(puzzle, poses, 2)
  expect group.movers == [true, false, true]
  expect puzzle.judge(poses_of(group.flipped(puzzle))).count == 3
}
