// A position that wins, and how long it is.
import ../puzzle/puzzle { Puzzle }
import ../rules/board { Board }
import ../rules/pose { Pose }
import ../zebra/body { Body }
import ./hint_tally { HintTally }

const units_in_a_tenth = 10.0

// `hints` are those that its try had taken. Its length isn't saved, so that it can't be wrong.
pub data Beast { poses: List<Pose>, hints: HintTally }

// Whether the herd can stand in these poses, and wins there. A save may hold any poses at all.
pub fn is_beast(puzzle: Puzzle, poses: [Pose]) -> Bool {
  claim result
    == (poses.size == puzzle.start.size
      and Board.of(puzzle.plain, poses) is not none
      and puzzle.judge(poses).is_win)

  poses.size == puzzle.bodies.size and puzzle.plain.holds_all(poses) and puzzle.judge(poses).is_win
}

// The beast that a save has kept, unless that was edited by hand and is no beast.
pub fn checked(puzzle: Puzzle, kept: Beast?) -> Beast? {
  claim result is none or result == kept
  claim (result is not none) == (kept is some(beast) and is_beast(puzzle, beast.poses))

  if kept is some(beast) and is_beast(puzzle, beast.poses) { beast } else { none }
}

// From one end of the herd to the other, to the nearest tenth of a meter.
pub fn tenths_long(bodies: [Body], poses: [Pose]) -> Int {
  var across = List<F64>()
  for zebra, pose in poses {
    frame = pose.frame()
    for points in bodies[zebra].outline { across.append(points.map(it => frame.to_plain(it).x)) }
  }

  length = (across.max() else 0.0) - (across.min() else 0.0)
  (length / units_in_a_tenth).round().to_int_clamped()
}
