// Finds a move that leads to a win, and keeps as much of the player's own work as it can.
import ../rules/pose { Pose }
import ../rules/survey
import ./puzzle { Puzzle }
import ./settle { is_progress }

pub data Hint { zebra: Size, pose: Pose }

// Following these hints always ends in a win. Each one either begins a chain of merges that's known
// to get there, or else puts one more zebra in its place in a winning huddle.
pub fn find(puzzle: Puzzle, poses: [Pose]) -> Hint? {
  if puzzle.judge(poses).is_win { return none }
  if next_merge(puzzle, poses) is some(hint) and merges_win(puzzle, followed(poses, hint)) {
    return hint
  }

  var moves = List<Hint>()
  for zebra, pose in nearest_huddle(puzzle, poses) {
    if pose != poses[zebra] { moves.push(Hint { zebra, pose }) }
  }

  moves.min_by(move => puzzle.judge(followed(poses, move)).count)
}

pub fn followed(poses: [Pose], hint: Hint) -> List<Pose> {
  List.filled_by(poses.size, zebra => if zebra == hint.zebra { hint.pose } else { poses[zebra] })
}

// Where a zebra goes to stand by a partner as it does in the solution, wherever that partner is
// now.
fn beside(puzzle: Puzzle, poses: [Pose], zebra: Size, partner: Size) -> Pose? {
  pose = try puzzle.solution[zebra].carried(puzzle.solution[partner], poses[partner])
  if puzzle.plain.holds(pose) { pose } else { none }
}

// The move of one zebra that lowers the count the most, if any does.
fn next_merge(puzzle: Puzzle, poses: [Pose]) -> Hint? {
  before = puzzle.judge(poses)
  var best: Hint? = none, lowest = before.count
  for seam in survey.look(puzzle.bodies, puzzle.solution).seams {
    if not seam.is_merged(puzzle.strictness) { continue }
    if before.leaders[seam.front] == before.leaders[seam.behind] { continue }
    for (zebra, partner) in [(seam.front, seam.behind), (seam.behind, seam.front)] {
      hint = Hint { zebra, pose: beside(puzzle, poses, zebra, partner) else continue }
      after = puzzle.judge(followed(poses, hint))
      if is_progress(before, after) and after.count < lowest {
        best = hint
        lowest = after.count
      }
    }
  }

  best
}

fn merges_win(puzzle: Puzzle, from: [Pose]) -> Bool {
  var poses: List<Pose> = from
  while next_merge(puzzle, poses) is some(hint) { poses = followed(poses, hint) }
  puzzle.judge(poses).is_win
}

// The solution itself, or the same huddle built round one of the zebras where it stands. Of those
// that win, this is the one with the most zebras already in place.
fn nearest_huddle(puzzle: Puzzle, poses: [Pose]) -> List<Pose> {
  var nearest = puzzle.solution
  for anchor in 0..poses.size {
    huddle =
      List.filled_by(poses.size, zebra => beside(puzzle, poses, zebra, anchor)).filter_map(it => it)
    if huddle.size < poses.size or in_place(huddle, poses) <= in_place(nearest, poses) { continue }
    if puzzle.judge(huddle).is_win { nearest = huddle }
  }

  nearest
}

fn in_place(huddle: [Pose], poses: [Pose]) -> Int {
  var count = 0
  for zebra, pose in huddle {
    if pose == poses[zebra] { count += 1 }
  }

  count
}
