// Finds a move that leads to a win, and keeps as much of the player's own work as it can.
import ../rules/pose { Pose }
import ../rules/survey
import ./puzzle { Puzzle }
import ./settle { is_progress }

pub data Hint { zebra: Size, pose: Pose }

// Following these hints always ends in a win. Each one either begins a chain of merges that's known
// to get there, or else puts one more zebra in its place in a winning huddle.
pub fn find(puzzle: Puzzle, poses: [Pose]) -> Hint? {
  require poses.size == puzzle.bodies.size

  // There's a hint until the herd is won, and it's a real move, to a place that's on the plain.
  claim (result is none) == puzzle.judge(poses).is_win
  claim if result is some(hint) { is_move(puzzle, poses, hint) }

  if puzzle.judge(poses).is_win { return none }
  if next_merge(puzzle, poses) is some(hint) and merges_win(puzzle, followed(poses, hint)) {
    return hint
  }

  var moves = List<Hint>()
  huddle = nearest_huddle(puzzle, poses)
  prove not identical(huddle, poses)
  for zebra, pose in huddle {
    invariant if moves.is_empty() {
      every done in 0..zebra { huddle[done] == poses[done] }
    }

    if pose != poses[zebra] { moves.push(Hint { zebra, pose }) }
  }

  moves.min_by(move => puzzle.judge(followed(poses, move)).count)
}

spec fn is_move(puzzle: Puzzle, poses: [Pose], hint: Hint) -> Bool {
  hint.zebra < poses.size and hint.pose != poses[hint.zebra] and puzzle.plain.holds(hint.pose)
}

pub fn followed(poses: [Pose], hint: Hint) -> List<Pose> {
  List.filled_by(poses.size, zebra => if zebra == hint.zebra { hint.pose } else { poses[zebra] })
}

// Where a zebra goes to stand by a partner as it does in the solution, wherever that partner is
// now.
fn beside(puzzle: Puzzle, poses: [Pose], zebra: Size, partner: Size) -> Pose? {
  claim if result is some(pose) { puzzle.plain.holds(pose) }

  pose = try puzzle.solution[zebra].carried(puzzle.solution[partner], poses[partner])
  if puzzle.plain.holds(pose) { pose } else { none }
}

// The move of one zebra that lowers the count the most, if any does.
fn next_merge(puzzle: Puzzle, poses: [Pose]) -> Hint? {
  claim if result is some(hint) { is_move(puzzle, poses, hint) }

  before = puzzle.judge(poses)
  var best: Hint? = none, lowest = before.count
  for seam in survey.look(puzzle.bodies, puzzle.solution).seams {
    if not seam.is_merged(puzzle.strictness) { continue }
    if before.leaders[seam.front] == before.leaders[seam.behind] { continue }
    for (zebra, partner) in [(seam.front, seam.behind), (seam.behind, seam.front)] {
      hint = Hint { zebra, pose: beside(puzzle, poses, zebra, partner) else continue }
      after = puzzle.judge(followed(poses, hint))
      if is_progress(before, after) and after.count < lowest {
        best = hint
        lowest = after.count
      }
    }
  }

  best
}

fn merges_win(puzzle: Puzzle, from: [Pose]) -> Bool {
  var poses: List<Pose> = from
  while next_merge(puzzle, poses) is some(hint) { poses = followed(poses, hint) }
  puzzle.judge(poses).is_win
}

// The solution itself, or the same huddle built round one of the zebras where it stands. Of those
// that win, this is the one with the most zebras already in place.
fn nearest_huddle(puzzle: Puzzle, poses: [Pose]) -> List<Pose> {
  require poses.size == puzzle.bodies.size
  claim result.size == poses.size and puzzle.plain.holds_all(result)
  claim if puzzle.judge(result) returns verdict { verdict.is_win }

  var nearest = puzzle.solution
  for anchor in 0..poses.size {
    huddle =
      List.filled_by(poses.size, zebra => beside(puzzle, poses, zebra, anchor)).filter_map(it => it)
    if huddle.size < poses.size or in_place(huddle, poses) <= in_place(nearest, poses) { continue }
    if puzzle.judge(huddle).is_win { nearest = huddle }
  }

  nearest
}

fn in_place(huddle: [Pose], poses: [Pose]) -> Int {
  var count = 0
  for zebra, pose in huddle {
    if pose == poses[zebra] { count += 1 }
  }

  count
}
