import random { Rng }
import ../play/herds { Chapter, Herd }
import ./puzzle { Recipe, deal }

// Returns how many hints it took.
fn follow_to_win(puzzle: Puzzle, from: [Pose]) -> Int {
  var poses: List<Pose> = from, taken = 0
  while find(puzzle, poses) is some(hint) {
    expect puzzle.plain.holds(hint.pose)
    poses = followed(poses, hint)
    taken += 1
    expect taken < 2 * poses.size
  }

  expect puzzle.judge(poses).is_win
  taken
}

fn jumble(puzzle: Puzzle, spread: Int, edit rng: Rng) -> List<Pose> {
  puzzle.start.map(_ => {
    pose = Pose { x: 0, y: 0, is_flipped: rng.chance(0.5) }.tilted_to(rng.between(-40, 40))
    puzzle.plain.slide(pose, 300 + rng.between(-spread, spread), 250 + rng.between(-spread, spread))
  })
}

test "hints lead to a win from the start, from a stack and from any jumble" {
  set_time_limit(120s)
  size = each(2..9)
  var rng = random.new(size)
  for seed in 0..3 {
    puzzle = deal(Recipe { size, strictness: 70, seed: u32(seed) })
    _ = follow_to_win(puzzle, puzzle.start)
    for spread in [0, 100, 600] { _ = follow_to_win(puzzle, jumble(puzzle, spread, edit rng)) }
  }
}

test "hints solve each of the seven herds, for its own lion" {
  set_time_limit(120s)
  puzzle = deal(Herd.chapter(Chapter.all[each(0..7)]).recipe())
  expect puzzle.judge(puzzle.start).count == puzzle.start.size
  expect follow_to_win(puzzle, puzzle.start) <= puzzle.start.size
}

test "a hint builds on a huddle that the player has made somewhere else" {
  puzzle = deal(Recipe { size: 4, strictness: 70, seed: 1 })
  mirrored = puzzle.solution.map(pose => Pose { ..pose.flipped(), x: 830 - pose.x })
  expect puzzle.plain.holds_all(mirrored) and puzzle.judge(mirrored).is_win

  stray = Hint { zebra: each(0..4), pose: Pose { x: 140, y: 140 } }
  expect follow_to_win(puzzle, followed(mirrored, stray)) == 1
}
