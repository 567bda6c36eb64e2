// A stripe is only a few pixels wide, which is finer than a finger can aim. So a zebra that's put
// down close to a match shuffles into it.
import ../rules/board { Board }
import ../rules/seam { fewest_matches }
import ../rules/survey
import ../rules/verdict { Verdict, judge }
import ./puzzle { Puzzle }

// `movers` marks the chosen zebra, and any that slide with it.
pub data Drop { board: Board, zebra: Size, movers: List<Bool> }

data Shuffle { dx: Int = 0, dy: Int = 0, tilt: Int = 0 }

fn Shuffle.plus(self, other: Shuffle) -> Shuffle {
  Shuffle { dx: @dx + other.dx, dy: @dy + other.dy, tilt: @tilt + other.tilt }
}

// Whether the lion counts fewer animals, and no zebra has been hidden to bring that about.
pub fn is_progress(before: Verdict, after: Verdict) -> Bool {
  after.count < before.count and after.flagged.count(it => it) <= before.flagged.count(it => it)
}

pub fn settle(puzzle: Puzzle, drop: Drop) -> Board {
  // A shuffle never makes things worse, and is never made for nothing.
  claim result == drop.board
    or is_progress(puzzle.judge(drop.board.poses), puzzle.judge(result.poses))

  before = puzzle.judge(drop.board.poses)
  best = shuffled(drop, best_shuffle(puzzle, drop, before))
  if is_progress(before, puzzle.judge(best.poses)) { best } else { drop.board }
}

fn shuffled(drop: Drop, shuffle: Shuffle) -> Board {
  var board = drop.board
  board.slide(drop.movers, shuffle.dx, shuffle.dy)
  pose = board.poses[drop.zebra]

  // Tilting one zebra of a group would tear it away from the others.
  if drop.movers.count(it => it) == 1 {
    board.place(drop.zebra, pose.tilted_to(pose.tilt + shuffle.tilt))
  }

  board
}

// Tries a coarse grid of shuffles, and then finer ones around the best of those.
fn best_shuffle(puzzle: Puzzle, drop: Drop, before: Verdict) -> Shuffle {
  var best = Shuffle {}
  for choices in [coarse_shuffles(), fine_shuffles(2), fine_shuffles(1)] {
    tried = choices.map(choice => best.plus(choice))
    best = tried.max_by(shuffle => promise(puzzle, drop, before, shuffle)) else best
  }

  best
}

fn coarse_shuffles() -> List<Shuffle> {
  var all = List<Shuffle>()
  for dx in -8..=8 by 4 {
    for dy in -8..=8 by 4 {
      for tilt in -5..=5 by 5 { all.push(Shuffle { dx, dy, tilt }) }
    }
  }

  all
}

fn fine_shuffles(size: Int) -> List<Shuffle> {
  var all: List<Shuffle> = [Shuffle {}]
  for step in [-size, size] {
    all.extend([Shuffle { dx: step }, Shuffle { dy: step }, Shuffle { tilt: step }])
  }

  all
}

// Real progress comes first, and after that how near the best new seam is to merging.
fn promise(puzzle: Puzzle, drop: Drop, before: Verdict, shuffle: Shuffle) -> (Bool, Int) {
  sighting = survey.look(puzzle.bodies, shuffled(drop, shuffle).poses)
  var nearest = 0
  for seam in sighting.seams {
    is_moving = drop.movers[seam.front] != drop.movers[seam.behind]
    if is_moving and before.leaders[seam.front] != before.leaders[seam.behind] {
      nearest =
        max(nearest, min(seam.percent(), puzzle.strictness * seam.matches() / fewest_matches))
    }
  }

  (is_progress(before, judge(sighting, puzzle.strictness)), nearest)
}
