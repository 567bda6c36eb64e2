// A stripe is only a few pixels wide, which is finer than a finger can aim. So a zebra that's put
// down close to a match shuffles into it.
import ../rules/board { Board, is_slide }
import ../rules/seam { fewest_matches }
import ../rules/survey
import ../rules/verdict { Verdict, judge }
import ./group { Group }
import ./puzzle { Puzzle }
import ./turn { Turn, is_turned }

const furthest_slide = 11
const furthest_turn = 8

data Shuffle { dx: Int = 0, dy: Int = 0, tilt: Int = 0 }

fn Shuffle.plus(self, other: Shuffle) -> Shuffle {
  Shuffle { dx: @dx + other.dx, dy: @dy + other.dy, tilt: @tilt + other.tilt }
}

// Whether the lion counts fewer animals, and no zebra has been hidden to bring that about.
pub fn is_progress(before: Verdict, after: Verdict) -> Bool {
  claim result
    == (after.count < before.count and every zebra, is_flagged in after.flagged {
      if is_flagged { before.flagged.get(zebra) == true }
    })

  after.count < before.count and not after.has_new_flag(before)
}

pub fn settle(puzzle: Puzzle, drop: Group) -> Board {
  // A shuffle never makes things worse, and is never made for nothing.
  claim result == drop.board
    or is_progress(puzzle.judge(drop.board.poses), puzzle.judge(result.poses))

  // It never gets a zebra flagged that wasn't.
  claim every zebra, is_flagged in puzzle.judge(result.poses).flagged {
    if is_flagged { puzzle.judge(drop.board.poses).flagged.get(zebra) == true }
  }

  // It's only a shuffle: it moves just what was dropped, and not far.
  claim is_shuffle_of(drop, result, 11, 8)

  // A group slides as one piece, from where it was dropped or from an open angle, and stays whole.
  claim drop.is_lone()
    or is_slide(drop.board.poses, result.poses, drop.movers)
    or (Turn(drop).to(puzzle, result.poses[drop.zebra].tilt) is :open(turned)
      and is_slide(turned.poses, result.poses, drop.movers))
  claim result == drop.board or drop.stays_whole(puzzle, result)

  before = puzzle.judge(drop.board.poses)

  // A group is only turned if sliding it won't do.
  if not drop.is_lone()
      and search(puzzle, drop, before, [Stance { tilt: 0, board: drop.board }]) is some(slid) {
    return slid
  }

  search(puzzle, drop, before, stances(puzzle, drop)) else drop.board
}

// Whether the chosen zebra has gone no more than `far` each way, and the movers have all tilted by
// the same amount, of no more than `steep`. Nobody is flipped, and the rest haven't stirred.
spec fn is_shuffle_of(drop: Group, after: Board, far: Int, steep: Int) -> Bool {
  if after.plain != drop.board.plain or after.poses.size != drop.board.poses.size { return false }
  degrees = after.poses[drop.zebra].tilt - drop.pose().tilt
  is_near(drop, after, far) and degrees.abs() <= steep and is_turned(drop, after.poses, degrees)
}

spec fn is_near(drop: Group, after: Board, far: Int) -> Bool {
  now = after.poses.get(drop.zebra) else return false
  (now.x - drop.pose().x).abs() <= far and (now.y - drop.pose().y).abs() <= far
}

// The herd with what was dropped turned by `tilt`, and not yet slid.
data Stance { tilt: Int, board: Board }

// Each turn that a shuffle may make.
fn stances(puzzle: Puzzle, drop: Group) -> List<Stance> {
  claim every stance in result {
    is_shuffle_of(drop, stance.board, 2000, 8)
      and (drop.is_lone()
        or Turn(drop).to(puzzle, stance.board.poses[drop.zebra].tilt) == :open(stance.board))
  }

  turn = Turn(drop)
  var found = List<Stance>()
  for tilt in -furthest_turn..=furthest_turn {
    if drop.is_lone() {
      var board = drop.board
      board.place(drop.zebra, drop.pose().tilted_to(drop.pose().tilt + tilt))
      found.push(Stance { tilt, board })
    } else if turn.to(puzzle, drop.pose().tilt + tilt) is :open(board) {
      found.push(Stance { tilt, board })
    }
  }

  found
}

spec fn is_slid_from(stance: Stance, drop: Group, after: Board) -> Bool {
  after.plain == stance.board.plain
    and is_slide(stance.board.poses, after.poses, drop.movers)
    and is_near(drop, after, 11)
}

// It's none if the chosen zebra would go too far, as it can when a turn slides its group in.
fn shuffled(drop: Group, turns: [Stance], shuffle: Shuffle) -> Board? {
  claim if result is some(board) {
    any stance in turns { is_slid_from(stance, drop, board) }
  }

  var board = (try turns.first_where(turn => turn.tilt == shuffle.tilt)).board
  board.slide(drop.movers, shuffle.dx, shuffle.dy)
  (was, now) = (drop.pose(), board.poses[drop.zebra])
  if max((now.x - was.x).abs(), (now.y - was.y).abs()) > furthest_slide { none } else { board }
}

// Tries a coarse grid of shuffles, and then finer ones around the best of those. Each takes the
// nearest of these turns. It's none unless the best is real progress.
fn search(puzzle: Puzzle, drop: Group, before: Verdict, turns: [Stance]) -> Board? {
  claim if result is some(board) {
    is_progress(before, puzzle.judge(board.poses))
      and drop.stays_whole(puzzle, board)
      and any stance in turns { is_slid_from(stance, drop, board) }
  }

  var best = Shuffle {}
  for choices in [coarse_shuffles(), fine_shuffles(2), fine_shuffles(1)] {
    var tried = Set<Shuffle>()
    for choice in choices {
      wanted = best.plus(choice)
      stance = try turns.min_by(turn => (turn.tilt - wanted.tilt).abs())
      tried.add(Shuffle { ..wanted, tilt: stance.tilt })
    }

    best = try tried.into_list().max_by(shuffle => {
      shuffled(drop, turns, shuffle).map(board => promise(puzzle, drop, before, board))
        else (false, -1)
    })
  }

  found = try shuffled(drop, turns, best)
  is_better = is_progress(before, puzzle.judge(found.poses))
  if is_better and drop.stays_whole(puzzle, found) { found } else { none }
}

fn coarse_shuffles() -> List<Shuffle> {
  var all = List<Shuffle>()
  for dx in -8..=8 by 4 {
    for dy in -8..=8 by 4 {
      for tilt in -5..=5 by 5 { all.push(Shuffle { dx, dy, tilt }) }
    }
  }

  all
}

fn fine_shuffles(size: Size) -> List<Shuffle> {
  var all: List<Shuffle> = [Shuffle {}]
  for step in [-size, size] {
    all.extend([Shuffle { dx: step }, Shuffle { dy: step }, Shuffle { tilt: step }])
  }

  all
}

// Real progress comes first, and after that how near the best new seam is to merging.
fn promise(puzzle: Puzzle, drop: Group, before: Verdict, board: Board) -> (Bool, Int) {
  sighting = survey.look(puzzle.bodies, board.poses)
  var nearest = 0
  for seam in sighting.seams {
    is_moving = drop.movers[seam.front] != drop.movers[seam.behind]
    if is_moving and before.leaders[seam.front] != before.leaders[seam.behind] {
      nearest =
        max(nearest, min(seam.percent(), puzzle.strictness * seam.matches() / fewest_matches))
    }
  }

  (is_progress(before, judge(sighting, puzzle.strictness)), nearest)
}
