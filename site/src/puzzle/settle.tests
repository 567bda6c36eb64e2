import random
import ../play/herds { Chapter }
import ../rules/pose { Pose }
import ./puzzle { Recipe, deal }
import ./samples { askew, dealt, group_of }

fn board_of(puzzle: Puzzle, poses: [Pose]) -> Board {
  Board.of(puzzle.plain, poses) else panic("the herd should fit")
}

test "a zebra that's put down near its place shuffles into a match" {
  puzzle = deal(Recipe { size: 2, strictness: 75, seed: u32(each(0..6)) })
  [still, home] = puzzle.solution else panic("there should be two")
  near = Pose { ..home, x: home.x + 7, y: home.y - 6 }.tilted_to(home.tilt + 4)
  expect not puzzle.judge([still, near]).is_win

  settled = settle(puzzle, Group {
    board: board_of(puzzle, [still, near]),
    zebra: 1,
    movers: [false, true],
  })

  expect puzzle.judge(settled.poses).is_win and settled.poses[0] == still
}

test "a zebra stays put on open grass, and where it has already merged" {
  puzzle = deal(Recipe { size: 2, strictness: 60, seed: 1 })
  for poses in [puzzle.start, puzzle.solution] {
    board = board_of(puzzle, poses)
    expect settle(puzzle, Group { board, zebra: 1, movers: [false, true] }) == board
  }
}

test "a group shuffles as one, and isn't turned if a slide will do" {
  puzzle = deal(Recipe { size: 3, strictness: 75, seed: 2 })
  movers = [true, true, false]
  var board = board_of(puzzle, puzzle.solution)
  board.slide(movers, 8, 4)
  expect not puzzle.judge(board.poses).is_win

  settled = settle(puzzle, Group { board, zebra: 0, movers })
  expect settled.poses == puzzle.solution
}

test "a zebra that's put down behind another doesn't shuffle in front and hide it" {
  puzzle = deal(Recipe { size: 2, strictness: 55, seed: 19 })
  board = board_of(puzzle, [Pose { x: 330, y: 240 }, Pose { x: 332, y: 239, tilt: -10 }])
  expect puzzle.judge(board.poses).flagged == [false, true]

  settled = settle(puzzle, Group { board, zebra: 1, movers: [false, true] })
  expect not puzzle.judge(settled.poses).flagged[0]
}

test "a group turns into a match that no slide finds" {
  puzzle = dealt(:crowd)
  drop = group_of(puzzle, askew, 2)
  for dx in -11..=11 {
    for dy in -11..=11 {
      var board = copy drop.board
      board.slide(drop.movers, dx, dy)
      expect not puzzle.judge(board.poses).is_win
    }
  }

  settled = settle(puzzle, drop).poses
  expect puzzle.judge(settled).is_win and settled[1] == askew[1]
  expect settled[0].tilt - 33 == settled[2].tilt - 27 and -8 <= settled[2].tilt - 27 < 0
}

// Each drop is all but one of a winning huddle, turned and slid a little out of place.
test "a group shuffles to an open angle and keeps its shape, in the open and at an edge" {
  set_time_limit(120s)
  chapter = each(1..7)
  (puzzle, shove) = (dealt(Chapter.all[chapter]), each(0, 999))
  var rng = random.new(chapter), home = board_of(puzzle, puzzle.solution), shuffles = 0
  home.slide(home.poses.map(_ => true), 0, shove)
  size = home.poses.size
  for _ in 0..20 {
    (left, zebra) = (size - 1, rng.below(size - 1))
    group = Group { board: home, zebra, movers: List.filled_by(size, i => i != left) }
    :open(turned) = Turn(group).to(puzzle, group.pose().tilt + rng.between(-9, 9)) else continue
    var board = turned
    board.slide(group.movers, rng.between(-12, 12), rng.between(-12, 12))
    drop = Group { ..group, board }
    settled = settle(puzzle, drop)
    (was, now) = (drop.pose(), settled.poses[zebra])
    expect (now.x - was.x).abs() <= 11 and (now.y - was.y).abs() <= 11
    expect (now.tilt - was.tilt).abs() <= 8 and settled.poses[left] == board.poses[left]
    expect Turn { group: drop, x: now.x, y: now.y }.to(puzzle, now.tilt) == :open(settled)
    if settled != board { shuffles += 1 }
  }

  expect shuffles > 0
}
