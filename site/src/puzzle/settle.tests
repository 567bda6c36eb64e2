import ../rules/pose { Pose }
import ./puzzle { Recipe, deal }

fn board_of(puzzle: Puzzle, poses: [Pose]) -> Board {
  Board.of(puzzle.plain, poses) else panic("the herd should fit")
}

test "a zebra that's put down near its place shuffles into a match" {
  puzzle = deal(Recipe { size: 2, strictness: 75, seed: u32(each(0..6)) })
  [still, home] = puzzle.solution else panic("there should be two")
  near = Pose { ..home, x: home.x + 7, y: home.y - 6 }.tilted_to(home.tilt + 4)
  expect not puzzle.judge([still, near]).is_win

  settled = settle(puzzle, Group {
    board: board_of(puzzle, [still, near]),
    zebra: 1,
    movers: [false, true],
  })

  expect puzzle.judge(settled.poses).is_win and settled.poses[0] == still
}

test "a zebra stays put on open grass, and where it has already merged" {
  puzzle = deal(Recipe { size: 2, strictness: 60, seed: 1 })
  for poses in [puzzle.start, puzzle.solution] {
    board = board_of(puzzle, poses)
    expect settle(puzzle, Group { board, zebra: 1, movers: [false, true] }) == board
  }
}

test "a group shuffles as one, and isn't tilted" {
  puzzle = deal(Recipe { size: 3, strictness: 75, seed: 2 })
  movers = [true, true, false]
  var board = board_of(puzzle, puzzle.solution)
  board.slide(movers, 8, 4)
  expect not puzzle.judge(board.poses).is_win

  settled = settle(puzzle, Group { board, zebra: 0, movers })
  expect settled.poses == puzzle.solution
}

test "a zebra that's put down behind another doesn't shuffle in front and hide it" {
  puzzle = deal(Recipe { size: 2, strictness: 55, seed: 19 })
  board = board_of(puzzle, [Pose { x: 330, y: 240 }, Pose { x: 332, y: 239, tilt: -10 }])
  expect puzzle.judge(board.poses).flagged == [false, true]

  settled = settle(puzzle, Group { board, zebra: 1, movers: [false, true] })
  expect not puzzle.judge(settled.poses).flagged[0]
}
