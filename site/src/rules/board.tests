const plain = Plain { width: 800, height: 500 }

fn three() -> Board {
  poses = [Pose { x: 200, y: 200 }, Pose { x: 300, y: 250, tilt: 5 }, Pose { x: 600, y: 300 }]
  Board.of(plain, poses) else panic("they should fit")
}

fn places(board: Board) -> List<(Int, Int)> { board.poses.map(pose => (Int(pose.x), Int(pose.y))) }

test "a herd that's off the plain makes no board" {
  expect Board.of(plain, [Pose { x: 139, y: 200 }]) is none
}

test "a zebra that's placed beyond the edge stops there" {
  var board = three()
  board.place(1, Pose { x: 900, y: 260, is_flipped: true })
  expect board.poses[1] == Pose { x: 660, y: 260, is_flipped: true }
}

test "a group slides together, and all of it stops when one meets the edge" {
  var board = three()
  board.slide([true, true, false], 30, -10)
  expect places(board) == [(230, 190), (330, 240), (600, 300)]
  board.slide([true, true, false], -500, 500)
  expect places(board) == [(140, 310), (240, 360), (600, 300)]
}

test "a group that meets one edge goes on along it" {
  var board = three()
  board.slide([false, true, true], 500, -20)
  expect places(board) == [(200, 200), (360, 230), (660, 280)]
}

test "a zebra that's placed beyond a corner stops in it, and keeps its tilt" {
  var board = three()
  board.place(0, Pose { x: -5, y: 9000, tilt: -12 })
  expect board.poses[0] == Pose { x: 140, y: 360, tilt: -12 }
}
