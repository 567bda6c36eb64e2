const plain = Plain { width: 800, height: 500 }

fn three() -> Board {
  poses = [Pose { x: 200, y: 200 }, Pose { x: 300, y: 250, tilt: 5 }, Pose { x: 600, y: 300 }]
  Board.of(plain, poses) else panic("they should fit")
}

fn places(board: Board) -> List<(Int, Int)> { board.poses.map(pose => (Int(pose.x), Int(pose.y))) }

test "a herd that's off the plain makes no board" {
  expect Board.of(plain, [Pose { x: 139, y: 200 }]) is none
}

test "a zebra that's placed beyond the edge stops there" {
  var board = three()
  board.place(1, Pose { x: 900, y: 260, is_flipped: true })
  expect board.poses[1] == Pose { x: 660, y: 260, is_flipped: true }
}

test "a group slides together, and all of it stops when one meets the edge" {
  var board = three()
  board.slide([true, true, false], 30, -10)
  expect places(board) == [(230, 190), (330, 240), (600, 300)]
  board.slide([true, true, false], -500, 500)
  expect places(board) == [(140, 310), (240, 360), (600, 300)]
}

test "a group that meets one edge goes on along it" {
  var board = three()
  board.slide([false, true, true], 500, -20)
  expect places(board) == [(200, 200), (360, 230), (660, 280)]
}

test "a zebra that's placed beyond a corner stops in it, and keeps its tilt" {
  var board = three()
  board.place(0, Pose { x: -5, y: 9000, tilt: -12 })
  expect board.poses[0] == Pose { x: 140, y: 360, tilt: -12 }
}

test "a group that's over an edge slides in by the least that fits, and nobody else does" {
  poses = [Pose { x: 85, y: 300 }, Pose { x: 221, y: 365, tilt: 6 }, Pose { x: 600, y: 300 }]
  board = Board.slid_in(plain, poses, [true, true, false]) else panic("they should fit")
  expect places(board) == [(140, 295), (276, 360), (600, 300)] and board.poses[1].tilt == 6
  expect Board.slid_in(plain, three().poses, [true, true, false]) == three()
}

test "a group fits until its middles are further apart than the plain allows" {
  for (x, y, has_room) in [(520, 220, true), (521, 0, false), (0, 221, false)] {
    poses = [Pose { x: 0, y: 0 }, Pose { x: i32(x), y: i32(y) }]
    expect (Board.slid_in(plain, poses, [true, true]) is not none) == has_room
  }
}
