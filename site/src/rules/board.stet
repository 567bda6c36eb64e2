// Where the herd stands now. Every move that the player makes goes through here.
import ./pose { Plain, Pose, is_nearest, reach }

pub type Board { pub readonly plain: Plain, pub readonly poses: List<Pose> }
  // No zebra can be pushed out of sight.
  claim @plain.holds_all(@poses)

pub fn Board.of(plain: Plain, poses: [Pose]) -> Board? {
  claim (result is not none) == plain.holds_all(poses)
  claim if result is some(board) { board.plain == plain and board.poses == poses }

  if not plain.holds_all(poses) { return none }
  Board { plain, poses }
}

// Puts one zebra in a pose, or as near to it as the plain allows.
pub fn Board.place(edit self, zebra: Size, pose: Pose) {
  require zebra < @poses.size
  claim @plain == old @plain and @poses.size == old @poses.size
  claim @poses[zebra].tilt == pose.tilt and @poses[zebra].is_flipped == pose.is_flipped
  claim is_nearest(@poses[zebra].x, pose.x, @plain.width)
  claim is_nearest(@poses[zebra].y, pose.y, @plain.height)
  claim every other in 0..@poses.size { other == zebra or @poses[other] == old @poses[other] }

  @poses[zebra] = @plain.slide(pose, pose.x, pose.y)
}

spec fn fits(plain: Plain, x: Int, y: Int) -> Bool {
  reach <= x <= plain.width - reach and reach <= y <= plain.height - reach
}

// Whether a move of `went` is all or part of the one that was `wanted`, and not past it or
// backward.
spec fn is_part_of(went: Int, wanted: Int) -> Bool { min(wanted, 0) <= went <= max(wanted, 0) }

// Whether a middle that's here can go no further this way, on a side that's `span` long.
spec fn is_at_edge(at: Int, way: Int, span: Int) -> Bool {
  (way < 0 and at == reach) or (way > 0 and at == span - reach)
}

// How far the movers can all go of this way, before one of them meets an edge.
fn Board.room(self, movers: [Bool], dx: Int, dy: Int) -> (Int, Int) {
  require movers.size == @poses.size
  claim every i, pose in @poses {
    if movers[i] { fits(@plain, pose.x + result.0, pose.y + result.1) }
  }

  claim result == (dx, dy)
    or any i, pose in @poses { movers[i] and not fits(@plain, pose.x + dx, pose.y + dy) }

  claim is_part_of(result.0, dx) and is_part_of(result.1, dy)
  claim result.0 == dx or any i, pose in @poses {
    movers[i] and is_at_edge(pose.x + result.0, dx, @plain.width)
  }

  claim result.1 == dy or any i, pose in @poses {
    movers[i] and is_at_edge(pose.y + result.1, dy, @plain.height)
  }

  var across = dx, down = dy
  for i, pose in @poses {
    if not movers[i] { continue }
    across = across.clamp(reach - pose.x, @plain.width - reach - pose.x)
    down = down.clamp(reach - pose.y, @plain.height - reach - pose.y)
  }

  (across, down)
}

// Slides the zebras that `movers` marks, as one piece. When any of them meets an edge, they all
// stop.
pub fn Board.slide(edit self, movers: [Bool], dx: Int, dy: Int) {
  require movers.size == @poses.size
  spec before = old @poses
  claim @plain == old @plain and @poses.size == before.size
  claim every i, pose in @poses {
    if movers[i] { pose == Pose { ..before[i], x: pose.x, y: pose.y } } else { pose == before[i] }
  }

  claim every i, a in @poses {
    every j, b in @poses {
      if movers[i] and movers[j] {
        a.x - b.x == before[i].x - before[j].x and a.y - b.y == before[i].y - before[j].y
      }
    }
  }

  // They go the whole way if there's room for them all.
  spec all_fit = every i, pose in before {
    if movers[i] { fits(old @plain, pose.x + dx, pose.y + dy) }
  }

  claim every i, pose in @poses {
    if all_fit and movers[i] { pose.x == before[i].x + dx and pose.y == before[i].y + dy }
  }

  // Across and down alike, they stop short only when one of them is at the edge that lies ahead.
  claim every i, pose in @poses {
    is_part_of(pose.x - before[i].x, dx) and is_part_of(pose.y - before[i].y, dy)
  }

  claim (every i, pose in @poses {
    if movers[i] { pose.x == before[i].x + dx }
  }) or any i, pose in @poses { movers[i] and is_at_edge(pose.x, dx, @plain.width) }

  claim (every i, pose in @poses {
    if movers[i] { pose.y == before[i].y + dy }
  }) or any i, pose in @poses { movers[i] and is_at_edge(pose.y, dy, @plain.height) }

  (across, down) = @room(movers, dx, dy)
  for i, edit pose in @poses {
    if movers[i] {
      pose = Pose { ..pose, x: i32(pose.x + across), y: i32(pose.y + down) }
    }
  }
}

// Along a side that's `span` long, the least slide that leaves all these middles far enough from
// both ends. It's none if they're spread too widely for that.
fn way_in(middles: [Int], span: Int) -> Int? {
  claim if result is some(way) {
    every middle in middles { reach <= middle + way <= span - reach }
  }

  claim every other: i32 {
    if every middle in middles { reach <= middle + other <= span - reach } {
      result is some(way) and way.abs() <= Int(other).abs()
    }
  }

  var least = Int.min_value(), most = Int.max_value()
  for done, middle in middles {
    invariant every way: Int {
      (least <= way <= most)
        == every seen in middles[..done] { reach <= seen + way <= span - reach }
    }

    least = max(least, reach - middle)
    most = min(most, span - reach - middle)
  }

  if least > most { none } else { max(least, min(0, most)) }
}

// Whether the movers have all slid the same way, and the rest haven't stirred.
pub spec fn is_slide(before: [Pose], after: [Pose], movers: [Bool]) -> Bool {
  after.size == before.size and movers.size == before.size and every i, now in after {
    if movers[i] {
      now == Pose { ..before[i], x: now.x, y: now.y } and every j, other in after {
        if movers[j] {
          now.x - other.x == before[i].x - before[j].x
            and now.y - other.y == before[i].y - before[j].y
        }
      }
    } else {
      now == before[i]
    }
  }
}

// Whether the herd would be on the plain if the movers slid this way.
pub spec fn has_room(plain: Plain, poses: [Pose], movers: [Bool], dx: Int, dy: Int) -> Bool {
  movers.size == poses.size and every i, pose in poses {
    if movers[i] { fits(plain, pose.x + dx, pose.y + dy) } else { fits(plain, pose.x, pose.y) }
  }
}

// The herd in these poses, once the movers have slid in from the edges as one piece, by the least
// that fits. It's none if nothing does.
pub fn Board.slid_in(plain: Plain, poses: [Pose], movers: [Bool]) -> Board? {
  require movers.size == poses.size
  claim if result is some(board) {
    board.plain == plain and is_slide(poses, board.poses, movers)
  }

  // If any slide would do, one is found that's no longer, either across or down.
  claim every dx: i32 {
    every dy: i32 {
      if has_room(plain, poses, movers, dx, dy) {
        result is some(board) and every i, pose in board.poses {
          (Int(pose.x) - poses[i].x).abs() <= Int(dx).abs()
            and (Int(pose.y) - poses[i].y).abs() <= Int(dy).abs()
        }
      }
    }
  }

  var across = List<Int>(), down = List<Int>()
  for i, pose in poses {
    invariant every x in across {
      any j in 0..i { movers[j] and poses[j].x == x }
    }

    invariant every y in down {
      any j in 0..i { movers[j] and poses[j].y == y }
    }

    invariant every j in 0..i {
      if movers[j] { across.has(poses[j].x) and down.has(poses[j].y) }
    }

    if not movers[i] { continue }
    across.push(pose.x)
    down.push(pose.y)
  }

  (dx, dy) = (try way_in(across, plain.width), try way_in(down, plain.height))
  Board.of(plain, List.filled_by(poses.size, i => {
    pose = poses[i]
    if movers[i] { Pose { ..pose, x: i32(pose.x + dx), y: i32(pose.y + dy) } } else { pose }
  }))
}
