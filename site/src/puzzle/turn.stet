// Tilts a group as one animal, to an angle that's open.
import ../rules/board { Board }
import ../rules/pose { Pose, Tilt, steepest_tilt }
import ./group { Group, Obstacle, Outcome }
import ./puzzle { Puzzle }

// Each angle is worked out from the group as it was at first, so that rounding never adds up. The
// chosen zebra's middle goes to (x, y), which is where it was unless the group has been slid since.
pub data Turn { group: Group, x: i32, y: i32 }

pub fn Turn.new(take group: Group) -> Turn {
  pose = group.pose()
  Turn { group, x: pose.x, y: pose.y }
}

// Whether each of the group has tilted by the same amount and none has flipped. Nobody else has
// stirred.
pub spec fn is_turned(group: Group, after: [Pose], degrees: Int) -> Bool {
  after.size == group.board.poses.size and every zebra, was in group.board.poses {
    if group.movers[zebra] {
      after[zebra].tilt == was.tilt + degrees and after[zebra].is_flipped == was.is_flipped
    } else {
      after[zebra] == was
    }
  }
}

// The herd with the group fixed to its chosen zebra, wherever that takes the others.
fn Turn.carried(self, tilt: Tilt) -> List<Pose> {
  claim is_turned(@group, result, tilt - @group.pose().tilt)

  (from, poses) = (@group.pose(), @group.board.poses)
  to = Pose { ..from, x: @x, y: @y, tilt }
  List.filled_by(poses.size, zebra => {
    if not @group.movers[zebra] { return poses[zebra] }
    poses[zebra].carried(from, to) else panic("no zebra tilts too far")
  })
}

spec fn Turn.overtilts(self, zebra: Size, tilt: Int) -> Bool {
  zebra < @group.movers.size
    and @group.movers[zebra]
    and (@group.board.poses[zebra].tilt + tilt - @group.pose().tilt).abs() > 40
}

// Where the group would stand if its chosen zebra had this tilt, or the first reason why it can't.
pub fn Turn.to(self, puzzle: Puzzle, tilt: Int) -> Outcome {
  claim if result is :closed(:too_steep(named)) {
    @overtilts(named, tilt) and every zebra in 0..named { not @overtilts(zebra, tilt) }
  } else {
    (every zebra in 0..@group.movers.size { not @overtilts(zebra, tilt) })
      and -40 <= tilt <= 40
      and result == @group.landing(puzzle, @carried(tilt))
  }

  claim if result is :open(moved) {
    @group.stays_whole(puzzle, moved)
      and moved.plain == @group.board.plain
      and is_turned(@group, moved.poses, tilt - @group.pose().tilt)
  }

  degrees = tilt - @group.pose().tilt
  for zebra, pose in @group.board.poses {
    if @group.movers[zebra] and Tilt.of(pose.tilt + degrees) is none {
      return :closed(:too_steep(zebra))
    }
  }

  @group.landing(puzzle, @carried(tilt))
}

// The knob and the slider point at an angle, and a key or the wheel steps toward one.
pub type Control = pointing | stepping

// A tilt that's `asked` of the chosen zebra, and the one that it has `now`.
pub data Aim { control: Control, now: Tilt, asked: Int }

fn Aim.is_short(self, tilt: Int) -> Bool {
  (@now < @asked and tilt < @asked) or (@now > @asked and tilt > @asked)
}

// Of two open angles, the one with the lower rank is taken.
fn Turn.rank(self, aim: Aim, tilt: Int) -> (Bool, Int, Int) {
  (
    aim.control == :stepping and aim.is_short(tilt),
    (tilt - aim.asked).abs(),
    (tilt - @group.pose().tilt).abs(),
  )
}

// Whether the player would be right to expect the tilt `other` in place of the one that was
// `taken`.
spec fn Turn.suits_better(self, aim: Aim, other: Int, taken: Int) -> Bool {
  (miss, other_miss) = ((taken - aim.asked).abs(), (other - aim.asked).abs())
  began = @group.pose().tilt
  match aim.control {
    :pointing =>
      other_miss < miss or (other_miss == miss and (other - began).abs() < (taken - began).abs())
    :stepping if aim.now < aim.asked => if taken >= aim.asked {
      aim.asked <= other < taken
    } else {
      other > taken
    }
    :stepping if aim.now > aim.asked => if taken <= aim.asked {
      taken < other <= aim.asked
    } else {
      other < taken
    }
    :stepping => other_miss < miss
  }
}

// The board at the open angle that suits this aim. Judging an angle is slow, so the best go first,
// and `closed` keeps those that this turn has ruled out.
pub fn Turn.toward(self, puzzle: Puzzle, aim: Aim, edit closed: Set<Int>) -> Board? {
  claim if result is some(moved) {
    @group.zebra < moved.poses.size and @to(puzzle, moved.poses[@group.zebra].tilt) == :open(moved)
  }

  // Only closed angles are ruled out, and so is each that would have suited better.
  claim every tilt in -40..=40 {
    if closed.has(tilt) { (old closed).has(tilt) or @to(puzzle, tilt) is :closed(_) }
  }

  claim every tilt in -40..=40 {
    closed.has(tilt)
      or (result is some(moved) and not @suits_better(aim, tilt, moved.poses[@group.zebra].tilt))
  }

  tilts = List<Int>.filled_by(2 * steepest_tilt + 1, i => i - steepest_tilt)
  prove every tilt in -40..=40 { tilts.has(tilt) } by { prove tilts[tilt + 40] == tilt }
  best_first = tilts.sorted_by(tilt => @rank(aim, tilt))
  for done, tilt in best_first {
    invariant every better in best_first[..done] { closed.has(better) }

    if closed.has(tilt) { continue }
    if @to(puzzle, tilt) is :open(board) { return board }
    closed.add(tilt)
  }

  none
}

// Why the group has stopped at this tilt, if that's short of the one that was asked for.
pub fn Turn.obstacle(self, puzzle: Puzzle, aim: Aim, reached: Tilt) -> Obstacle? {
  if aim.is_short(reached) and @to(puzzle, aim.asked) is :closed(why) { why } else { none }
}
