import random { Rng }
import ../play/herds { Chapter }
import ../rules/slow_survey { look_everywhere }
import ../rules/verdict { Verdict, judge }
import ../zebra/body { Body }
import ./samples { dealt, fragile, group_of, hinted }

// The tilt that the chosen zebra ends with, and what the player is told.
fn tried(puzzle: Puzzle, turn: Turn, control: Control, now: Tilt, asked: Int) -> (Int, Obstacle?) {
  aim = Aim { control, now, asked }
  var closed = Set<Int>()
  board = turn.toward(puzzle, aim, edit closed) else panic("the angle that it began at is open")
  reached = board.poses[turn.group.zebra].tilt
  (reached, turn.obstacle(puzzle, aim, reached))
}

test "a key jumps a gap, and the slider takes its nearer side, or else the smaller turn" {
  puzzle = dealt(:crowd)
  turn = Turn(group_of(puzzle, fragile, 0))
  expect tried(puzzle, turn, :stepping, 2, 3) == (17, none)
  expect tried(puzzle, turn, :stepping, 17, 16) == (2, none)
  expect tried(puzzle, turn, :stepping, -2, -7) == (-3, some(:breaks_up))
  expect tried(puzzle, turn, :pointing, 0, 9) == (2, some(:breaks_up))
  expect tried(puzzle, turn, :pointing, 2, 10) == (17, none)
  expect tried(puzzle, turn, :pointing, 0, -1) == (0, some(:breaks_up))
  expect tried(puzzle, turn, :pointing, -2, -1) == (0, none)
}

test "the zebra that's named is the first that would tilt too far at the angle asked for" {
  puzzle = dealt(:crowd)
  turn = Turn(group_of(puzzle, hinted, 2))
  expect turn.to(puzzle, 35) == :closed(:too_steep(0))
  expect turn.to(puzzle, -46) == :closed(:too_steep(2))
  expect turn.to(puzzle, -47) == :closed(:too_steep(0))
}

// The whole herd as one group, whether or not it has merged.
fn all_of(puzzle: Puzzle, poses: [Pose]) -> Turn {
  Turn(Group { ..group_of(puzzle, poses, 0), movers: poses.map(_ => true) })
}

test "a long group has no room to turn, unless a zebra's tilt stops it first" {
  puzzle = dealt(:pair)
  turn = all_of(puzzle, [Pose { x: 140, y: 200 }, Pose { x: 520, y: 200 }])
  expect tried(puzzle, turn, :pointing, 0, 30) == (24, some(:no_room))
  expect tried(puzzle, turn, :stepping, 0, 41) == (24, some(:too_steep(0)))
}

test "a turn can't pass a flag from one zebra to another" {
  puzzle = dealt(:pair)
  turn = all_of(puzzle, [Pose { x: 330, y: 240 }, Pose { x: 340, y: 239 }])
  expect puzzle.judge(turn.group.board.poses).flagged == [false, true]
  expect tried(puzzle, turn, :pointing, 0, 20) == (2, some(:breaks_up))
  expect tried(puzzle, turn, :pointing, 0, -20) == (-20, none)
}

test "each middle is within the rounding of its place, by its distance and its bearing" (
  x: i8,
  y: i8,
  from: Tilt,
  to: Tilt,
  is_flipped: Bool,
) {
  pivot = Pose { x: 300, y: 200, tilt: from, is_flipped }
  rider = Pose { ..pivot, x: 300 + i32(x), y: 200 + i32(y) }
  moved = rider.carried(pivot, pivot.tilted_to(to)) else panic("it tilts as the pivot does")
  (length, bearing) = (F64(x).hypot(F64(y)), F64(y).atan2(F64(x)) + F64(to - from).to_radians())
  expect (F64(moved.x - 300) - length * bearing.cos()).abs() < 0.500001
  expect (F64(moved.y - 200) - length * bearing.sin()).abs() < 0.500001
  expect moved.tilt == to and moved.is_flipped == is_flipped
}

// The rest is a slow, plain version of the rules for a turn.

fn seen_alone(puzzle: Puzzle, group: Group, poses: [Pose]) -> Verdict {
  var bodies = List<Body>(), own = List<Pose>()
  for zebra, pose in poses {
    if group.movers[zebra] {
      bodies.push(puzzle.bodies[zebra])
      own.push(pose)
    }
  }

  judge(look_everywhere(bodies, own), puzzle.strictness)
}

fn least_slide(middles: [Int], span: Int) -> Int? {
  slides = List<Int>.filled_by(1001, i => i - 500)
  slides.filter(by => middles.all(at => 140 <= at + by <= span - 140)).min_by(by => by.abs())
}

fn plainly_turned(puzzle: Puzzle, group: Group, tilt: Int) -> Outcome {
  (pivot, degrees) = (group.pose(), tilt - group.pose().tilt)
  (cos, sin) = (F64(degrees).to_radians().cos(), F64(degrees).to_radians().sin())
  var poses = group.board.poses, across = List<Int>(), down = List<Int>()
  for zebra, edit pose in poses {
    if not group.movers[zebra] { continue }
    (x, y) = (F64(pose.x - pivot.x), F64(pose.y - pivot.y))
    pose.tilt = Tilt.of(pose.tilt + degrees) else return :closed(:too_steep(zebra))
    pose.x = i32((F64(pivot.x) + x * cos - y * sin).round().to_int_clamped())
    pose.y = i32((F64(pivot.y) + x * sin + y * cos).round().to_int_clamped())
    across.push(pose.x)
    down.push(pose.y)
  }

  dx = least_slide(across, puzzle.plain.width) else return :closed(:no_room)
  dy = least_slide(down, puzzle.plain.height) else return :closed(:no_room)
  for zebra, edit pose in poses {
    if group.movers[zebra] {
      pose = Pose { ..pose, x: i32(pose.x + dx), y: i32(pose.y + dy) }
    }
  }

  (before, after) = (seen_alone(puzzle, group, group.board.poses), seen_alone(puzzle, group, poses))
  if after.count > before.count { return :closed(:breaks_up) }
  for i, is_flagged in after.flagged {
    if is_flagged and not before.flagged[i] { return :closed(:breaks_up) }
  }

  :open(Board.of(puzzle.plain, poses) else panic("they've slid in"))
}

fn plainly_taken(open: [Int], began: Int, aim: Aim) -> Int? {
  if aim.control == :pointing {
    gap = try open.map(tilt => (tilt - aim.asked).abs()).min()
    return open.filter(tilt => (tilt - aim.asked).abs() == gap).min_by(tilt => (tilt - began).abs())
  }

  if aim.asked > aim.now {
    open.first_where(tilt => tilt >= aim.asked) else try open.last()
  } else {
    open.last_where(tilt => tilt <= aim.asked) else try open.first()
  }
}

fn expect_plain_turns(puzzle: Puzzle, group: Group, edit rng: Rng) {
  turn = Turn(group)
  var open = List<Int>()
  for tilt in -45..=45 {
    outcome = turn.to(puzzle, tilt)
    expect outcome == plainly_turned(puzzle, group, tilt)
    if outcome is :open(_) { open.push(tilt) }
  }

  expect turn.to(puzzle, group.pose().tilt) == :open(group.board)
  for _ in 0..12 {
    (now, control) = (open[rng.below(open.size)], Control.all[rng.below(2)])
    asked = now + rng.between(1, 30) * (if rng.chance(0.5) { 1 } else { -1 })
    (reached, why) = tried(puzzle, turn, control, now, asked)
    expect reached == plainly_taken(open, group.pose().tilt, Aim { control, now, asked })
    expect (why is not none) == ((asked - reached) * (asked - now) > 0)
  }
}

test "groups of each herd turn as the plain version has it, in the open and in a corner" {
  set_time_limit(120s)
  chapter = each(0..7)
  puzzle = dealt(Chapter.all[chapter])
  var rng = random.new(chapter)
  var board = Board.of(puzzle.plain, puzzle.solution) else panic("a solution fits")
  for shove in [0, -999] {
    board.slide(board.poses.map(_ => true), shove, shove)
    poses = board.poses.map(pose => {
      puzzle.plain.slide(pose, pose.x + rng.between(-2, 2), pose.y + rng.between(-2, 2))
    })

    expect_plain_turns(puzzle, group_of(puzzle, poses, rng.below(poses.size)), edit rng)
  }
}

test "a fragile group turns as the plain version has it" {
  puzzle = dealt(:crowd)
  var rng = random.new(1)
  expect_plain_turns(puzzle, group_of(puzzle, fragile, each(0, 1)), edit rng)
}
