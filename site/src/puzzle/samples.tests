// Herds and positions that several files of tests share.
import ../play/herds { Chapter, Herd }
import ../rules/board { Board }
import ../rules/pose { Pose }
import ./group { Group }
import ./puzzle { Puzzle, deal }

pub fn dealt(chapter: Chapter) -> Puzzle { deal(Herd.chapter(chapter).recipe()) }

pub fn shifted(pose: Pose, dx: i32, dy: i32) -> Pose {
  Pose { ..pose, x: pose.x + dx, y: pose.y + dy }
}

// The zebras that have merged with this one.
pub fn group_of(puzzle: Puzzle, poses: [Pose], zebra: Size) -> Group {
  board = Board.of(puzzle.plain, poses) else panic("the herd should fit")
  leaders = puzzle.judge(poses).leaders
  Group { board, zebra, movers: leaders.map(leader => leader == leaders[zebra]) }
}

// The second herd after one hint, with Zara and Ziggy merged.
pub const hinted: List<Pose> = [
  Pose { x: 221, y: 420 },
  Pose { x: 409, y: 210 },
  Pose { x: 357, y: 418, tilt: -6, is_flipped: true },
]

// The second herd, with Zara and Zeke only just merged. They part at -1°, 3° to 16° and 19°.
pub const fragile: List<Pose> = [
  Pose { x: 260, y: 300 },
  Pose { x: 428, y: 323, tilt: -9, is_flipped: true },
  Pose { x: 700, y: 140 },
]

// The second herd, with Zara and Ziggy merged, and a turn of -5° from merging with Zeke too.
pub const askew: List<Pose> = [
  Pose { x: 421, y: 250, tilt: 33 },
  Pose { x: 494, y: 230, tilt: 18 },
  Pose { x: 536, y: 322, tilt: 27, is_flipped: true },
]

// The first herd, which wins with Zeke at (372, 180) and (371, 180), where it's 2.7 meters long, at
// (348, 184), where it's 2.4, and at (216, 224), where it's 3.3.
pub fn with_zeke_at(x: i32, y: i32) -> List<Pose> {
  [Pose { x: 330, y: 240 }, Pose { x, y, tilt: -7 }]
}

// The first herd, with a seam of 56% that just fools its lion. Zeke is almost on top of Zara, so
// she's flagged.
pub const stacked: List<Pose> = [Pose { x: 330, y: 240 }, Pose { x: 338, y: 261, tilt: -3 }]
