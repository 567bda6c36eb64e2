import ../point { Point, point }
import ../puzzle/hint { Hint }
import ../rules/pose { Plain, Pose }
import ../rules/seam { Seam, Strictness }
import ../rules/verdict { Verdict }

// What the pictures show, apart from the zebras' hides. They're painted again when this changes.
pub data Scene {
  plain: Plain,
  poses: List<Pose>,
  seams: List<Seam>,
  strictness: Strictness,
  verdict: Verdict,
  chosen: Size,
  // Marks the chosen zebra, and any that move with it.
  movers: List<Bool>,
  hint: Hint?,
}

// The knob that tilts the chosen zebra is on a stalk above its back.
pub const knob_height = 108.0

pub fn knob_place(pose: Pose) -> Point { pose.frame().to_plain(point(0.0, -knob_height)) }
