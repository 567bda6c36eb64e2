import ../rules/pose { Plain, Pose }
import ../rules/seam { Seam, Strictness }
import ../rules/verdict { Verdict }

// What the pictures show, apart from the zebras' hides. They're painted again when this changes.
pub data Scene {
  plain: Plain,
  poses: List<Pose>,
  seams: List<Seam>,
  strictness: Strictness,
  verdict: Verdict,
  chosen: Size,
}
