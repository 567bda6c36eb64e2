// The rule for when two zebras merge. It knows nothing of their shapes, only of the stripes that
// meet along the boundary between them.
import ../point { Point }

// Stripes still run on if they bend by this many degrees at the boundary.
pub const widest_bend = 35

// A touch of two hoofs fools nobody, so a seam needs at least this many matching stitches.
pub const fewest_matches = 20

// The way that a stripe runs, in degrees. A stripe has no front or back, so 180 would be 0 again.
pub type Heading = Int where 0 <= it < 180

// How much of a seam has to match to fool a lion. Even the dullest needs more than half.
pub type Strictness = Int where 50 < it <= 100

pub data Stripe { is_dark: Bool, heading: Heading }

// A short piece of boundary, with the stripe on each side of it. All are about the same length.
pub data Stitch { start: Point, end: Point, front: Stripe, behind: Stripe }

// All the visible boundary between two zebras, which are given by their places in the herd.
pub data Seam { front: Size, behind: Size, stitches: List<Stitch> }

// Whether turning one heading by no more than 35 degrees, either way, gives the other. The claims
// here spell out README.md's figures, so that a change to a constant can't take them along.
spec fn are_aligned(a: Heading, b: Heading) -> Bool {
  (a - b).floor_mod(180) <= 35 or (b - a).floor_mod(180) <= 35
}

pub fn Stitch.is_match(self) -> Bool {
  claim result
    == (@front.is_dark == @behind.is_dark and are_aligned(@front.heading, @behind.heading))

  gap = (@front.heading - @behind.heading).abs()
  @front.is_dark == @behind.is_dark and min(gap, 180 - gap) <= widest_bend
}

pub fn Seam.matches(self) -> Size { @stitches.count(stitch => stitch.is_match()) }

// This rounds down, so that a seam never shows the lion's figure without having reached it.
pub fn Seam.percent(self) -> Int {
  spec matching = @stitches.count(stitch => stitch.is_match())
  claim if @stitches.is_empty() {
    result == 0
  } else {
    result * @stitches.size <= 100 * matching < (result + 1) * @stitches.size
  }

  if @stitches.is_empty() { 0 } else { 100 * @matches() / @stitches.size }
}

pub type Fit = merged | too_short | mismatched

pub fn Seam.fit(self, strictness: Strictness) -> Fit {
  spec matching = @stitches.count(stitch => stitch.is_match())
  spec is_close = matching > 0 and 100 * matching >= strictness * @stitches.size
  claim (result == :merged) == (is_close and matching >= 20)
  claim (result == :mismatched) == (not is_close)

  // The lion is never fooled by a boundary where most of the stripes break off.
  claim if result == :merged { matching > @stitches.size - matching }

  if @percent() < strictness { return :mismatched }
  if @matches() < fewest_matches { :too_short } else { :merged }
}

pub fn Seam.is_merged(self, strictness: Strictness) -> Bool { @fit(strictness) == :merged }

pub fn Seam.involves(self, zebra: Size) -> Bool { @front == zebra or @behind == zebra }
