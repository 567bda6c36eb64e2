// Seams and zebras for the tests of the rules.
import math { tau }
import random
import ../point { point }
import ../zebra/body { Body }
import ../zebra/field { Field }
import ../zebra/skeleton { Skeleton }
import ./seam { Seam, Stitch, Stripe }

pub fn stitch(front: Stripe, behind: Stripe) -> Stitch {
  Stitch { start: point(0.0, 0.0), end: point(0.0, 0.0), front, behind }
}

pub fn seam_of(matching: Size, broken: Size, front: Size = 0, behind: Size = 1) -> Seam {
  dark = Stripe { is_dark: true, heading: 90 }
  light = Stripe { is_dark: false, heading: 90 }
  stitches = List.filled(matching, stitch(dark, dark)) + List.filled(broken, stitch(dark, light))
  Seam { front, behind, stitches }
}

// A round zebra, whose figures can be worked out by hand. Its stripes are 20 apart,
// and lean by `slant` units across for each unit down.
pub fn disc(slant: F64 = 0.0, radius: F64 = 100.0) -> Body {
  var rng = random.new(0)
  depth = Field.of(place => radius - place.length())
  Body.of(
    Skeleton(edit rng),
    depth,
    Field.of(place => (tau * (place.x + slant * place.y) / 20.0).cos()),
  )
}
