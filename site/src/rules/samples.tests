// Seams for the tests of the rules.
import ../point { point }
import ./seam { Seam, Stitch, Stripe }

pub fn stitch(front: Stripe, behind: Stripe) -> Stitch {
  Stitch { start: point(0.0, 0.0), end: point(0.0, 0.0), front, behind }
}

pub fn seam_of(matching: Size, broken: Size, front: Size = 0, behind: Size = 1) -> Seam {
  dark = Stripe { is_dark: true, heading: 90 }
  light = Stripe { is_dark: false, heading: 90 }
  stitches = List.filled(matching, stitch(dark, dark)) + List.filled(broken, stitch(dark, light))
  Seam { front, behind, stitches }
}
