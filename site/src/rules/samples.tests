// Seams for the tests of the rules.
import vectors { Vec2 }
import ./seam { Seam, Stitch, Stripe }

pub fn stitch(front: Stripe, behind: Stripe) -> Stitch {
  Stitch { start: Vec2.zero(), end: Vec2.zero(), front, behind }
}

pub fn seam_of(matching: Size, broken: Size, front: Size = 0, behind: Size = 1) -> Seam {
  dark = Stripe { is_dark: true, heading: 90 }
  light = Stripe { is_dark: false, heading: 90 }
  stitches = List.filled(matching, stitch(dark, dark)) + List.filled(broken, stitch(dark, light))
  Seam { front, behind, stitches }
}
