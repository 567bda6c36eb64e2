import ./samples { seam_of, stitch }

fn dark(heading: Heading) -> Stripe { Stripe { is_dark: true, heading } }
fn light(heading: Heading) -> Stripe { Stripe { is_dark: false, heading } }

test "a stitch needs both the color and the direction to match" {
  expect stitch(dark(90), dark(90)).is_match()
  expect stitch(light(90), light(125)).is_match()
  expect not stitch(light(90), light(126)).is_match()
  expect not stitch(dark(90), light(90)).is_match()
  expect not stitch(dark(0), dark(90)).is_match()
}

test "stripes that lean to either side of level are close" {
  expect stitch(dark(170), dark(25)).is_match()
  expect not stitch(dark(170), dark(26)).is_match()
}

test "it makes no difference which stripe is in front" (a: Stripe, b: Stripe) {
  expect stitch(a, b).is_match() == stitch(b, a).is_match()
}

test "a seam merges at the lion's figure, and not just under it" {
  expect seam_of(70, 30).fit(70) == :merged
  expect seam_of(699, 301).fit(70) == :mismatched
  expect seam_of(699, 301).percent() == 69
}

test "a perfect seam still has to be long enough" {
  expect seam_of(19, 0).fit(70) == :too_short
  expect seam_of(20, 0).fit(70) == :merged
  expect seam_of(0, 0).fit(70) == :mismatched
}
