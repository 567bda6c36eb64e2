import ../point { point }
import ./samples { disc }
import ./verdict { judge }

fn at(x: i32, y: i32) -> Pose { Pose { x, y } }

fn only_seam(bodies: [Body], poses: [Pose]) -> Seam {
  [seam] = look(bodies, poses).seams else panic("there should be one seam")
  seam
}

fn hidden_percent(cover: Cover) -> Int { 100 * cover.hidden / cover.total }

test "zebras that don't touch have no seam, and nothing hidden" {
  sighting = look([disc(), disc()], [at(0, 0), at(201, 0)])
  expect sighting.seams.is_empty() and sighting.covers.all(cover => cover.hidden == 0)
}

// A third of the front disc's rim is over the other, which is 209 units, and it hides 39% of it.
test "the seam is the part of the lower zebra's outline that's over the other" {
  poses = [at(0, 100), at(0, 0)]
  seam = only_seam([disc(), disc()], poses)
  expect seam.front == 0 and seam.behind == 1
  expect 69 <= seam.stitches.size <= 71 and seam.percent() == 100

  covers = look([disc(), disc()], poses).covers
  expect covers[0].hidden == 0 and 38 <= hidden_percent(covers[1]) <= 40
}

test "sliding by half a stripe swaps the colors, and by a whole one mends them" {
  expect only_seam([disc(), disc()], [at(10, 100), at(0, 0)]).percent() == 0
  expect only_seam([disc(), disc()], [at(20, 100), at(0, 0)]).percent() == 100
}

test "stripes that cross don't match, even where their colors do" {
  seam = only_seam([disc(), disc()], [at(0, 100).tilted_to(40), at(0, 0)])
  expect seam.stitches.count(stitch => stitch.front.is_dark == stitch.behind.is_dark) > 20
  expect seam.matches() == 0
}

test "a flip mirrors the stripes" {
  (leaning, opposite) = (disc(slant: 0.6), disc(slant: -0.6))
  expect only_seam([leaning, opposite], [at(0, 100), at(0, 0)]).matches() == 0
  expect only_seam([leaning, opposite], [at(0, 100).flipped(), at(0, 0)]).percent() == 100
}

test "a boundary that a third zebra covers doesn't count" {
  bodies = [disc(), disc(), disc()]

  // The nearest disc stands almost on the second, and covers half of its rim.
  seams = look(bodies, [at(0, 0), at(0, 100), at(100, 101)]).seams
  seam = seams.first_where(it => it.front == 1 and it.behind == 0) else panic("no seam")
  expect 45 <= seam.stitches.size <= 55
  expect seam.stitches.all(stitch => (stitch.start - point(100.0, 101.0)).length() > 98.0)
}

test "a zebra has no boundary with one that it only reaches through another" {
  seams = look([disc(), disc(), disc()], [at(0, 0), at(0, 20), at(0, 160)]).seams
  expect seams.map(seam => (seam.front, seam.behind)) == [(2, 1), (1, 0)]
}

test "a stack merges, but is flagged and doesn't win" {
  verdict = judge(look([disc(), disc()], [at(0, 0), at(0, 20)]), 70)
  expect verdict.count == 1 and verdict.flagged == [true, false] and not verdict.is_win
}

test "two zebras can hide a third between them" {
  covers = look([disc(), disc(), disc()], [at(0, 0), at(-100, 1), at(100, 1)]).covers
  expect 77 <= hidden_percent(covers[0]) <= 79
}

test "the zebra at a place is the one that shows there" {
  (bodies, poses) = ([disc(), disc()], [at(0, 100), at(0, 0)])
  expect zebra_at(point(0.0, 50.0), bodies, poses) == 0
  expect zebra_at(point(0.0, -50.0), bodies, poses) == 1
  expect zebra_at(point(0.0, -105.0), bodies, poses) is none
  expect zebra_at(point(0.0, -105.0), bodies, poses, slack: 10.0) == 1
}
