import random { Rng }
import ../play/herds { Chapter, Herd }
import ../point { point }
import ../puzzle/puzzle { deal }
import ./samples { disc }
import ./slow_survey { Border, look_everywhere, read_picture }
import ./verdict { judge }

fn at(x: i32, y: i32) -> Pose { Pose { x, y } }

fn only_seam(bodies: [Body], poses: [Pose]) -> Seam {
  [seam] = look(bodies, poses).seams else panic("there should be one seam")
  seam
}

fn hidden_percent(cover: Cover) -> Int { 100 * cover.hidden / cover.total }

test "zebras that don't touch have no seam, and nothing hidden" {
  sighting = look([disc(), disc()], [at(0, 0), at(201, 0)])
  expect sighting.seams.is_empty() and sighting.covers.all(cover => cover.hidden == 0)
}

// A third of the front disc's rim is over the other, which is 209 units, and it hides 39% of it.
test "the seam is the part of the lower zebra's outline that's over the other" {
  poses = [at(0, 100), at(0, 0)]
  seam = only_seam([disc(), disc()], poses)
  expect seam.front == 0 and seam.behind == 1
  expect 69 <= seam.stitches.size <= 71 and seam.percent() == 100

  covers = look([disc(), disc()], poses).covers
  expect covers[0].hidden == 0 and 38 <= hidden_percent(covers[1]) <= 40
}

test "sliding by half a stripe swaps the colors, and by a whole one mends them" {
  expect only_seam([disc(), disc()], [at(10, 100), at(0, 0)]).percent() == 0
  expect only_seam([disc(), disc()], [at(20, 100), at(0, 0)]).percent() == 100
}

test "stripes that cross don't match, even where their colors do" {
  seam = only_seam([disc(), disc()], [at(0, 100).tilted_to(40), at(0, 0)])
  expect seam.stitches.count(stitch => stitch.front.is_dark == stitch.behind.is_dark) > 20
  expect seam.matches() == 0
}

test "a flip mirrors the stripes" {
  (leaning, opposite) = (disc(slant: 0.6), disc(slant: -0.6))
  expect only_seam([leaning, opposite], [at(0, 100), at(0, 0)]).matches() == 0
  expect only_seam([leaning, opposite], [at(0, 100).flipped(), at(0, 0)]).percent() == 100
}

test "a boundary that a third zebra covers doesn't count" {
  bodies = [disc(), disc(), disc()]

  // The nearest disc stands almost on the second, and covers half of its rim.
  seams = look(bodies, [at(0, 0), at(0, 100), at(100, 101)]).seams
  seam = seams.first_where(it => it.front == 1 and it.behind == 0) else panic("no seam")
  expect 45 <= seam.stitches.size <= 55
  expect seam.stitches.all(stitch => (stitch.start - point(100.0, 101.0)).length() > 98.0)
}

test "a zebra has no boundary with one that it only reaches through another" {
  seams = look([disc(), disc(), disc()], [at(0, 0), at(0, 20), at(0, 160)]).seams
  expect seams.map(seam => (seam.front, seam.behind)) == [(2, 1), (1, 0)]
}

test "a stack merges, but is flagged and doesn't win" {
  verdict = judge(look([disc(), disc()], [at(0, 0), at(0, 20)]), 70)
  expect verdict.count == 1 and verdict.flagged == [true, false] and not verdict.is_win
}

test "two zebras can hide a third between them" {
  covers = look([disc(), disc(), disc()], [at(0, 0), at(-100, 1), at(100, 1)]).covers
  expect 77 <= hidden_percent(covers[0]) <= 79
}

test "the zebra at a place is the one that shows there" {
  (bodies, poses) = ([disc(), disc()], [at(0, 100), at(0, 0)])
  expect zebra_at(point(0.0, 50.0), bodies, poses) == 0
  expect zebra_at(point(0.0, -50.0), bodies, poses) == 1
  expect zebra_at(point(0.0, -105.0), bodies, poses) is none
  expect zebra_at(point(0.0, -105.0), bodies, poses, slack: 10.0) == 1
}

test "the largest zebras that there could be have a seam as soon as they touch" {
  giant = disc(radius: 139.5)
  expect look([giant, giant], [at(0, 0), at(278, 0)]).seams.size == 1
  expect look([giant, giant], [at(0, 0), at(280, 0)]).seams.is_empty()
}

test "the first herd's zebras have a seam where only their heads meet" {
  bodies = deal(Herd.chapter(:pair).recipe()).bodies
  seam = only_seam(bodies, [at(220, 240), at(426, 243).flipped()])
  expect (seam.front, seam.behind, seam.stitches.size) == (1, 0, 6)
}

// Poses at any tilt, within `spread` of (440, 290). A third of them are level with one another.
fn jumble(size: Size, spread: Int, edit rng: Rng) -> List<Pose> {
  List.filled_by(size, _ => Pose {
    x: i32(440 + rng.between(-spread, spread)),
    y: if rng.below(3) == 0 { 290 } else { i32(290 + rng.between(-spread, spread) / 2) },
    tilt: rng.between(-40, 40).clamp(-40, 40),
    is_flipped: rng.chance(0.5),
  })
}

test "dealt herds measure just as they do when nothing is skipped" {
  set_time_limit(120s)
  chapter = Chapter.all[each(0..7)]
  puzzle = deal(Herd.chapter(chapter).recipe())
  var rng = random.new(Int(chapter))
  var trials: List<List<Pose>> = [puzzle.start, puzzle.solution]
  for spread in 0..300 by 10 { trials.push(jumble(chapter.size, spread, edit rng)) }
  for poses in trials {
    (fast, slow) = (look(puzzle.bodies, poses), look_everywhere(puzzle.bodies, poses))
    expect fast.covers == slow.covers
    expect fast.seams.sorted_by(seam => (seam.front, seam.behind)) == slow.seams
  }
}

// A picture is rough at a seam's ends and along its slopes, so it may be out by five stitches and a
// twentieth of the seam.
fn agrees(seam: Seam?, border: Border) -> Bool {
  (stitches, matches) = (F64(seam?.stitches.size else 0), F64(seam?.matches() else 0))
  slack = 5.0 + stitches / 20.0
  (border.length / 3.0 - stitches).abs() < slack and (border.matching / 3.0 - matches).abs() < slack
}

test "dealt herds measure as they do in a picture, with stitches of 3 cm" {
  set_time_limit(120s)
  chapter = Chapter.all[each(0..7)]
  puzzle = deal(Herd.chapter(chapter).recipe())
  var rng = random.new(Int(chapter))
  (heap, straggle) = (jumble(chapter.size, 80, edit rng), jumble(chapter.size, 200, edit rng))
  for poses in [puzzle.solution, heap, straggle] {
    sighting = look(puzzle.bodies, poses)
    reading = read_picture(puzzle.bodies, poses, 1080, 720)
    for front, cover in sighting.covers {
      percent = 100.0 * F64(cover.hidden) / F64(cover.total)
      expect (percent - reading.hidden_percents[front]).abs() < 2.0
      for behind in 0..poses.size {
        seam = sighting.seams.first_where(it => it.front == front and it.behind == behind)
        expect agrees(seam, reading.borders.get((front, behind)) else Border {})
      }
    }
  }
}
