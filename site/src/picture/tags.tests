import random
import test_tabs { BoundingBox, TestColor, css }
import ../helpers { Player, first_herd, play }
import ../play/herds { Herd }
import ../point { point }
import ../puzzle/samples { stacked }
import ../rules/pose { Pose }
import ../rules/survey
import ./marks { flag_color }
import ./scene { knob_place }

with test_tabs

fn distance(a: TestColor, b: TestColor) -> Int {
  (a.r - b.r).abs() + (a.g - b.g).abs() + (a.b - b.b).abs()
}

// Whether each of these pixels, counted from a tag's middle, has ink in it.
fn inked(player: Player, canvas: Str, tag: Painted, offsets: [Point]) -> List<Bool> {
  middle = tag.rect.middle()
  paper = player.tab.color_at(css(canvas), middle.x, middle.y - 9.0)
  offsets.map(offset => {
    distance(player.tab.color_at(css(canvas), middle.x + offset.x, middle.y + offset.y), paper)
      > 220
  })
}

const digit_shapes = """
  ..###.. #####.. ######. ...###. ######. ..####. ####### .#####.
  .####.. ######. ######. ..####. ######. .###### ####### #######
  ...##.. ....### ....### .##.##. ##..... ###.... ....### ###.###
  ...##.. ....### ..####. .#..##. ######. ######. ....##. ######.
  ...##.. ...###. ..####. ##..##. ####### ####### ...###. .##.###
  ...##.. ..###.. ....### ####### ....### ###..## ...##.. ##...##
  ...##.. .###... ....### ####### ....### ###..## ..###.. ##...##
  .###### ####### ####### ....##. ####### .###### ..##... #######
  .###### ####### ######. ....##. ######. ..####. .###... .#####.
  """

// Reads a digit from the canvas's pixels, as the shape that they're most like.
fn read_digit(player: Player, tag: Painted) -> Text {
  grid = List.filled_by(63, i => point(F64(i % 7 - 3), F64(i / 7 - 4)))
  (ink, rows) = (inked(player, "#sight", tag, grid), digit_shapes.lines())
  misses = List.filled_by(8, shape => {
    List.filled_by(63, i => ink[i] != (rows[i / 7][8 * shape + i % 7] == '#')).count(it => it)
  })

  "{1 + (misses.find(misses.min() else 0) else 0)}"
}

fn texts(tags: [Painted]) -> List<Text> { tags.map(tag => tag.text) }

test "the lion's tags count the zebras from left to right, in their very pixels" {
  (herd, count) = each((Herd.chapter(:crowd), 3), (Herd.chapter(:dazzle), 8))
  player = play(herd)
  player.tab.resize(1280, 800, pixel_ratio: 3.0)
  tags = player.tags(canvas: "#sight")
  expect texts(tags) == List.filled_by(count, i => "{i + 1}")
  expect tags.map(tag => read_digit(player, tag)) == texts(tags)

  // In the larger herd, some zebras stand one above another.
  if count == 3 {
    expect texts(tags.sorted_by(tag => tag.rect.x)) == ["1", "2", "3"]
  }
}

test "a seam's tag gives its percentage, and each tag's ink is as long as its words" {
  player = first_herd()
  player.tab.resize(1280, 800, pixel_ratio: 3.0)
  player.arrange(stacked)
  expect texts(player.tags()) == ["Zeke", "⚑ Zara hidden", "✓ 56%"]
  for tag in player.tags() {
    for side in [-1.0, 1.0] {
      edge = F64(tag.rect.width) / 2.0
      ends = List.filled_by(25, i => point(side * (edge - F64(7 + i / 5)), F64(2 * (i % 5) - 4)))
      expect inked(player, "#plain", tag, ends).has(true)
      expect inked(player, "#plain", tag, [point(side * (edge - 4.0), 0.0)]) == [false]
    }
  }
}

// What the plain should say, going by the lists beside it.
fn listed(player: Player, poses: [Pose], chosen: Size) -> List<Text> {
  var said = List<Text>()
  for zebra, button in player.tab.texts(css(".herd button")) {
    name = button.cut(' ').0
    if button.ends_with("hidden") {
      said.push("⚑ {name} hidden")
    } else if zebra == chosen {
      said.push(name)
    }
  }

  seams = survey.look(player.puzzle.bodies, poses).seams.filter(seam => seam.involves(chosen))
  for i, row in player.tab.texts(css(".seams li")) {
    if seams[i].stitches.size < 10 { continue }
    figure = row.words().list()[1]
    if row.ends_with("too short") {
      said.push("too short")
    } else {
      said.push(if row.ends_with("merged") { "✓ {figure}" } else { figure })
    }
  }

  said
}

// The winning huddle, with about half of its zebras knocked out of place.
fn jumbled(player: Player, seed: Int) -> List<Pose> {
  var rng = random.new(seed)
  player.puzzle.solution.map(pose => {
    if rng.chance(0.5) { return pose }
    player.puzzle.plain.slide(pose, pose.x + rng.between(-70, 70), pose.y + rng.between(-50, 50))
  })
}

test "the tags agree with the count and the lists, whichever zebra is chosen" {
  set_time_limit(120s)
  player = play(:chapter(:dazzle))
  var seen = List<Text>()
  for seed in 0..4 {
    poses = jumbled(player, seed)
    player.arrange(poses)
    count = player.count().to_int() else panic("no count")
    expect texts(player.tags(canvas: "#sight")) == List.filled_by(count, i => "{i + 1}")
    for zebra in 0..poses.size {
      player.choose(zebra)
      expect texts(player.tags()).sorted() == listed(player, poses, zebra).sorted()
      seen.append(texts(player.tags()))
    }
  }

  expect ["⚑", "✓", "too short"].all(kind => seen.any(text => text.starts_with(kind)))
}

// Whether any pixel of a tag is on a zebra.
fn covers_a_zebra(player: Player, tag: Painted) -> Bool {
  (rect, scale) = (tag.rect, player.pixel(point(1.0, 1.0)).x)
  for zebra, pose in player.poses() {
    (frame, depth) = (pose.frame(), player.puzzle.bodies[zebra].depth)
    if (rect.middle() / scale - pose.center()).length() > 140.0 + F64(rect.width) / scale {
      continue
    }

    for x in rect.x..=rect.x + rect.width {
      for y in rect.y..=rect.y + rect.height {
        if depth.at(frame.to_body(point(F64(x), F64(y)) / scale)) > 0.0 { return true }
      }
    }
  }

  false
}

test "a name is over its own zebra's knob, and a flag has a line to its own zebra" {
  player = play(:chapter(:crowd))
  poses = [Pose { x: 600, y: 400 }, Pose { x: 250, y: 300 }, Pose { x: 250, y: 304 }]
  player.tab.resize(1280, 800, pixel_ratio: 3.0)
  player.arrange(poses)
  player.tab.click("Zara")
  [name, flag] = player.tags() else panic("not two tags")
  expect name.text == "Zara" and flag.text == "⚑ Zeke hidden"
  expect (name.rect.middle() - player.pixel(knob_place(poses[0]))).length() < 30.0
  (from, to) =
    (flag.rect.middle() / player.pixel(point(1.0, 1.0)).x, poses[1].center() - point(0.0, 10.0))
  expect not covers_a_zebra(player, flag)
  expect player.most_show(List.filled_by(10, i => from.mix(to, F64(i + 1) / 10.0)), flag_color)
}

test "a hint's outline is tagged, and a win has no numbers" {
  player = first_herd()
  player.tab.press("h")
  expect texts(player.tags()) == ["Zeke", "Here"]
  player.tab.press("h")
  expect texts(player.tags()) == ["Zeke", "✓ 100%"] and player.tags(canvas: "#sight").is_empty()
}

fn box_of(tag: Painted) -> BoundingBox {
  rect = tag.rect
  BoundingBox { x: F64(rect.x), y: F64(rect.y), width: F64(rect.width), height: F64(rect.height) }
}

// `chosen` is the pose of the zebra that has the knob.
fn expect_readable(player: Player, chosen: Pose) {
  knob = player.pixel(knob_place(chosen))
  for canvas in ["#plain", "#sight"] {
    // The canvas's own pixels are whole, though CSS may stretch them by a fraction.
    [width, height] = ["width", "height"].map(
      name => player.tab.attribute(css(canvas), name)?.to_float() else 0.0
    ) else panic("not two sides")
    var taken = List<BoundingBox>()
    if canvas == "#plain" {
      taken.push(BoundingBox { x: knob.x - 13.0, y: knob.y - 13.0, width: 26.0, height: 26.0 })
    }

    for box in player.tags(canvas: canvas).map(box_of) {
      expect box.x >= 0.0 and box.x + box.width <= width
      expect box.y >= 0.0 and box.y + box.height <= height
      expect not taken.any(other => other.overlaps(box))
      taken.push(box)
    }
  }
}

test "after two hints in the largest herd, no tag covers another, the knob or a zebra" {
  player = play(:chapter(:dazzle))
  for _ in 0..4 { player.tab.press("h") }
  zeke = Pose { x: 635, y: 431, tilt: 10 }
  expect player.tab.stored(:local, "progress")?.contains(`"x":635,"y":431,"tilt":10`) == true
  for width in [1280, 390] {
    player.tab.resize(width, 800)
    expect texts(player.tags()) == ["Zeke", "⚑ Zed hidden", "✓ 100%", "8%"]
    expect_readable(player, zeke)
    expect not player.tags().any(tag => covers_a_zebra(player, tag))
  }
}

// All in one heap, in a corner of the plain or near its middle.
fn heaped(player: Player, x: Int, y: Int) -> List<Pose> {
  List.filled_by(8, zebra => {
    player.puzzle.plain.slide(player.puzzle.solution[zebra], x + 9 * zebra, y + 5 * zebra)
  })
}

test "tags are inside the picture and clear of each other and the knob, however the herd stands" {
  set_time_limit(120s)
  player = play(:chapter(:dazzle))
  player.tab.resize(each(320, 390, 1280), 800)
  heaps = [(0, 0), (1080, 720), (0, 720), (500, 300)].map(((x, y)) => heaped(player, x, y))
  for poses in heaps + [jumbled(player, 0), jumbled(player, 1)] {
    player.arrange(poses)
    for zebra in [0, 3, 7] {
      player.choose(zebra)
      expect_readable(player, poses[zebra])
    }
  }
}

test "on a phone, no tag covers a zebra all through the largest herd, nor do the win's buttons" {
  set_time_limit(120s)
  player = play(:chapter(:dazzle))
  tab = player.tab
  tab.resize(390, 800)
  while tab.is_enabled(css(".hint")) {
    tab.press("h")
    expect not player.tags().any(tag => covers_a_zebra(player, tag))
  }

  expect player.is_celebrating()
  tab.click("Keep looking")
  pictures = tab.bounding_boxes(css("canvas"))
  expect not pictures.any(picture => picture.overlaps(tab.bounding_box(css(".banner"))))
}
