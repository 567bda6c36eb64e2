// What Move groups does on the page.
import test_tabs { css }
import ./helpers { Player, first_herd, play }
import ./picture/scene { knob_place }
import ./point { point }
import ./puzzle/samples { askew, fragile, hinted, shifted, stacked }
import ./rules/pose { Pose, back_to_front }

with test_tabs

test "with Move groups on, merged zebras move together" {
  player = first_herd()
  solution = player.puzzle.solution
  player.arrange(solution)
  player.tab.click("Move groups")
  front = back_to_front(solution)[1]
  player.drag(solution[front].center(), solution[front].center() + point(30.0, -20.0))
  moved = Pose { ..solution[front], x: solution[front].x + 30, y: solution[front].y - 20 }
  expect player.count() == "1" and player.shows(front, moved)

  for key in ["g", "shift+left"] { player.tab.press(key) }
  expect player.count() == "2"
}

test "a group slides without the zebras that it hasn't merged with" {
  player = play(:chapter(:crowd))
  huddle = player.puzzle.solution
  loner = Pose { x: 140, y: 420 }
  player.arrange([huddle[0], huddle[1], loner])
  for key in ["n", "g", "shift+right", "shift+right"] { player.tab.press(key) }
  expect player.count() == "2" and player.shows(0, shifted(huddle[0], 20, 0))
  expect player.shows(2, loner)
}

// The second herd with Zara and Ziggy merged, Ziggy chosen, and Move groups on.
fn after_a_hint() -> Player {
  player = play(:chapter(:crowd))
  for key in ["h", "h", "g"] { player.tab.press(key) }
  expect player.poses() == hinted
  player
}

fn expect_pair(player: Player, zara: Pose, ziggy: Pose) {
  expect player.poses() == [zara, hinted[1], ziggy] and player.count() == "2"
}

test "the key, the button and a double click flip a group in one step, until Move groups is off" {
  player = after_a_hint()
  tab = player.tab
  for way in 0..3 {
    match way {
      0 => tab.press("f")
      1 => tab.click("Flip")
      else => {
        player.point_at(hinted[2].center())
        tab.double_click(css("#plain"))
      }
    }

    expect_pair(player, Pose { x: 493, y: 420, is_flipped: true }, Pose { x: 357, y: 418, tilt: 6 })
    tab.click("Undo")
    expect_pair(player, hinted[0], hinted[2])
  }

  for key in ["g", "f"] { tab.press(key) }
  expect player.poses() == [hinted[0], hinted[1], hinted[2].flipped()] and player.count() == "3"
}

test "a group that's flipped over the edge slides in" {
  player = after_a_hint()
  for control in ["Zara", "Flip"] { player.tab.click(control) }
  expect_pair(player, Pose { x: 276, y: 420, is_flipped: true }, Pose { x: 140, y: 418, tilt: 6 })
}

test "a flip in the middle of a drag acts on what's being dragged, as a part of that step" {
  player = after_a_hint()
  player.hold(hinted[2].center(), hinted[2].center() + point(40.0, 0.0))
  for key in ["g", "f"] { player.tab.press(key) }
  player.tab.pointer_up()
  expect_pair(player, Pose { x: 533, y: 420, is_flipped: true }, Pose { x: 397, y: 418, tilt: 6 })
  player.tab.click("Undo")
  expect_pair(player, hinted[0], hinted[2])
}

test "a run of tilts turns a group about its chosen zebra, and turning back leaves no step" {
  player = after_a_hint()
  player.press("e", times: 10)
  expect_pair(player, Pose { x: 223, y: 396, tilt: 10 }, hinted[2].tilted_to(4))
  player.press("shift+q", times: 3)
  expect_pair(player, Pose { x: 222, y: 420, tilt: -5 }, Pose { ..hinted[2], y: 406, tilt: -11 })
  player.press("shift+e")
  expect_pair(player, hinted[0], hinted[2])
  player.tab.click("Undo")
  expect player.poses() == player.puzzle.start
}

test "the slider stops when one of the group can tilt no further, and that's saved" {
  player = after_a_hint()
  for _ in 0..2 {
    player.tab.type("Tilt", "40")
    expect player.tab.value("Tilt") == "34" and player.notices() == ["Zara can’t tilt any further"]
  }

  player.tab.reload()
  expect_pair(player, Pose { x: 252, y: 332, tilt: 40 }, hinted[2].tilted_to(34))
  expect player.shows(2, hinted[2].tilted_to(34), height: 10.0)
}

// The second herd with Zara and Zeke only just merged, Zara chosen, and Move groups on.
fn only_just_merged() -> Player {
  player = play(:chapter(:crowd))
  player.arrange(fragile)
  for control in ["Zara", "Move groups"] { player.tab.click(control) }
  player
}

fn expect_tilt(player: Player, tilt: Int, is_short: Bool = false) {
  expect player.notices().join("") == (if is_short { "That would break up the group" } else { "" })
  expect player.tab.value("Tilt") == "{tilt}" and player.poses()[0].tilt == tilt
  expect player.count() == "2" and player.poses()[2] == fragile[2]
}

test "a key jumps the angles that would break up a group" {
  player = only_just_merged()
  for tilt in [1, 2, 17] {
    player.press("e")
    expect_tilt(player, tilt)
  }

  expect player.poses()[1] == Pose { x: 414, y: 371, tilt: 8, is_flipped: true }
}

test "the slider's own arrow keys step as Q and E do, and slide nobody" {
  player = only_just_merged()
  player.tab.focus("Tilt")
  for (key, tilt) in [("right", 1), ("right", 2), ("right", 17), ("left", 2)] {
    player.press(key)
    expect_tilt(player, tilt)
    expect player.poses()[0] == fragile[0].tilted_to(tilt)
  }

  player.press("left", times: 5)
  expect_tilt(player, -3, is_short: true)
  player.tab.click("Undo")
  expect player.poses() == fragile
}

test "the slider takes the nearest open angle, and a key stops at the last" {
  player = only_just_merged()
  for (asked, tilt) in [(9, 2), (10, 17)] {
    player.tab.type("Tilt", "{asked}")
    expect_tilt(player, tilt, is_short: tilt < asked)
  }

  player.tab.click("Undo")
  expect player.poses() == fragile
  for (tilt, is_short) in [(-2, false), (-3, false), (-3, true)] {
    player.press("q")
    expect_tilt(player, tilt, is_short: is_short)
  }

  expect player.poses()[1] == Pose { x: 429, y: 314, tilt: -12, is_flipped: true }
}

test "the wheel jumps closed angles, as a key does" {
  player = play(:chapter(:crowd))
  player.arrange([Pose { ..fragile[0], x: 420 }, Pose { ..fragile[1], x: 588 }, fragile[2]])
  player.press("g")
  for tilt in [2, 17, 20] {
    player.tab.scroll_by(css("#plain"), 0.0, 100.0)
    expect_tilt(player, tilt)
  }
}

test "the knob turns a group, by the same angle however far that slides it in" {
  player = after_a_hint()
  knob = knob_place(hinted[2].tilted_to(-26))
  player.hold(knob_place(hinted[2]), knob)
  player.point_at(knob + point(0.1, 0.0))
  player.tab.pointer_up()
  expect_pair(player, Pose { x: 230, y: 420, tilt: -20 }, Pose { ..hinted[2], y: 372, tilt: -26 })
  player.tab.click("Undo")
  expect_pair(player, hinted[0], hinted[2])
}

test "pressing Move groups ends a run of tilts, but not one of nudges" {
  player = after_a_hint()
  for key in ["e", "g", "g", "e", "up", "g", "g", "up"] { player.press(key) }
  for tilt in [-4, -5, -6] {
    player.tab.click("Undo")
    expect player.poses()[2] == hinted[2].tilted_to(tilt)
  }
}

test "the reason for a stop moves nothing on the page, and goes with whatever is done next" {
  player = after_a_hint()

  // It's tall enough that choosing a zebra doesn't scroll it.
  player.tab.resize(390, 1000)
  plain = player.tab.bounding_box(css("#plain"))
  for key in ["q", "f", "up", "n", "g", "ctrl+z"] {
    player.tab.click("Ziggy")
    if player.tab.attribute("Move groups", "aria-pressed") != "true" { player.press("g") }
    player.tab.type("Tilt", if player.poses()[2].is_flipped { "40" } else { "-40" })
    expect player.notices() == ["Zara can’t tilt any further"]
    expect player.tab.bounding_box(css("#plain")) == plain
    expect not player.tab.bounding_box(css(".notices")).overlaps(plain)
    player.press(key)
    expect player.notices().is_empty()
  }
}

test "a lone zebra tilts to 40 degrees without a word, and so does one of a group that's off" {
  player = after_a_hint()
  for control in ["Zeke", "Ziggy"] {
    player.tab.click(control)
    player.press("shift+e", times: 10)
    expect player.tab.value("Tilt") == "40" and player.notices().is_empty()
    player.press("g")
  }

  expect player.poses() == [hinted[0], hinted[1].tilted_to(40), hinted[2].tilted_to(40)]
}

fn name_tag(player: Player) -> Text { player.tags()[0].text }

// Whether the grass is lit up just outside a zebra, where no other zebra is near.
fn is_outlined(player: Player, zebra: Size) -> Bool {
  (bodies, poses) = (player.puzzle.bodies, player.poses())
  rim = bodies[zebra].outline[0]
    .map(place => place - point(0.0, 2.3))
    .filter(place => bodies[zebra].depth.at(place) < -2.0)
    .map(place => poses[zebra].frame().to_plain(place))
    .filter(place => {
      List<Size>.filled_by(poses.size, other => other).all(other => {
        other == zebra or bodies[other].depth.at(poses[other].frame().to_body(place)) < -6.0
      })
    })

  List.filled_by(10, i => rim[i * rim.size / 10]).count(place => player.color_at(place).b > 150)
    >= 7
}

test "the whole group is outlined and counted in the name, while Move groups is on" {
  player = after_a_hint()
  player.tab.resize(each(390, 1280), 800, pixel_ratio: 3.0)
  expect name_tag(player) == "Ziggy + 1"
  expect List.filled_by(3, zebra => is_outlined(player, zebra)) == [true, false, true]
  player.press("g")
  expect name_tag(player) == "Ziggy"
  expect List.filled_by(3, zebra => is_outlined(player, zebra)) == [false, false, true]
  for control in ["Move groups", "Zeke"] { player.tab.click(control) }
  expect name_tag(player) == "Zeke"
  player.press("h", times: 2)
  expect name_tag(player) == "Zeke + 2"
}

test "a zebra that tilts into a merge turns alone, and is named alone, until that run ends" {
  player = first_herd()
  [still, home] = player.puzzle.solution else panic("not a pair")
  player.arrange([still, home.tilted_to(home.tilt + 20)])
  player.press("g")
  player.press("shift+q", times: 4)
  expect player.poses() == [still, home] and player.count() == "1" and name_tag(player) == "Zeke"
  player.press("g", times: 2)
  expect name_tag(player) == "Zeke + 1"
}

test "a flagged zebra's group is counted too" {
  player = first_herd()
  player.arrange(stacked)
  for control in ["Move groups", css(".herd button:first-child")] { player.tab.click(control) }
  expect player.tags().map(tag => tag.text) == ["Zara + 1", "⚑ Zara hidden", "✓ 56%"]
}

test "a group that's dropped near a match shuffles into it as one" {
  player = play(:chapter(:crowd))
  huddle = player.puzzle.solution
  player.arrange([shifted(huddle[0], -200, 0), shifted(huddle[1], -200, 0), huddle[2]])
  player.tab.click("Move groups")
  player.hold(shifted(huddle[0], -200, 0).center(), shifted(huddle[0], 8, 4).center())
  expect player.count() == "2"
  player.tab.pointer_up()
  expect player.count() == "1"
  player.tab.click("Zeke")
  expect player.tab.texts(css(".seams li")).has("Zara 100% merged")
}

test "a dropped group turns into a match, and one Undo takes back the drag and the shuffle" {
  player = play(:chapter(:crowd))
  apart = [shifted(askew[0], 0, 90), askew[1], shifted(askew[2], 0, 90)]
  player.arrange(apart)
  player.press("g")
  player.hold(apart[2].center(), askew[2].center())
  expect player.count() == "2"
  player.tab.pointer_up()
  [zara, zeke, ziggy] = player.poses() else panic("not three")
  expect zeke == askew[1] and zara.tilt - 33 == ziggy.tilt - 27 and ziggy.tilt < 27
  expect player.count() == "1" and player.tab.is_visible("Herd 2, solved without a hint")
  player.tab.click("Undo")
  expect player.poses() == apart
}

test "letting go of a group's knob shuffles the whole group" {
  player = play(:chapter(:crowd))
  player.arrange(askew)
  player.press("g")
  player.hold(knob_place(askew[2]), knob_place(askew[2].tilted_to(28)))
  expect player.count() == "2" and player.tab.value("Tilt") == "28"
  player.tab.pointer_up()
  [zara, zeke, ziggy] = player.poses() else panic("not three")
  expect player.count() == "1" and zeke == askew[1] and zara.tilt - 33 == ziggy.tilt - 27
}

test "a hint's outline doesn't pull one zebra out of a group that's dropped beside it" {
  player = play(:chapter(:crowd))
  (zara, zeke) = (Pose { x: 425, y: 301 }, Pose { x: 496, y: 227, tilt: 18 })
  player.arrange([zara, zeke, Pose { x: 561, y: 289, tilt: -6, is_flipped: true }])

  // The hint is for Zara to go 10 cm up. It stands again once Zeke is back where he was.
  for key in ["h", "g", "shift+right"] { player.press(key) }
  player.hold(zara.center() + point(10.0, 0.0), zara.center())
  expect player.tab.is_visible("Walk there") and name_tag(player) == "Zara + 1"
  player.tab.pointer_up()
  poses = player.poses()
  expect poses[1].x - poses[0].x == 71 and poses[1].y - poses[0].y == -74
}
