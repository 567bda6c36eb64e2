import test_tabs { css }
import ../helpers { Player, first_herd }
import ../point { Point }
import ../puzzle/samples { shifted }
import ../rules/pose { Pose }

with test_tabs

// A test turns the wheel over the middle of the canvas, so this puts a part of a zebra there.
fn under_wheel(part: Point) -> Pose {
  Pose { x: i32(330 - part.x.to_int_clamped()), y: i32(220 - part.y.to_int_clamped()) }
}

fn turn_wheel(player: Player, notches: Int) {
  for _ in 0..notches.abs() {
    player.tab.scroll_by(css("#plain"), 0.0, if notches < 0 { -100.0 } else { 100.0 })
  }
}

fn tilts(player: Player) -> List<Text> {
  List.filled_by(2, zebra => {
    player.choose(zebra)
    player.tab.value("Tilt")
  })
}

test "small turns of the wheel add up to a degree, and a huge one tilts by only ten" {
  player = first_herd()
  (tab, poses) = (player.tab, [Pose { x: 330, y: 230 }, Pose { x: 520, y: 140 }])
  player.arrange(poses)
  for _ in 0..4 { tab.scroll_by(css("#plain"), 0.0, 12.0) }
  expect player.poses() == poses and tab.is_disabled("Undo")
  for (pixels, tilt) in [(12.0, 1), (2000.0, 11)] {
    tab.scroll_by(css("#plain"), 0.0, pixels)
    expect player.poses() == [poses[0].tilted_to(tilt), poses[1]]
  }

  tab.click("Undo")
  expect player.poses() == poses
}

test "the wheel goes on tilting a zebra whose nose has swung out from under the pointer" {
  player = first_herd()
  player.arrange([under_wheel(player.puzzle.bodies[0].skeleton.muzzle()), Pose { x: 330, y: 215 }])
  turn_wheel(player, 15)
  expect tilts(player) == ["30", "0"]
}

test "a spin of the wheel all goes to the zebra that it began on, wherever that was" {
  set_time_limit(120s)
  player = first_herd()
  skeleton = player.puzzle.bodies[0].skeleton
  knees = skeleton.other_legs.map(leg => leg[2].place)
  first = under_wheel(each(skeleton.muzzle(), skeleton.tuft().0, knees[0], knees[2]))
  for (second, notches) in [(shifted(first, 20, -10), 18), (Pose { x: 520, y: 140 }, -18)] {
    player.arrange([first, second])
    turn_wheel(player, notches)
    expect tilts(player) == ["{2 * notches}", "0"]
  }
}

test "the wheel lets go of a zebra that has been slid away, or once the pointer has moved" {
  player = first_herd()
  player.arrange([Pose { x: 330, y: 230 }, Pose { x: 520, y: 140 }])
  turn_wheel(player, 1)
  for _ in 0..16 { player.tab.press("shift+left") }
  turn_wheel(player, 1)
  expect tilts(player) == ["2", "0"]

  // In a narrower window, the canvas's middle is at another pixel.
  player.arrange([under_wheel(player.puzzle.bodies[0].skeleton.muzzle()), Pose { x: 520, y: 140 }])
  turn_wheel(player, -15)
  player.tab.resize(900, 800)
  turn_wheel(player, -1)
  expect tilts(player) == ["-30", "0"]
}
