// What Move groups does on the page.
import test_tabs { css }
import ./helpers { Player, play }
import ./point { point }
import ./puzzle/samples { hinted }
import ./rules/pose { Pose }

with test_tabs

// The second herd with Zara and Ziggy merged, Ziggy chosen, and Move groups on.
fn after_a_hint() -> Player {
  player = play(:chapter(:crowd))
  for key in ["h", "h", "g"] { player.tab.press(key) }
  expect player.poses() == hinted
  player
}

fn expect_pair(player: Player, zara: Pose, ziggy: Pose) {
  expect player.poses() == [zara, hinted[1], ziggy] and player.count() == "2"
}

test "the key, the button and a double click flip a group in one step, until Move groups is off" {
  player = after_a_hint()
  tab = player.tab
  for way in 0..3 {
    match way {
      0 => tab.press("f")
      1 => tab.click("Flip")
      else => {
        player.point_at(hinted[2].center())
        tab.double_click(css("#plain"))
      }
    }

    expect_pair(player, Pose { x: 493, y: 420, is_flipped: true }, Pose { x: 357, y: 418, tilt: 6 })
    tab.click("Undo")
    expect_pair(player, hinted[0], hinted[2])
  }

  for key in ["g", "f"] { tab.press(key) }
  expect player.poses() == [hinted[0], hinted[1], hinted[2].flipped()] and player.count() == "3"
}

test "a group that's flipped over the edge slides in" {
  player = after_a_hint()
  for control in ["Zara", "Flip"] { player.tab.click(control) }
  expect_pair(player, Pose { x: 276, y: 420, is_flipped: true }, Pose { x: 140, y: 418, tilt: 6 })
}

test "a flip in the middle of a drag acts on what's being dragged, as a part of that step" {
  player = after_a_hint()
  player.hold(hinted[2].center(), hinted[2].center() + point(40.0, 0.0))
  for key in ["g", "f"] { player.tab.press(key) }
  player.tab.pointer_up()
  expect_pair(player, Pose { x: 533, y: 420, is_flipped: true }, Pose { x: 397, y: 418, tilt: 6 })
  player.tab.click("Undo")
  expect_pair(player, hinted[0], hinted[2])
}
