// The page as a whole. Each subject has a file of its own.
import test_tabs { css, open_tab }
import ./helpers { DialogLines, Player, first_herd, play }
import ./point { point }
import ./rules/pose { Pose }

with test_tabs

test "the first herd stands apart, and the lion counts both" {
  player = first_herd()
  expect player.count() == "2"
  for zebra, pose in player.puzzle.start { expect player.shows(zebra, pose) }
}

test "the lower zebra is drawn in front" {
  player = first_herd()
  for (lower, dy) in [(1, 2), (0, -2)] {
    poses = [Pose { x: 330, y: 240 }, Pose { x: 341, y: i32(240 + dy) }]
    player.arrange(poses)

    // The barrel at this height is clear of the flag and of the hidden zebra's dashed outline.
    expect player.shows(lower, poses[lower], height: 10.0)
  }
}

test "the largest herd can be dragged about and solved by hints" {
  set_time_limit(120s)
  player = play(:chapter(:dazzle))
  player.follow_hints_to("2")
  player.point_at(point(540.0, 380.0))
  player.tab.pointer_down()
  for step in 1..=10 { player.point_at(point(540.0 + 3.0 * F64(step), 380.0)) }
  expect player.count() != "1"
  player.tab.pointer_up()
  player.follow_hints_to("1")
}

test "random clicks and keys break nothing" {
  set_time_limit(120s)
  first_herd().tab.run_random_steps(60)
}

test "the first game goes as README.md shows" {
  set_time_limit(120s)
  player = Player(open_tab("/"))
  tab = player.tab
  expect tab.is_visible("Two by Two") and tab.texts(css(".tally")) == ["He counts 2"]
  for button in ["Hint", "Walk there"] { tab.click(button) }
  expect tab.texts(css(".seams li")) == ["Zara 100% merged"] and player.count() == "1"
  expect player.read_dialog() == DialogLines {
    beast: "It has 2 heads and 8 legs, and is 2.7 meters long. The lion thinks better of it.",
    longest: "Your longest yet",
    help_taken: "Solved with 1 hint",
  }

  where_he_walked = player.poses()[1].center()
  tab.click("Start over")
  player.drag(player.puzzle.start[1].center(), where_he_walked)
  expect player.read_dialog().help_taken == "★ Solved without a hint"
}
