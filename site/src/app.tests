// The page as a whole. Each subject has a file of its own.
import test_tabs
import ./helpers { first_herd, play }
import ./point { point }
import ./rules/pose { Pose }

with test_tabs

test "the first herd stands apart, and the lion counts both" {
  player = first_herd()
  expect player.count() == "2"
  for zebra, pose in player.puzzle.start { expect player.shows(zebra, pose) }
}

test "the lower zebra is drawn in front" {
  player = first_herd()
  for (lower, dy) in [(1, 2), (0, -2)] {
    poses = [Pose { x: 330, y: 240 }, Pose { x: 341, y: i32(240 + dy) }]
    player.arrange(poses)

    // The barrel at this height is clear of the flag and of the hidden zebra's dashed outline.
    expect player.shows(lower, poses[lower], height: 10.0)
  }
}

test "the largest herd can be dragged about and solved by hints" {
  set_time_limit(120s)
  player = play(:chapter(:dazzle))
  player.follow_hints_to("2")
  player.point_at(point(540.0, 380.0))
  player.tab.pointer_down()
  for step in 1..=10 { player.point_at(point(540.0 + 3.0 * F64(step), 380.0)) }
  expect player.count() != "1"
  player.tab.pointer_up()
  player.follow_hints_to("1")
}

test "random clicks and keys break nothing" {
  set_time_limit(120s)
  first_herd().tab.run_random_steps(60)
}
