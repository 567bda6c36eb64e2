// Nothing runs off the side of the screen.
import test_tabs { BrowserTab, css }
import ./helpers { play_on_phone }
import ./rules/pose { Pose }

with test_tabs

fn expect_lion_on_screen(tab: BrowserTab) {
  for (width, height) in [(640, 360), (667, 375), (740, 360)] {
    tab.resize(width, height)
    for box in tab.bounding_boxes(css("#count, #remark, #sight, .seams, .seams li > *")) {
      expect box.x >= 0.0 and box.x + box.width <= F64(width)
    }
  }
}

test "a phone on its side shows the lion's count, his view and the seams" {
  player = play_on_phone(:chapter(:pair), 640, 360)
  (tilt, count) = each((13, "2"), (-7, "1"))
  player.arrange([Pose { x: 330, y: 240 }, Pose { x: 372, y: 180, tilt }])
  expect player.count() == count
  expect_lion_on_screen(player.tab)
}

test "so it does when a large herd has been won by its hints" {
  set_time_limit(120s)
  player = play_on_phone(:chapter(:seven), 640, 360)
  player.follow_hints_to("1")
  expect_lion_on_screen(player.tab)
}
