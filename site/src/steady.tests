// The plain stays still under a hand.
import test_tabs { css }
import ./helpers { Player, play_on_phone }
import ./point { Point, point }
import ./rules/pose { Pose }

with test_tabs

const plain = css("#plain")

fn scroll_to_bottom(player: Player) {
  player.tab.scroll_by(css(".seams"), 0.0, 5000.0)
  expect player.tab.bounding_box(css("h1")).y < 0.0
}

// Slides a finger this many pixels to the right on the screen, wherever the plain may go.
fn slide_right(player: Player, from: Point, pixels: F64) {
  (tab, touch) = (player.tab, player.pixel(from))
  before = tab.bounding_box(plain)
  tab.finger_down(plain, touch.x, touch.y)
  pressed = tab.bounding_box(plain)
  tab.finger_move(plain, touch.x + pixels, touch.y + before.y - pressed.y)
  expect pressed == before and tab.bounding_box(plain) == before
  tab.finger_up()
}

test "a zebra that's slid to the right on a scrolled phone goes straight to the right" {
  set_time_limit(120s)
  player = play_on_phone(:chapter(:dazzle), 390, 800)
  for _ in 0..4 { player.tab.tap(css(".hint")) }
  scroll_to_bottom(player)
  expect player.poses()[2] == Pose { x: 169, y: 370 }
  slide_right(player, point(169.0, 370.0), 20.0)
  expect player.poses()[2] == Pose { x: 227, y: 370 }
}

test "a slip of one pixel on a scrolled phone doesn't break a win" {
  set_time_limit(120s)
  player = play_on_phone(:chapter(:dazzle), 390, 800)
  player.follow_hints_to("1")
  player.tab.reload()
  scroll_to_bottom(player)
  zinnia = player.poses()[6]
  expect (zinnia.x, zinnia.y, zinnia.tilt) == (322, 311, 13)
  slide_right(player, zinnia.center(), 1.0)
  expect player.poses()[6] == Pose { ..zinnia, x: 325 } and player.count() == "1"
}
