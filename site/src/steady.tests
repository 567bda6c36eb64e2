// The plain stays still under a hand.
import random
import test_tabs { css, wait }
import ./helpers { Player, first_herd, play, play_on_phone }
import ./play/herds { Herd }
import ./point { Point, point }
import ./rules/pose { Pose }

with test_tabs

const plain = css("#plain")

fn scroll_to_bottom(player: Player) {
  player.tab.scroll_by(css(".seams"), 0.0, 5000.0)
  expect player.tab.bounding_box(css("h1")).y < 0.0
}

// Slides a finger this many pixels to the right on the screen, wherever the plain may go.
fn slide_right(player: Player, from: Point, pixels: F64) {
  (tab, touch) = (player.tab, player.pixel(from))
  before = tab.bounding_box(plain)
  tab.finger_down(plain, touch.x, touch.y)
  pressed = tab.bounding_box(plain)
  tab.finger_move(plain, touch.x + pixels, touch.y + before.y - pressed.y)
  expect pressed == before and tab.bounding_box(plain) == before
  tab.finger_up()
}

test "a zebra that's slid to the right on a scrolled phone goes straight to the right" {
  set_time_limit(120s)
  player = play_on_phone(:chapter(:dazzle), 390, 800)
  for _ in 0..4 { player.tab.tap(css(".hint")) }
  scroll_to_bottom(player)
  expect player.poses()[2] == Pose { x: 169, y: 370 }
  slide_right(player, point(169.0, 370.0), 20.0)
  expect player.poses()[2] == Pose { x: 227, y: 370 }
}

test "a slip of one pixel on a scrolled phone doesn't break a win" {
  set_time_limit(120s)
  player = play_on_phone(:chapter(:dazzle), 390, 800)
  player.follow_hints_to("1")
  player.tab.reload()
  scroll_to_bottom(player)
  zinnia = player.poses()[6]
  expect (zinnia.x, zinnia.y, zinnia.tilt) == (322, 311, 13)
  slide_right(player, zinnia.center(), 1.0)
  expect player.poses()[6] == Pose { ..zinnia, x: 325 } and player.count() == "1"
}

// Picks up a zebra from a win, and carries it over the others and to the plain's corners, which
// changes the seams, the flags, the remark and the win's buttons. Then it's put back.
fn expect_still_in_a_drag(player: Player, zebra: Size) {
  (tab, won) = (player.tab, player.puzzle.solution)
  player.point_at(won[zebra].center())
  before = tab.bounding_box(plain)
  tab.pointer_down()
  expect tab.bounding_box(plain) == before and tab.count(css(".grabbing")) == 1
  for place in [point(0.0, 0.0), won[0].center(), won[1].center(), point(600.0, 400.0)] {
    player.point_at(place)
    expect tab.bounding_box(plain) == before
  }

  tab.press("escape")
  expect tab.bounding_box(plain) == before
  tab.pointer_up()
}

// At the narrowest of these, the lion's longer remarks take a third line.
const screens: List<(Int, Int)> = [
  (290, 600), (305, 640), (360, 740), (390, 800), (640, 360), (844, 390), (1280, 600), (1280, 800),
]

test "the plain stays still all through a drag, on any screen, however it's scrolled" {
  set_time_limit(120s)
  herd = each(Herd.chapter(:pair), Herd.chapter(:five))
  player = if each(true, false) { play_on_phone(herd, 390, 800) } else { play(herd) }
  player.arrange(player.puzzle.solution)
  var rng = random.new(0)
  for (width, height) in screens {
    player.tab.resize(width, height)
    for scroll in [5000, -rng.between(1, 150), -5000] {
      player.tab.scroll_by(css(".toolbar"), 0.0, F64(scroll))
      expect_still_in_a_drag(player, rng.below(player.puzzle.solution.size))
    }
  }
}

test "no key scrolls the plain from under a hand, and nor does the wheel" {
  player = first_herd()
  tab = player.tab
  tab.resize(844, 390)
  player.hold(point(490.0, 255.0), point(490.0, 200.0))
  before = tab.bounding_box(plain)
  for key in ["pagedown", "end", "space"] + List.filled(20, "tab") {
    tab.press(key)
    wait(300ms)
    expect tab.bounding_box(plain) == before
  }

  tab.scroll_by(css(".lion"), 0.0, 100.0)
  expect tab.bounding_box(plain) == before
}

test "the plain doesn't jump at the release either, and the room that takes is given back" {
  set_time_limit(120s)
  player = play_on_phone(:chapter(:dazzle), 390, 800)
  tab = player.tab
  for _ in 0..4 { tab.tap(css(".hint")) }
  scroll_to_bottom(player)
  before = tab.bounding_box(plain)
  slide_right(player, point(169.0, 370.0), 0.0)
  expect tab.bounding_box(plain) == before

  tab.scroll_by(css(".seams"), 0.0, -5000.0)
  scroll_to_bottom(player)
  seams = tab.bounding_box(css(".seams"))
  expect (seams.y + seams.height - 792.0).abs() < 1.0
}
