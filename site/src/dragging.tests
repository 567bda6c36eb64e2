// Picking a zebra up and putting it down.
import test_tabs { css }
import ./helpers { first_herd }
import ./point { point }
import ./puzzle/samples { shifted }
import ./rules/pose { Pose }

with test_tabs

test "a zebra follows the pointer from where it was picked up" {
  player = first_herd()
  start = player.puzzle.start[0]
  player.drag(start.center() + point(20.0, 0.0), start.center() + point(30.0, -60.0))
  expect player.shows(0, Pose { ..start, x: start.x + 10, y: start.y - 60 })
  expect not player.shows(0, start) and player.shows(1, player.puzzle.start[1])
}

test "a drag on the grass moves nothing" {
  player = first_herd()
  player.drag(point(330.0, 420.0), point(330.0, 300.0))
  for zebra, pose in player.puzzle.start { expect player.shows(zebra, pose) }
}

test "a press 12 cm above a zebra's back picks it up, and one 17 cm above doesn't" {
  player = first_herd()
  (tab, start) = (player.tab, player.puzzle.start)
  player.drag(point(183.0, 200.0), point(183.0, 160.0))
  expect player.poses() == start and tab.is_disabled("Undo")
  expect tab.attribute("Zara", "aria-pressed") == "true"

  player.drag(point(183.0, 205.0), point(183.0, 165.0))
  expect player.poses() == [start[0], Pose { x: 163, y: 215, is_flipped: true }]
  expect tab.attribute("Zeke", "aria-pressed") == "true"
}

test "a second finger can't take over a drag, and an interrupted one is put back" {
  player = first_herd()
  (start, plain) = (player.puzzle.start, css("#plain"))
  (first, second) = (player.pixel(start[0].center()), player.pixel(start[1].center()))
  player.tab.finger_down(plain, first.x, first.y)
  player.tab.finger_move(plain, first.x, player.pixel(start[0].center() - point(0.0, 50.0)).y)
  player.tab.finger_down(plain, second.x, second.y, finger: 2)
  player.tab.finger_move(plain, second.x, second.y - 90.0, finger: 2)
  player.tab.finger_up(finger: 2)
  expect player.shows(0, Pose { ..start[0], y: start[0].y - 50 }) and player.shows(1, start[1])

  player.tab.cancel_touch()
  expect player.shows(0, start[0])
}

test "Escape puts back a drag, and letting go afterward does nothing" {
  player = first_herd()
  start = player.puzzle.start[0]
  player.hold(start.center(), start.center() - point(0.0, 70.0))
  player.tab.press("escape")
  player.point_at(start.center() - point(0.0, 90.0))
  player.tab.pointer_up()
  expect player.shows(0, start) and player.tab.is_disabled("Undo")
}

test "a zebra that's dropped near a match shuffles into it, and one undo takes back both" {
  player = first_herd()
  (start, [still, home]) = (player.puzzle.start[1], player.puzzle.solution) else panic("not a pair")
  ready = Pose { ..home, x: start.x, y: start.y }
  player.arrange([still, ready])
  player.hold(ready.center(), home.center() + point(8.0, 5.0))
  expect player.count() == "2"
  player.tab.pointer_up()
  expect player.count() == "1"
  player.tab.click("Undo")
  expect player.count() == "2" and player.shows(1, ready)
}

test "a zebra that's only clicked doesn't shuffle" {
  player = first_herd()
  [still, home] = player.puzzle.solution else panic("not a pair")
  player.arrange([still, shifted(home, 8, 5)])
  grip = shifted(home, 8, 5).frame().to_plain(point(60.0, -38.0))
  player.drag(grip, grip)
  expect player.count() == "2" and player.tab.is_disabled("Undo")
}
