// The toolbar, and the other ways to do what it does.
import test_tabs { css }
import ./helpers { first_herd }
import ./picture/scene { knob_place }
import ./rules/pose { Pose }

with test_tabs

test "the slider, the keys, the wheel and the knob all tilt the chosen zebra" {
  player = first_herd()
  (tab, start) = (player.tab, player.puzzle.start[0])
  tab.type("Tilt", "12")
  expect player.shows(0, start.tilted_to(12))
  tab.press("q")
  tab.press("shift+e")
  expect tab.value("Tilt") == "16" and tab.texts(css("#degrees")) == ["16°"]

  player.drag(knob_place(start.tilted_to(16)), knob_place(start.tilted_to(-25)))
  expect player.shows(0, start.tilted_to(-25))

  player.hold(start.center(), start.center())
  tab.scroll_by(css("#plain"), 0.0, 100.0)
  expect tab.value("Tilt") == "-23"
}

test "the button, the key and a double click all flip a zebra" {
  player = first_herd()
  (tab, start) = (player.tab, player.puzzle.start)
  tab.click("Flip")
  expect player.shows(0, start[0].flipped())
  tab.press("f")
  expect player.shows(0, start[0])
  player.point_at(start[1].center())
  tab.double_click(css("#plain"))
  expect player.shows(1, start[1].flipped()) and player.shows(0, start[0])
}

test "the arrows slide the chosen zebra, unless they're working the slider" {
  player = first_herd()
  (tab, start) = (player.tab, player.puzzle.start[1])
  for key in ["n", "shift+up", "shift+up", "down", "shift+right", "left", "left"] { tab.press(key) }
  moved = Pose { ..start, x: start.x + 8, y: start.y - 19 }
  expect player.shows(1, moved)
  tab.press_in("Tilt", "right")
  expect tab.value("Tilt") == "1"
}

test "starting over can be undone" {
  player = first_herd()
  (tab, start) = (player.tab, player.puzzle.start[0])
  expect tab.is_disabled("Start over") and tab.is_disabled("Redo")
  tab.click("Flip")
  tab.click("Start over")
  expect player.shows(0, start)
  tab.click("Undo")
  expect player.shows(0, start.flipped())
  tab.click("Redo")
  expect player.shows(0, start)
}

test "a nudge and a nudge back leave nothing to undo" {
  player = first_herd()
  tab = player.tab
  for key in ["left", "right"] { tab.press(key) }
  expect tab.is_disabled("Undo")
  for key in ["f", "left", "right"] { tab.press(key) }
  tab.click("Undo")
  expect player.shows(0, player.puzzle.start[0]) and tab.is_disabled("Undo")
}
