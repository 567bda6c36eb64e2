import test_tabs { css }
import ../helpers { Player, first_herd, play }
import ../play/words
import ../point { point }
import ../puzzle/samples { shifted, stacked }
import ../rules/pose { Pose }
import ../play/herds

with test_tabs

// The first herd, with its second zebra ten units to the right of a win.
fn nearly_won() -> Player {
  player = first_herd()
  [still, home] = player.puzzle.solution else panic("not a pair")
  player.arrange([still, Pose { ..home, x: home.x + 10 }])
  player
}

test "a win shows the beast, which can be shared, and leads on to the next herd" {
  player = nearly_won()
  tab = player.tab
  expect not player.is_celebrating()
  tab.press("shift+left")
  expect player.is_celebrating()
  expect tab.has_text(css("#beast"), words.beast(player.puzzle.bodies, player.puzzle.solution))
  expect tab.texts(css("#help-taken")) == ["★ Solved without a hint"]

  tab.click("Copy a link")
  expect (tab.copied() else "").ends_with("/?herd=1")
  tab.click(css("dialog button", text: "Next herd"))
  expect not player.is_celebrating() and player.count() == "3"
}

test "the beast comes once for each try, and counts the hints" {
  player = first_herd()
  tab = player.tab
  for key in ["h", "h"] { tab.press(key) }
  expect player.is_celebrating() and tab.texts(css("#help-taken")) == ["Solved with 1 hint"]
  tab.click("Keep looking")
  for button in ["Flip", "Undo"] { tab.click(button) }
  expect not player.is_celebrating()
  tab.reload()
  expect not player.is_celebrating()
  tab.click("See the beast")
  expect player.is_celebrating()

  tab.press("escape")
  tab.click("Start over")
  for key in ["h", "h"] { tab.press(key) }
  expect player.is_celebrating() and tab.texts(css("#help-taken")) == ["Solved with 1 hint"]
}

test "dragging through a win and out again wins nothing" {
  player = nearly_won()
  grip = player.puzzle.solution[1].frame().to_plain(point(60.0, -38.0))
  player.hold(grip + point(10.0, 0.0), grip)
  expect player.count() == "1" and not player.is_celebrating()
  player.point_at(grip + point(0.0, -150.0))
  player.tab.pointer_up()
  expect not player.is_celebrating() and player.tab.count(css(".award")) == 0
}

test "a count of one with a hidden zebra is no win" {
  player = first_herd()
  player.arrange([stacked[0], shifted(stacked[1], 10, 0)])
  player.tab.press("shift+left")
  expect player.count() == "1" and player.tab.count(css(".flag")) == 1
  expect player.tab.name_of(css(".lion svg")) == "The lion looks suspicious"
  expect not player.is_celebrating() and player.tab.count(css(".award")) == 0
}

test "after the last herd comes a wild one of the same size" {
  set_time_limit(120s)
  player = play(:chapter(:dazzle))
  player.arrange(player.puzzle.solution)
  player.tab.click("New wild herd")
  expect player.tab.texts(css("#title")) == ["A Wild Herd of 8"] and player.count() == "8"
}

test "a wild herd's link names its size and its seed" {
  player = play(:wild(3, 77))
  player.arrange(player.puzzle.solution)
  for button in ["See the beast", "Copy a link"] { player.tab.click(button) }
  expect (player.tab.copied() else "").ends_with("/?herd=wild-3-77")
}

test "the buttons that come with a win don't cover the herd's name on a phone" {
  player = nearly_won()
  player.arrange(player.puzzle.solution)
  player.tab.resize(320, 640)
  expect not player.tab.bounding_box(css(".banner"))
    .overlaps(player.tab.bounding_box(css("#title")))
}

// These have the longest name, and the longest buttons.
test "a win's buttons are just above the plain and cover nothing, in a window of any size" {
  set_time_limit(120s)
  player = play(each(herds.Herd.chapter(:seven), herds.Herd.wild(2, 0)))
  player.arrange(player.puzzle.solution)
  tab = player.tab
  for width in 320..=1040 by 60 {
    for height in [360, 1100] {
      tab.resize(width, height)
      plain = tab.bounding_box(css("#plain"))
      others = tab.bounding_boxes(css("canvas, #title, .lion, nav"))
      buttons = tab.bounding_boxes(css(".banner button"))
      expect buttons.size == 2
      for button in buttons {
        expect plain.x <= button.x and button.x + button.width < plain.x + plain.width + 0.1
        expect 0.0 < plain.y - button.y < 40.0 and not others.any(other => other.overlaps(button))
      }
    }
  }
}

test "a phone has room for a win's buttons and a notice, and neither moves the plain" {
  player = play(:chapter(:seven))
  tab = player.tab
  tab.resize(each(320, 390), 800)
  plain = tab.bounding_box(css("#plain"))
  player.arrange(player.puzzle.solution)
  for key in ["g"] + List.filled(10, "shift+e") { tab.press(key) }
  tab.focus("See the beast")
  expect player.notices().size == 1 and not tab.overflows_horizontally(css("html"))
  (notice, banner) = (tab.bounding_box(css(".notices p")), tab.bounding_box(css(".banner")))
  now = tab.bounding_box(css("#plain"))
  expect now.y - tab.bounding_box(css("h1")).y == plain.y - 8.0
  expect not notice.overlaps(banner) and not notice.overlaps(now) and not banner.overlaps(now)
  expect not notice.overlaps(tab.bounding_box(css("#sight")))
}
