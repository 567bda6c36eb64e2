import test_tabs { css, role }
import ../helpers { first_herd }

test "the help opens and closes, and keys don't reach the herd while it's open" with test_tabs {
  player = first_herd()
  player.tab.click("How to play")
  expect player.tab.has_text(role(:dialog), "more than half hidden")
  expect player.tab.has_text(role(:dialog), "Move groups slides, flips and tilts")
  expect player.tab.has_text(role(:dialog), "Each herd remembers your longest beast")
  player.tab.click(css("summary"))
  expect player.tab.is_visible("Bring back your longest beast")
  player.tab.press("f")
  player.tab.click("Got it")
  expect player.tab.count(css("dialog")) == 0 and player.shows(0, player.puzzle.start[0])
}
