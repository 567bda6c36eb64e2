import test_tabs { css, open_tab }
import ../helpers { Player, first_herd }
import ../puzzle/puzzle { deal }

with test_tabs

test "a herd's link brings its zebras and its lion, and Back returns" {
  tab = first_herd().tab
  tab.press("n")
  tab.click("Flip")
  tab.click("Herd 3")
  player = Player { tab, puzzle: deal(Herd.chapter(:square).recipe()) }
  expect player.count() == "4" and tab.texts(css("#title")) == ["A Square Meal"]
  expect tab.texts(css("#needed")) == ["60% fools this lion"] and tab.is_disabled("Undo")
  for zebra, pose in player.puzzle.start { expect player.shows(zebra, pose) }

  tab.back()
  expect player.count() == "2" and tab.texts(css("[aria-current]")) == ["1"]
}

test "a wild herd's address gives a friend the same zebras" {
  tab = first_herd().tab
  tab.click("Wild herd")
  tab.click("3 zebras")
  herd = Herd.from_code(tab.address().strip_prefix("/?herd=") else "") else panic("no code")
  friend = Player { tab: open_tab(tab.address(), browser: "friend"), puzzle: deal(herd.recipe()) }
  expect friend.count() == "3" and friend.shows(2, friend.puzzle.start[2])
}

test "an address that names no herd gets the first" {
  expect open_tab("/?herd=wild-99-x").texts(css("#title")) == ["Two by Two"]
}
