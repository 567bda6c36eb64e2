import test_tabs { css, open_tab }
import ../helpers { Player, first_herd, open_with, save_of }
import ../rules/pose { Pose }

with test_tabs

test "a herd's link brings its zebras and its lion, and Back returns" {
  tab = first_herd().tab
  tab.press("n")
  tab.click("Flip")
  tab.click("Herd 3")
  player = Player(tab, :chapter(:square))
  expect player.count() == "4" and tab.texts(css("#title")) == ["A Square Meal"]
  expect tab.texts(css("#needed")) == ["58% fools this lion"] and tab.is_disabled("Undo")
  for zebra, pose in player.puzzle.start { expect player.shows(zebra, pose) }

  tab.back()
  expect player.count() == "2" and tab.texts(css("[aria-current]")) == ["1"]
}

test "Back returns to the herd that a visit began with, after that has been won" {
  player = Player(open_tab("/"), :chapter(:pair))
  player.follow_hints_to("1")
  player.tab.click("Herd 2")
  player.tab.back()
  expect player.tab.texts(css("#title")) == ["Two by Two"] and player.count() == "1"
}

test "Back and Forward show the herd that was there before, whatever has been won since" {
  set_time_limit(120s)
  player = Player(open_tab(each("/", "/?herd=0", "/?herd=1")), :chapter(:pair))
  (tab, wins) = (player.tab, each([true, false], [false, true], [true, true]))
  var titles = tab.texts(css("#title"))
  for i, is_won in wins {
    if is_won { player.follow_hints_to("1") }
    tab.click("Herd {i + 2}")
    titles.append(tab.texts(css("#title")))
  }

  for title in reverse titles[..2] {
    tab.back()
    expect tab.texts(css("#title")) == [title]
  }

  for title in titles[1..] {
    tab.forward()
    expect tab.texts(css("#title")) == [title]
  }
}

test "a wild herd's address gives a friend the same zebras" {
  tab = first_herd().tab
  tab.click("Wild herd")
  tab.click("3 zebras")
  herd = Herd.from_code(tab.address().strip_prefix("/?herd=") else "") else panic("no code")
  friend = Player(open_tab(tab.address(), browser: "friend"), herd)
  expect friend.count() == "3" and friend.shows(2, friend.puzzle.start[2])
}

test "an address that names no herd gets the first" {
  expect open_tab("/?herd=wild-99-x").texts(css("#title")) == ["Two by Two"]
}

test "with no herd named, the first unsolved one opens, or the first once all are solved" {
  (solved, address, title) =
    each(("124", "/?herd=9", "A Square Meal"), ("1234567", "/", "Two by Two"))
  var entries = List<Text>()
  for code in solved.chars { entries.push("\"{code}\":\{\"award\":\"solved\"}") }
  tab = open_with(save_of(entries.join(",")), address: address)
  expect tab.texts(css("#title")) == [title]
}

test "a win earns a star, or a tick after a hint, and the next visit goes on from there" {
  player = first_herd()
  (tab, [still, home]) = (player.tab, player.puzzle.solution) else panic("not a pair")
  player.arrange([still, Pose { ..home, x: home.x + 10 }])
  expect tab.count(css(".award")) == 0
  tab.press("shift+left")
  expect tab.is_visible("Herd 1, solved without a hint")

  tab.visit("/")
  expect tab.texts(css("#title")) == ["Three’s a Crowd"]
  player.follow_hints_to("1")
  expect tab.is_visible("Herd 2, solved") and tab.texts(css(".award")) == ["★", "✓"]
}
