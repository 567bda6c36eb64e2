import test_tabs { css, open_tab }
import ../helpers { Player, first_herd, play }
import ../point { point }
import ../rules/pose { Pose }

with test_tabs

test "a herd's link brings its zebras and its lion, and Back returns" {
  tab = first_herd().tab
  tab.press("n")
  tab.click("Flip")
  tab.click("Herd 3")
  player = Player(tab, :chapter(:square))
  expect player.count() == "4" and tab.texts(css("#title")) == ["A Square Meal"]
  expect tab.texts(css("#needed")) == ["58% fools this lion"] and tab.is_disabled("Undo")
  for zebra, pose in player.puzzle.start { expect player.shows(zebra, pose) }

  tab.back()
  expect player.count() == "2" and tab.texts(css("[aria-current]")) == ["1"]
}

test "Back returns to the herd that a visit began with, after that has been won" {
  player = Player(open_tab("/"), :chapter(:pair))
  player.follow_hints_to("1")
  player.tab.click("Herd 2")
  player.tab.back()
  expect player.tab.texts(css("#title")) == ["Two by Two"] and player.count() == "1"
}

test "Back and Forward show the herd that was there before, whatever has been won since" {
  set_time_limit(120s)
  player = Player(open_tab(each("/", "/?herd=0", "/?herd=1")), :chapter(:pair))
  (tab, wins) = (player.tab, each([true, false], [false, true], [true, true]))
  var titles = tab.texts(css("#title"))
  for i, is_won in wins {
    if is_won { player.follow_hints_to("1") }
    tab.click("Herd {i + 2}")
    titles.append(tab.texts(css("#title")))
  }

  for title in reverse titles[..2] {
    tab.back()
    expect tab.texts(css("#title")) == [title]
  }

  for title in titles[1..] {
    tab.forward()
    expect tab.texts(css("#title")) == [title]
  }
}

test "a wild herd's address gives a friend the same zebras" {
  tab = first_herd().tab
  tab.click("Wild herd")
  tab.click("3 zebras")
  herd = Herd.from_code(tab.address().strip_prefix("/?herd=") else "") else panic("no code")
  friend = Player(open_tab(tab.address(), browser: "friend"), herd)
  expect friend.count() == "3" and friend.shows(2, friend.puzzle.start[2])
}

test "an address that names no herd gets the first" {
  expect open_tab("/?herd=wild-99-x").texts(css("#title")) == ["Two by Two"]
}

test "a herd is found as it was left, but without a drag that hadn't ended" {
  player = first_herd()
  start = player.puzzle.start
  player.tab.click("Flip")
  player.hold(start[1].center(), start[1].center() - point(0.0, 60.0))
  player.tab.reload()
  expect player.shows(0, start[0].flipped()) and player.shows(1, start[1])
}

test "saved poses that don't fit the herd are ignored" {
  player = first_herd()
  on_plain = Pose { x: 300, y: 200 }
  for poses in [[on_plain].map(it => it), [on_plain, Pose { x: 9000, y: 200 }].map(it => it)] {
    player.arrange(poses)
    for zebra, pose in player.puzzle.start { expect player.shows(zebra, pose) }
  }
}

test "a win earns a star, or a tick after a hint, and the next visit goes on from there" {
  player = first_herd()
  (tab, [still, home]) = (player.tab, player.puzzle.solution) else panic("not a pair")
  player.arrange([still, Pose { ..home, x: home.x + 10 }])
  expect tab.count(css(".award")) == 0
  tab.press("shift+left")
  expect tab.is_visible("Herd 1, solved without a hint")

  tab.visit("/")
  expect tab.texts(css("#title")) == ["Three’s a Crowd"]
  player.follow_hints_to("1")
  expect tab.is_visible("Herd 2, solved") and tab.texts(css(".award")) == ["★", "✓"]
}

test "two tabs keep each other's herds" {
  (first, second) = (first_herd(), play(:chapter(:crowd)))
  first.tab.click("Flip")
  second.tab.click("Flip")
  first.tab.reload()
  second.tab.reload()
  for player in [first, second] { expect player.shows(0, player.puzzle.start[0].flipped()) }
}

test "a hint costs the star, even if it was taken in another tab or before a reload" {
  set_time_limit(120s)
  player = first_herd()
  [still, home] = player.puzzle.solution else panic("not a pair")
  player.arrange([still, Pose { ..home, x: home.x + 10 }])
  if each(true, false) {
    first_herd().tab.click("Hint")
  } else {
    player.tab.click("Hint")
    player.tab.reload()
  }

  player.steer(1, Pose { ..home, x: home.x + 10 }, home)
  expect player.count() == "1" and player.tab.is_visible("Herd 1, solved")
}

test "a hint for one herd doesn't cost another its star" {
  set_time_limit(120s)
  play(:chapter(:crowd)).tab.click("Hint")
  player = first_herd()
  player.win_by_hand()
  expect player.tab.is_visible("Herd 1, solved without a hint") and player.tab.is_visible("Herd 2")
}

// What the first version of the page saved, with lines broken to be read.
const first_save = """
  \{"entries":\{
    "1":\{"hints":0,"award":"star","poses":[
      \{"x":330,"y":240,"tilt":0,"is_flipped":false},
      \{"x":372,"y":180,"tilt":-7,"is_flipped":false}]},
    "wild-3-77":\{"hints":1,"award":"solved","poses":[
      \{"x":420,"y":300,"tilt":0,"is_flipped":false},
      \{"x":314,"y":259,"tilt":17,"is_flipped":true},
      \{"x":443,"y":354,"tilt":22,"is_flipped":true}]}}}
  """

test "herds that were won in the first version are still won" {
  set_time_limit(120s)
  tab = open_tab("/")
  tab.store(:local, "progress", first_save)
  for (code, help) in [("1", "★ Solved without a hint"), ("wild-3-77", "Solved with 1 hint")] {
    tab.visit("/?herd={code}")
    tab.click("See the beast")
    expect tab.texts(css("#count")) == ["1"] and tab.texts(css("#help-taken")) == [help]
  }
}
