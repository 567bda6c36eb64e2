import test_tabs { css }
import ../helpers { play }
import ../puzzle/hint { find }

with test_tabs

test "a hint that gets a zebra flagged says so, for as long as it stands" {
  set_time_limit(120s)
  player = play(:chapter(:dazzle))
  for said in ["", "", "This hides Zed for now"] {
    player.press("h")
    expect player.notices().join("") == said
  }

  // Zed is flagged already while the zebra is held over its outline.
  poses = player.poses()
  hint = find(player.puzzle, poses) else panic("no hint")
  player.hold(poses[hint.zebra].center(), hint.pose.center())
  expect player.tab.has_text(css(".herd"), "hidden")
  expect player.notices() == ["This hides Zed for now"]
  player.press("escape")
  player.tab.pointer_up()

  for key in ["n", "up"] { player.press(key) }
  expect player.notices().is_empty()
  player.press("ctrl+z")
  expect player.notices() == ["This hides Zed for now"]
  player.press("h")
  expect player.notices().is_empty() and player.tab.count(css(".flag")) == 1
}

test "each hint names just the zebras that gain a flag when it's followed" {
  set_time_limit(120s)
  player = play(:chapter(:dazzle))
  while player.tab.is_enabled(css(".hint")) {
    before = player.tab.texts(css(".herd button"))
    player.press("h")
    said = player.notices().join("")
    player.press("h")
    for zebra, button in player.tab.texts(css(".herd button")) {
      is_new = button.ends_with("hidden") and not before[zebra].ends_with("hidden")
      expect said.contains(button.cut(' ').0) == is_new
    }
  }
}
