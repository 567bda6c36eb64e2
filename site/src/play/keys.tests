import test_tabs { css }
import ../helpers { Player, first_herd, play }
import ../point { point }
import ../rules/pose { Pose }

with test_tabs

// Holds the keys of a shortcut such as "shift+left", of which the last repeats.
fn hold(player: Player, keys: Str) {
  names = keys.replace("mod", "ctrl")
  var held = names.split('+').list()
  last = held.pop() else panic("a shortcut has a key")
  for key in held { player.tab.key_down(key) }
  player.hold_key(last, 5)
  for key in held { player.tab.key_up(key) }
}

// The hint's button has the focus, so Enter and Space press it.
test "no key that's held gives more than one step of a hint" {
  set_time_limit(120s)
  player = play(:chapter(:crowd))
  (tab, start) = (player.tab, player.puzzle.start)
  for command in (main_commands + larger_steps).filter(it => it.keys != "h") {
    tab.focus(css(".hint"))
    hold(player, command.keys)
    expect player.entry().hints.count == 0
  }

  for keys in ["h", "enter", "shift+enter", "space"] {
    if tab.is_enabled("Start over") { tab.click("Start over") }
    tab.focus(css(".hint"))
    hold(player, keys)
    expect player.entry().hints.count == 1
    expect player.poses() == start and tab.is_visible("Walk there")

    hold(player, keys)
    expect player.entry().hints.count == 1 and not tab.is_visible("Walk there")
    expect player.poses().count(pose => not start.has(pose)) == 1
  }
}

test "each key that slides or tilts goes as far when it's held as with that many presses" {
  set_time_limit(120s)
  player = first_herd()
  for command in (main_commands + larger_steps).filter(it => it.id is :nudge(_, _) | :tilt(_)) {
    player.press(command.keys, times: 6)
    pressed = player.poses()
    player.tab.click("Start over")
    hold(player, command.keys)
    expect player.poses() == pressed
    player.tab.click("Start over")
  }
}

test "a held arrow still slides" {
  player = first_herd()
  expect player.poses()[0].center() == point(490.0, 255.0)
  player.hold_key("left", 9)
  expect player.poses()[0] == Pose { ..player.puzzle.start[0], x: 480 }
}
