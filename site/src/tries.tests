// When a try begins and ends, and which tries earn the star.
import test_tabs
import ./helpers { Player, first_herd, play }
import ./rules/pose { Pose }

with test_tabs

const starred = "Herd 1, solved without a hint"
const no_hint = "★ Solved without a hint"

fn win_by_hint(player: Player) {
  for key in ["h", "h"] { player.tab.press(key) }
}

test "the beast gives this try's hints, and the herd keeps its star" {
  set_time_limit(120s)
  player = first_herd()
  player.win_by_hand()
  expect player.read_dialog().help_taken == no_hint
  for _ in 0..2 {
    player.tab.click("Start over")
    win_by_hint(player)
    expect player.read_dialog().help_taken == "Solved with 1 hint"
      and player.tab.is_visible(starred)
  }
}

test "a try with no hint earns the star, after one that had a hint and a reload" {
  set_time_limit(120s)
  player = first_herd()
  expect player.puzzle.solution == [Pose { x: 330, y: 240 }, Pose { x: 372, y: 180, tilt: -7 }]
  win_by_hint(player)
  expect player.read_dialog().help_taken == "Solved with 1 hint"
    and player.tab.is_visible("Herd 1, solved")
  player.tab.click("Start over")
  player.tab.reload()
  player.win_by_hand()
  expect player.read_dialog().help_taken == no_hint and player.tab.is_visible(starred)
}

test "a hint costs the star, even if it was taken in another tab or before a reload" {
  set_time_limit(120s)
  player = first_herd()
  [still, home] = player.puzzle.solution else panic("not a pair")
  player.arrange([still, Pose { ..home, x: home.x + 10 }])
  if each(true, false) {
    first_herd().tab.click("Hint")
  } else {
    player.tab.click("Hint")
    player.tab.reload()
  }

  player.steer(1, Pose { ..home, x: home.x + 10 }, home)
  expect player.count() == "1" and player.tab.is_visible("Herd 1, solved")
}

test "a hint for one herd doesn't cost another its star" {
  set_time_limit(120s)
  play(:chapter(:crowd)).tab.click("Hint")
  player = first_herd()
  player.win_by_hand()
  expect player.tab.is_visible("Herd 1, solved without a hint") and player.tab.is_visible("Herd 2")
}

test "undoing a Start over joins two tries, and Redo doesn't part them" {
  set_time_limit(120s)
  player = first_herd()
  win_by_hint(player)
  _ = player.read_dialog()
  for button in ["Start over", "Undo"] { player.tab.click(button) }
  expect player.read_dialog().help_taken == "Solved with 1 hint"
    and player.tab.is_visible("Herd 1, solved")
  player.tab.click("Redo")
  if each(false, true) { player.tab.reload() }
  player.win_by_hand()
  expect player.read_dialog().help_taken == "Solved with 1 hint"
    and player.tab.is_visible("Herd 1, solved")
}

test "joined tries have the hints of both, in every tab" {
  (player, other) = (first_herd(), first_herd())
  win_by_hint(player)
  player.tab.click("Start over")
  other.tab.click("Hint")
  player.tab.click("Undo")
  expect [player, other].all(one => one.read_dialog().help_taken == "Solved with 2 hints")
}

test "Start over clears a hint's outline in every tab, even if no zebra has moved" {
  set_time_limit(120s)
  (player, other) = (first_herd(), first_herd())
  player.tab.click("Hint")
  if each(true, false) { player.tab.press("up") }
  expect player.tab.is_visible("Walk there")
  (if each(true, false) { player } else { other }).tab.click("Start over")
  expect not player.tab.is_visible("Walk there") and player.tab.is_disabled("Start over")
}

test "a hinted win can't be redone in a new try, whichever tab began it" {
  (player, other) = (first_herd(), first_herd())
  win_by_hint(player)
  player.tab.click("Undo")
  expect player.tab.is_enabled("Redo")
  (if each(true, false) { player } else { other }).tab.click("Start over")
  expect player.tab.is_disabled("Redo") and player.tab.is_disabled("Undo")
}

test "a try keeps its hints if its herd is forgotten while it's open" {
  player = first_herd()
  player.tab.click("Hint")
  player.tab.store(:local, "progress", none)
  player.tab.click("Walk there")
  expect player.read_dialog().help_taken == "Solved with 1 hint"
    and player.tab.is_visible("Herd 1, solved")
}
