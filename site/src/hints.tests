// How the page gives hints, and counts them.
import test_tabs { css, wait }
import ./helpers { Player, play }

with test_tabs

const there_and_back: List<Text> = ["Start over", "My longest", "Undo", "Undo"]

fn won_by_two_hints() -> Player {
  player = play(:chapter(:crowd))
  player.follow_hints_to("1")
  expect_dialog(player, "Solved with 2 hints")
  player
}

fn click_all(player: Player, controls: [Text]) {
  for control in controls { player.tab.click(control) }
}

// Reads the dialog, whether or not it opens by itself, and closes it again.
fn expect_dialog(player: Player, line: Str) {
  tab = player.tab
  wait(1100ms)
  if tab.count(css("dialog")) == 0 { tab.click("See the beast") }
  expect tab.texts(css("#help-taken")) == [line]
  tab.click("Keep looking")
}

test "the hints that come back with a beast aren't new ones" {
  set_time_limit(120s)
  player = won_by_two_hints()
  for _ in 0..2 {
    click_all(player, there_and_back)
    expect_dialog(player, "Solved with 2 hints")
  }

  player.tab.reload()
  expect_dialog(player, "Solved with 2 hints")
  expect player.tab.is_visible("Herd 2, solved")
}

test "a new hint is counted beside a beast's once their tries are joined" {
  set_time_limit(120s)
  player = won_by_two_hints()
  click_all(player, ["Start over", "Hint", "My longest"])
  expect_dialog(player, "Solved with 2 hints")
  click_all(player, ["Undo", "Undo"])
  expect_dialog(player, "Solved with 3 hints")
}

test "the same hints are counted again if they're taken again" {
  set_time_limit(120s)
  player = won_by_two_hints()
  player.tab.click("Start over")
  player.follow_hints_to("1")
  click_all(player, ["Undo", "Undo", "Undo"])
  expect_dialog(player, "Solved with 4 hints")
}
