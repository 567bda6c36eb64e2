// How the page gives hints, and counts them.
import test_tabs { open_tab }
import ./helpers { Player, first_herd, play }
import ./point { point }
import ./rules/pose { Pose }

with test_tabs

const there_and_back: List<Text> = ["Start over", "My longest", "Undo", "Undo"]

fn won_by_two_hints() -> Player {
  player = play(:chapter(:crowd))
  player.follow_hints_to("1")
  expect player.see_the_beast().help_taken == "Solved with 2 hints"
  player
}

fn click_all(player: Player, controls: [Text]) {
  for control in controls { player.tab.click(control) }
}

test "the hints that come back with a beast aren't new ones" {
  set_time_limit(120s)
  player = won_by_two_hints()
  for _ in 0..2 {
    click_all(player, there_and_back)
    expect player.see_the_beast().help_taken == "Solved with 2 hints"
  }

  player.tab.reload()
  expect player.see_the_beast().help_taken == "Solved with 2 hints"
  expect player.tab.is_visible("Herd 2, solved")
}

test "a new hint is counted beside a beast's once their tries are joined" {
  set_time_limit(120s)
  player = won_by_two_hints()
  click_all(player, ["Start over", "Hint", "My longest"])
  expect player.see_the_beast().help_taken == "Solved with 2 hints"
  click_all(player, ["Undo", "Undo"])
  expect player.see_the_beast().help_taken == "Solved with 3 hints"
}

test "the same hints are counted again if they're taken again" {
  set_time_limit(120s)
  player = won_by_two_hints()
  player.tab.click("Start over")
  player.follow_hints_to("1")
  click_all(player, ["Undo", "Undo", "Undo"])
  expect player.see_the_beast().help_taken == "Solved with 4 hints"
}

// What's done after a win with two hints, and how many different hints the next beast then joins.
const detours: List<(List<Text>, Int)> = [
  ([], 2),
  (["Start over", "My longest"], 2),
  (["Start over", "Hint", "Walk there"], 3),
  (["Start over", "Hint", "My longest"], 3),
  (["Start over", "My longest", "Undo", "Hint", "Walk there"], 3),
  (["Start over", "Hint", "Walk there", "Hint", "Walk there"], 4),
]

test "a beast's hints are told from the others after a reload, and in another tab" {
  set_time_limit(120s)
  first = won_by_two_hints()
  won = first.tab.stored(:local, "progress")
  player = if each(true, false) { first } else { Player { ..first, tab: open_tab("/?herd=2") } }
  for (detour, hints) in detours {
    first.tab.store(:local, "progress", won)
    first.tab.reload()
    click_all(first, detour)
    first.tab.reload()
    click_all(player, there_and_back)
    player.press("l")
    expect player.see_the_beast().help_taken == "Solved with {hints} hints"
  }
}

// A tab that's frozen hears only of the last save, which looks just as if two hints had been taken.
test "a beast's hints aren't new ones if another tab brings it back and undoes that" {
  set_time_limit(120s)
  player = won_by_two_hints()
  click_all(player, ["Start over", "My longest", "Undo"])
  other_tabs_save = player.tab.stored(:local, "progress")
  click_all(player, ["Undo", "Start over"])
  player.tab.store(:local, "progress", other_tabs_save)
  player.tab.click("Undo")
  expect player.see_the_beast().help_taken == "Solved with 2 hints"
}

// As the page wrote it before it told hints apart.
const older_win = """
  \{"hints":2,"poses":[\{"x":330,"y":240},\{"x":372,"y":180,"tilt":-7}]
  """

test "an older save's hints are counted once too, and so are those whose list doesn't add up" {
  set_time_limit(120s)
  player = first_herd()
  for list in ["", "[]", "[2]", "[0,7]", "[9223372036854775807,9223372036854775807]"] {
    entry = if list == "" { older_win } else { "{older_win},\"hints_by_try\":{list}" }
    player.tab.store(
      :local,
      "progress",
      "\{\"entries\":\{\"1\":{entry},\"longest\":{older_win}}}}}",
    )
    player.tab.reload()
    click_all(player, there_and_back)
    expect player.see_the_beast().help_taken == "Solved with 2 hints"
    click_all(player, ["Start over", "Hint", "My longest", "Undo", "Undo"])
    expect player.see_the_beast().help_taken == "Solved with 3 hints"
  }
}

test "holding H shows one hint, and holding it again walks one zebra" {
  set_time_limit(120s)
  player = play(:chapter(:dazzle))
  var poses = copy player.puzzle.start
  player.hold_key("h", 30)
  expect player.entry().hints == 1 and player.poses() == poses
  expect player.tab.is_visible("Walk there")

  player.hold_key("h", 30)
  poses[0] = Pose { ..player.poses()[0], x: 540, y: 380, tilt: 0 }
  expect player.entry().hints == 1 and player.poses() == poses
  expect not player.tab.is_visible("Walk there")
}

test "a held arrow still slides" {
  player = first_herd()
  expect player.poses()[0].center() == point(490.0, 255.0)
  player.hold_key("left", 9)
  expect player.poses()[0] == Pose { ..player.puzzle.start[0], x: 480 }
}
