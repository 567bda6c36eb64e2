// How the page gives hints, and counts them.
import test_tabs { css, open_tab }
import ./helpers { Player, first_herd, play }
import ./point { point }
import ./puzzle/hint { find }
import ./rules/pose { Pose }

with test_tabs

test "a hint shows an outline, and a second press walks the zebra there" {
  player = first_herd()
  hint = find(player.puzzle, player.puzzle.start) else panic("no hint")
  head = hint.pose.frame().to_plain(player.puzzle.bodies[hint.zebra].skeleton.muzzle())
  expect player.color_at(head).b < player.color_at(head).r
  player.tab.click("Hint")
  expect player.color_at(head).b > player.color_at(head).r and player.count() == "2"
  player.tab.click("Walk there")
  expect player.count() == "1" and player.tab.is_disabled("Hint")
}

test "a zebra that's dropped on its outline turns to fit it" {
  player = first_herd()
  hint = find(player.puzzle, player.puzzle.start) else panic("no hint")
  player.tab.click("Hint")
  player.tab.click("Flip")
  player.drag(player.puzzle.start[hint.zebra].center(), hint.pose.center() + point(-15.0, 20.0))
  expect player.count() == "1" and player.tab.value("Tilt") == "{hint.pose.tilt}"
}

// Zeke's outline is at (448, 195).
test "a zebra steps into its outline from 30 cm away, but not from 31" {
  player = first_herd()
  (x, ending, count, button) = each(
    (418.0, Pose { x: 448, y: 195, tilt: 7, is_flipped: true }, "1", "Hint"),
    (417.0, Pose { x: 417, y: 195, is_flipped: true }, "2", "Walk there"),
  )

  player.press("h")
  player.drag(point(163.0, 255.0), point(x, 195.0))
  expect player.poses()[1] == ending and player.count() == count
  expect player.tab.texts(css(".hint")) == [button]
}

test "a hint goes away once another zebra has moved" {
  player = first_herd()
  for key in ["h", "up"] { player.tab.press(key) }
  expect player.tab.is_visible("Walk there")
  for key in ["n", "up"] { player.tab.press(key) }
  expect not player.tab.is_visible("Walk there")
}

// Zeke has an outline, which is out of sight since Zara has moved.
test "an outline comes back with the other zebras, unless one was put down meanwhile" {
  player = first_herd()
  for key in ["h", "n", "up"] { player.press(key) }
  is_canceled = each(true, false)
  player.hold(point(490.0, 254.0), point(490.0, 254.0))
  if is_canceled { player.press("escape") }
  player.tab.pointer_up()
  player.press("down")
  expect player.poses() == player.puzzle.start
  expect player.tab.is_visible("Walk there") == is_canceled
}

test "an outline outlasts its own zebra's drag and another tab's hint, but not the walk to it" {
  (player, other) = (first_herd(), first_herd())
  player.press("h")
  player.drag(point(163.0, 255.0), point(163.0, 200.0))
  other.press("h")
  other.choose(1)
  other.press("up")
  expect player.poses()[1].y == 199 and player.tab.is_visible("Walk there")
  for control in ["Walk there", "Undo"] { player.tab.click(control) }
  expect player.poses()[1].y == 199 and not player.tab.is_visible("Walk there")
}

test "there's no hint in the middle of a drag" {
  player = first_herd()
  start = player.puzzle.start[0].center()
  player.hold(start, start - point(0.0, 30.0))
  player.tab.press("h")
  expect player.tab.is_visible("Hint") and not player.tab.is_visible("Walk there")
}

// These two herds have the same zebras in the same places, so the hint would fit, and cost no star.
test "a hint doesn't follow the player to another herd" {
  tab = play(:wild(2, 19)).tab
  for control in ["Herd 1", "Hint"] { tab.click(control) }
  expect tab.is_visible("Walk there")
  tab.back()
  expect tab.texts(css("#title")) == ["A Wild Herd of 2"] and not tab.is_visible("Walk there")
}

test "holding H shows one hint, and holding it again walks one zebra" {
  set_time_limit(120s)
  player = play(:chapter(:dazzle))
  var poses = copy player.puzzle.start
  player.hold_key("h", 30)
  expect player.entry().hints.count == 1 and player.poses() == poses
  expect player.tab.is_visible("Walk there")

  player.hold_key("h", 30)
  poses[0] = Pose { ..player.poses()[0], x: 540, y: 380, tilt: 0 }
  expect player.entry().hints.count == 1 and player.poses() == poses
  expect not player.tab.is_visible("Walk there")
}

const there_and_back: List<Text> = ["Start over", "My longest", "Undo", "Undo"]

fn won_by_two_hints() -> Player {
  player = play(:chapter(:crowd))
  player.follow_hints_to("1")
  expect player.see_the_beast().help_taken == "Solved with 2 hints"
  player
}

fn click_all(player: Player, controls: [Text]) {
  for control in controls { player.tab.click(control) }
}

test "the hints that come back with a beast aren't new ones" {
  set_time_limit(120s)
  player = won_by_two_hints()
  for _ in 0..2 {
    click_all(player, there_and_back)
    expect player.see_the_beast().help_taken == "Solved with 2 hints"
  }

  player.tab.reload()
  expect player.see_the_beast().help_taken == "Solved with 2 hints"
  expect player.tab.is_visible("Herd 2, solved")
}

test "a new hint is counted beside a beast's once their tries are joined" {
  set_time_limit(120s)
  player = won_by_two_hints()
  click_all(player, ["Start over", "Hint", "My longest"])
  expect player.see_the_beast().help_taken == "Solved with 2 hints"
  click_all(player, ["Undo", "Undo"])
  expect player.see_the_beast().help_taken == "Solved with 3 hints"
}

test "the same hints are counted again if they're taken again" {
  set_time_limit(120s)
  player = won_by_two_hints()
  player.tab.click("Start over")
  player.follow_hints_to("1")
  click_all(player, ["Undo", "Undo", "Undo"])
  expect player.see_the_beast().help_taken == "Solved with 4 hints"
}

// What's done after a win with two hints, and how many different hints the next beast then joins.
const detours: List<(List<Text>, Int)> = [
  ([], 2),
  (["Start over", "My longest"], 2),
  (["Start over", "Hint", "Walk there"], 3),
  (["Start over", "Hint", "My longest"], 3),
  (["Start over", "My longest", "Undo", "Hint", "Walk there"], 3),
  (["Start over", "Hint", "Walk there", "Hint", "Walk there"], 4),
]

test "a beast's hints are told from the others after a reload, and in another tab" {
  set_time_limit(120s)
  first = won_by_two_hints()
  won = first.tab.stored(:local, "progress")
  player = if each(true, false) { first } else { Player { ..first, tab: open_tab("/?herd=2") } }
  for (detour, hints) in detours {
    first.tab.store(:local, "progress", won)
    first.tab.reload()
    click_all(first, detour)
    first.tab.reload()
    click_all(player, there_and_back)
    player.press("l")
    expect player.see_the_beast().help_taken == "Solved with {hints} hints"
  }
}

// A tab that's frozen hears only of the last save, which looks just as if two hints had been taken.
test "a beast's hints aren't new ones if another tab brings it back and undoes that" {
  set_time_limit(120s)
  player = won_by_two_hints()
  click_all(player, ["Start over", "My longest", "Undo"])
  other_tabs_save = player.tab.stored(:local, "progress")
  click_all(player, ["Undo", "Start over"])
  player.tab.store(:local, "progress", other_tabs_save)
  player.tab.click("Undo")
  expect player.see_the_beast().help_taken == "Solved with 2 hints"
}

// As the page wrote it before it told hints apart.
const older_win = """
  \{"hints":2,"poses":[\{"x":330,"y":240},\{"x":372,"y":180,"tilt":-7}]
  """

test "an older save's hints are counted once too, and so are those whose list doesn't add up" {
  set_time_limit(120s)
  player = first_herd()
  for list in ["", "[]", "[2]", "[0,7]", "[9223372036854775807,9223372036854775807]"] {
    entry = if list == "" { older_win } else { "{older_win},\"hints_by_try\":{list}" }
    player.tab.store(
      :local,
      "progress",
      "\{\"entries\":\{\"1\":{entry},\"longest\":{older_win}}}}}",
    )
    player.tab.reload()
    click_all(player, there_and_back)
    expect player.see_the_beast().help_taken == "Solved with 2 hints"
    click_all(player, ["Start over", "Hint", "My longest", "Undo", "Undo"])
    expect player.see_the_beast().help_taken == "Solved with 3 hints"
  }
}
