// How the page keeps each herd's longest beast.
import test_tabs { css }
import ./helpers { Player, first_herd, open_with, play, save_of }
import ./play/herds { Herd }
import ./point { point }
import ./puzzle/samples { with_zeke_at }
import ./rules/pose { Pose }

with test_tabs

const longest_yet = "Your longest yet"

// The first herd, with Zeke chosen and yet to win.
fn before_a_win() -> Player {
  player = first_herd()
  player.arrange(with_zeke_at(520, 140))
  expect player.count() == "2"
  player
}

// This part of Zeke shows wherever he stands in these tests.
const grip = point(-20.0, -20.0)

fn pick_up_zeke(player: Player) {
  player.point_at(player.poses()[1].frame().to_plain(grip))
  player.tab.pointer_down()
}

fn carry_zeke_to(player: Player, x: i32, y: i32) {
  player.point_at(with_zeke_at(x, y)[1].frame().to_plain(grip))
}

fn drop_zeke_at(player: Player, x: i32, y: i32) {
  pick_up_zeke(player)
  carry_zeke_to(player, x, y)
  player.tab.pointer_up()
  expect player.poses() == with_zeke_at(x, y)
}

// What the dialog gives as this beast's length, and its line about the longest.
fn expect_lengths(player: Player, meters: Str, longest: Str) {
  lines = player.see_the_beast()
  expect lines.beast.contains("is {meters} meters long") and lines.longest == longest
}

fn expect_nothing_to_bring_back(player: Player) {
  before = player.poses()
  expect player.tab.is_disabled("My longest")
  player.press("l")
  expect player.poses() == before
}

test "a herd keeps the first of its longest beasts through reloads and Start over, in every tab" {
  set_time_limit(120s)
  player = before_a_win()
  expect_nothing_to_bring_back(player)
  drop_zeke_at(player, 372, 180)
  expect_lengths(player, "2.7", longest_yet)
  expect_nothing_to_bring_back(player)

  player.press("left")
  expect player.poses() == with_zeke_at(371, 180)
  expect_lengths(player, "2.7", "Your longest is 2.7 meters")
  player.press("l")
  expect player.poses() == with_zeke_at(372, 180)

  pick_up_zeke(player)
  carry_zeke_to(player, 216, 224)
  expect player.count() == "1"
  carry_zeke_to(player, 348, 184)
  player.tab.pointer_up()
  expect_lengths(player, "2.4", "Your longest is 2.7 meters")
  drop_zeke_at(player, 216, 224)
  expect_lengths(player, "3.3", longest_yet)

  player.tab.click("Undo")
  player.tab.reload()
  expect player.poses() == with_zeke_at(348, 184)
  expect_lengths(player, "2.4", "Your longest is 3.3 meters")
  player.tab.click("My longest")
  expect player.poses() == with_zeke_at(216, 224)
  expect_lengths(player, "3.3", longest_yet)
  player.tab.click("Undo")
  expect player.poses() == with_zeke_at(348, 184)

  player.tab.click("Start over")
  other = first_herd()
  other.tab.click("My longest")
  expect other.poses() == with_zeke_at(216, 224)
  for one in [player, other] {
    expect one.count() == "1" and one.shows(0, with_zeke_at(216, 224)[0], height: 10.0)
    expect_lengths(one, "3.3", longest_yet)
  }

  other.tab.click("Herd 2")
  expect other.tab.is_disabled("My longest")
}

test "My longest puts back the flips too, after a win by hints and a reload" {
  set_time_limit(120s)
  player = play(:chapter(:crowd))
  player.follow_hints_to("1")
  expect_lengths(player, "3.5", longest_yet)
  for control in ["Zeke", "Flip"] { player.tab.click(control) }
  expect player.count() == "2"
  player.tab.reload()
  player.press("l")
  expect player.count() == "1"
    and player.poses() == [
      Pose { x: 221, y: 420 },
      Pose { x: 295, y: 350, tilt: 18 },
      Pose { x: 357, y: 418, tilt: -6, is_flipped: true },
    ]

  expect player.read_dialog().help_taken == "Solved with 2 hints"
}

test "My longest waits for a drag to end, and is a step apart from the nudges before it" {
  set_time_limit(120s)
  player = before_a_win()
  drop_zeke_at(player, 372, 180)
  expect_lengths(player, "2.7", longest_yet)
  player.press("shift+up", times: 3)
  pick_up_zeke(player)
  expect player.tab.is_disabled("My longest")
  player.press("l")
  player.tab.pointer_up()
  expect player.poses() == with_zeke_at(372, 150)

  player.press("shift+right")
  player.tab.click("My longest")
  expect player.poses() == with_zeke_at(372, 180)
  player.press("ctrl+z")
  expect player.poses() == with_zeke_at(382, 150)
}

test "a hinted beast doesn't earn a new try the star, though winning again by hand does" {
  set_time_limit(120s)
  player = first_herd()
  tab = player.tab
  player.follow_hints_to("1")
  tab.click("Start over")
  tab.reload()
  player.press("l")
  tab.reload()
  for key in ["g", "left", "g"] { player.press(key) }
  expect player.count() == "1" and tab.is_visible("Herd 1, solved")
  tab.click("See the beast")
  expect tab.texts(css("#help-taken")) == ["Solved with 1 hint"]
  for control in ["Keep looking", "Start over"] { tab.click(control) }
  player.win_by_hand()
  expect tab.is_visible("Herd 1, solved without a hint")
}

test "two tabs that take turns keep the longest that either has made" {
  set_time_limit(120s)
  (player, other) = (before_a_win(), first_herd())
  drop_zeke_at(player, 372, 180)
  expect_lengths(player, "2.7", longest_yet)
  expect_lengths(other, "2.7", longest_yet)
  pick_up_zeke(player)
  carry_zeke_to(player, 348, 184)
  drop_zeke_at(other, 216, 224)
  player.tab.pointer_up()
  drop_zeke_at(player, 348, 184)
  for one in [player, other] { expect_lengths(one, "2.4", "Your longest is 3.3 meters") }
}

test "a browser that can't save keeps the longest beast for the visit" {
  set_time_limit(120s)
  player = before_a_win()
  player.tab.set_storage_full(true)
  player.steer(1, with_zeke_at(520, 140)[1], with_zeke_at(372, 180)[1])
  expect_lengths(player, "2.7", longest_yet)
  player.steer(1, with_zeke_at(372, 180)[1], with_zeke_at(348, 184)[1])
  expect_lengths(player, "2.4", "Your longest is 2.7 meters")
}

// As the page wrote it before it kept beasts.
const left_won = """
  \{"hints":0,"award":"star","poses":[
    \{"x":330,"y":240,"tilt":0,"is_flipped":false},
    \{"x":372,"y":180,"tilt":-7,"is_flipped":false}]}
  """

test "a win in an older save outlasts the first thing that's done to it" {
  set_time_limit(120s)
  player = Player(open_with(save_of("\"1\":{left_won}")))
  for control in ["Zeke", each("Flip", "Start over")] { player.tab.click(control) }
  player.tab.reload()
  player.tab.click("My longest")
  expect player.poses() == with_zeke_at(372, 180)
}

test "a herd that wasn't left won in an older save has no beast, whatever its award" {
  player = Player(open_with(save_of("\"1\":{left_won.replace("372", "500")}")))
  expect player.tab.is_visible("Herd 1, solved without a hint")
  expect_nothing_to_bring_back(player)
}

test "a saved beast that doesn't win, or doesn't fit, isn't brought back" {
  set_time_limit(120s)
  zeke = each("", `,{"x":520,"y":140}`, `,{"x":9000,"y":180}`)
  longest = "\{\"hints\":0,\"poses\":[\{\"x\":330,\"y\":240}{zeke}]}"
  player = Player(open_with(save_of("\"1\":\{\"award\":\"solved\",\"longest\":{longest}}")))
  expect player.tab.is_visible("Herd 1, solved")
  expect_nothing_to_bring_back(player)
}

// These two herds have the same zebras, so none of them moves on the way from one to the other.
test "each herd that was left won in an older save has that as its longest" {
  set_time_limit(120s)
  player = Player(open_with(save_of("\"1\":{left_won},\"wild-2-19\":{left_won}")))
  player.tab.visit("/?herd=wild-2-19")
  expect_lengths(player, "2.7", longest_yet)
  player.tab.click("Herd 1, solved without a hint")
  drop_zeke_at(player, 348, 184)
  expect_lengths(player, "2.4", "Your longest is 2.7 meters")
}
