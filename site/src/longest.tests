// How the page keeps each herd's longest beast.
import test_tabs { css, open_blank_tab, wait }
import ./helpers { Player, first_herd, play }
import ./play/herds { Herd }
import ./point { point }
import ./puzzle/samples { with_zeke_at }

with test_tabs

const longest_yet = "Your longest yet"

// The ticket's first herd, with Zeke chosen and yet to win.
fn before_a_win() -> Player {
  player = first_herd()
  player.arrange(with_zeke_at(520, 140))
  expect player.count() == "2"
  player
}

// This part of Zeke shows wherever he stands in these tests.
const grip = point(-20.0, -20.0)

fn pick_up_zeke(player: Player) {
  player.point_at(player.poses()[1].frame().to_plain(grip))
  player.tab.pointer_down()
}

fn carry_zeke_to(player: Player, x: i32, y: i32) {
  player.point_at(with_zeke_at(x, y)[1].frame().to_plain(grip))
}

fn drop_zeke_at(player: Player, x: i32, y: i32) {
  pick_up_zeke(player)
  carry_zeke_to(player, x, y)
  player.tab.pointer_up()
  expect player.poses() == with_zeke_at(x, y)
}

// Reads the dialog, whether or not it opens by itself, and closes it again.
fn expect_dialog(player: Player, meters: Str, line: Str) {
  tab = player.tab
  wait(1100ms)
  if tab.count(css("dialog")) == 0 { tab.click("See the beast") }
  expect tab.has_text(css("#beast"), "is {meters} meters long")
  expect tab.texts(css("#longest")).join("") == line
  tab.click("Keep looking")
}

test "the dialog gives the longest beast, which is the earlier of two and never in mid-drag" {
  set_time_limit(120s)
  player = before_a_win()
  drop_zeke_at(player, 372, 180)
  expect_dialog(player, "2.7", longest_yet)

  player.press("left")
  expect player.poses() == with_zeke_at(371, 180)
  expect_dialog(player, "2.7", "Your longest is 2.7 meters")

  pick_up_zeke(player)
  carry_zeke_to(player, 216, 224)
  expect player.count() == "1"
  carry_zeke_to(player, 348, 184)
  player.tab.pointer_up()
  expect_dialog(player, "2.4", "Your longest is 2.7 meters")
  drop_zeke_at(player, 216, 224)
  expect_dialog(player, "3.3", longest_yet)

  player.tab.click("Undo")
  player.tab.reload()
  expect player.poses() == with_zeke_at(348, 184)
  expect_dialog(player, "2.4", "Your longest is 3.3 meters")
}

test "a browser that can't save keeps the longest beast for the visit" {
  player = before_a_win()
  player.tab.set_storage_full(true)
  player.steer(1, with_zeke_at(520, 140)[1], with_zeke_at(372, 180)[1])
  expect_dialog(player, "2.7", longest_yet)
  player.steer(1, with_zeke_at(372, 180)[1], with_zeke_at(348, 184)[1])
  expect_dialog(player, "2.4", "Your longest is 2.7 meters")
}

// As the page wrote it before it kept beasts.
const left_won = """
  \{"hints":0,"award":"star","poses":[
    \{"x":330,"y":240,"tilt":0,"is_flipped":false},
    \{"x":372,"y":180,"tilt":-7,"is_flipped":false}]}
  """

fn first_herd_with(entries: Str) -> Player {
  tab = open_blank_tab()
  tab.store(:local, "progress", "\{\"entries\":\{{entries}}}")
  tab.visit("/?herd=1")
  Player(tab, :chapter(:pair))
}

// These two herds have the same zebras, so none of them moves on the way from one to the other.
test "each herd that was left won in an older save has that as its longest" {
  player = first_herd_with("\"1\":{left_won},\"wild-2-19\":{left_won}")
  player.tab.visit("/?herd=wild-2-19")
  expect_dialog(player, "2.7", longest_yet)
  player.tab.click("Herd 1, solved without a hint")
  drop_zeke_at(player, 348, 184)
  expect_dialog(player, "2.4", "Your longest is 2.7 meters")
}
