import random
import test_tabs { css }
import ../helpers { Player, first_herd, play }
import ../point { point }
import ../rules/pose { Pose }

with test_tabs

test "a click in a tab that was left open doesn't throw away another tab's work" {
  (left_open, playing) = (first_herd(), first_herd())
  playing.follow_hints_to("1")
  middle = left_open.puzzle.start[0].center()
  left_open.drag(middle, middle)
  playing.tab.reload()
  expect playing.count() == "1"
}

type Deed = flip | tilt | nudge | click | cancel_a_drag | reload

// Does something to a zebra that stands in this pose, and returns the pose that it should end in.
fn act(player: Player, zebra: Size, pose: Pose, deed: Deed) -> Pose {
  tab = player.tab
  player.choose(zebra)
  match deed {
    :flip => tab.press("f")
    :tilt => tab.press("e")
    :nudge => tab.press("up")
    :click => player.drag(pose.center(), pose.center())
    :cancel_a_drag => {
      player.hold(pose.center(), pose.center() + point(0.0, 20.0))
      tab.press("escape")
      tab.pointer_up()
    }
    :reload => tab.reload()
  }

  match deed {
    :flip => pose.flipped()
    :tilt => pose.tilted_to(pose.tilt + 1)
    :nudge => Pose { ..pose, y: pose.y - 1 }
    else => pose
  }
}

test "a herd is saved with every move that was made in it, in whichever tab" {
  set_time_limit(120s)
  var rng = random.new(each(0..3))
  players = [first_herd(), first_herd(), play(:wild(2, 1))]
  var boards = Map.of(players, player => (player.herd.code(), player.puzzle.start))
  for _ in 0..20 {
    (player, zebra) = (players[rng.below(3)], rng.below(2))
    edit pose = boards[player.herd.code()][zebra]
    pose = act(player, zebra, pose, Deed.all[rng.below(Deed.all.size)])
    for other in players { expect other.poses() == boards[other.herd.code()] }
  }
}

test "another tab's move ends a drag and Undo here, but only if it's in the same herd" {
  player = first_herd()
  start = player.puzzle.start
  player.tab.click("Flip")
  player.hold(start[0].center(), start[0].center() - point(0.0, 50.0))
  play(:wild(2, 1)).tab.click("Flip")
  other = first_herd()
  other.tab.click("Hint")
  expect player.tab.count(css(".grabbing")) == 1 and player.tab.is_enabled("Undo")

  _ = act(other, 1, start[1], :flip)
  player.tab.pointer_up()
  expect player.tab.is_disabled("Undo")
  for zebra, pose in start { expect player.shows(zebra, pose.flipped()) }
}

test "the board stays as it is when its save is cleared, or can't be written" {
  player = first_herd()
  player.tab.click("Flip")
  is_full = each(true, false)
  player.tab.set_storage_full(is_full)
  _ = act(player, 1, player.puzzle.start[1], :flip)
  if not is_full { player.tab.store(:local, "progress", none) }
  player.tab.hide()
  player.tab.show()
  for zebra, pose in player.puzzle.start { expect player.shows(zebra, pose.flipped()) }
}

test "the beast goes when another tab breaks up the herd" {
  player = first_herd()
  player.follow_hints_to("1")
  expect player.is_celebrating() and player.tab.count(css("#beast")) == 1
  first_herd().tab.click("Start over")
  expect player.count() == "2" and player.tab.count(css("#beast")) == 0
}

test "moves that couldn't be saved aren't taken back when another tab saves another herd" {
  player = first_herd()
  player.tab.click("Flip")
  player.tab.set_storage_full(true)
  _ = act(player, 1, player.puzzle.start[1], :flip)
  player.tab.set_storage_full(false)
  play(:wild(2, 1)).tab.click("Flip")
  for zebra, pose in player.puzzle.start { expect player.shows(zebra, pose.flipped()) }
}
