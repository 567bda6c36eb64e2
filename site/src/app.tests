import test_tabs { css }
import ./helpers { Player, first_herd, play, play_on_phone }
import ./picture/scene { knob_place }
import ./point { Point, point }
import ./puzzle/hint { find }
import ./puzzle/samples { shifted }
import ./rules/pose { Pose, back_to_front }

with test_tabs

test "the first herd stands apart, and the lion counts both" {
  player = first_herd()
  expect player.count() == "2"
  for zebra, pose in player.puzzle.start { expect player.shows(zebra, pose) }
}

test "a zebra follows the pointer from where it was picked up" {
  player = first_herd()
  start = player.puzzle.start[0]
  player.drag(start.center() + point(20.0, 0.0), start.center() + point(30.0, -60.0))
  expect player.shows(0, Pose { ..start, x: start.x + 10, y: start.y - 60 })
  expect not player.shows(0, start) and player.shows(1, player.puzzle.start[1])
}

test "the lower zebra is drawn in front" {
  player = first_herd()
  for (lower, dy) in [(1, 2), (0, -2)] {
    poses = [Pose { x: 330, y: 240 }, Pose { x: 341, y: i32(240 + dy) }]
    player.arrange(poses)

    // The barrel at this height is clear of the flag and of the hidden zebra's dashed outline.
    expect player.shows(lower, poses[lower], height: 10.0)
  }
}

test "a drag on the grass moves nothing" {
  player = first_herd()
  player.drag(point(330.0, 420.0), point(330.0, 300.0))
  for zebra, pose in player.puzzle.start { expect player.shows(zebra, pose) }
}

test "a second finger can't take over a drag, and an interrupted one is put back" {
  player = first_herd()
  (start, plain) = (player.puzzle.start, css("#plain"))
  (first, second) = (player.pixel(start[0].center()), player.pixel(start[1].center()))
  player.tab.finger_down(plain, first.x, first.y)
  player.tab.finger_move(plain, first.x, player.pixel(start[0].center() - point(0.0, 50.0)).y)
  player.tab.finger_down(plain, second.x, second.y, finger: 2)
  player.tab.finger_move(plain, second.x, second.y - 90.0, finger: 2)
  player.tab.finger_up(finger: 2)
  expect player.shows(0, Pose { ..start[0], y: start[0].y - 50 }) and player.shows(1, start[1])

  player.tab.cancel_touch()
  expect player.shows(0, start[0])
}

test "the slider, the keys, the wheel and the knob all tilt the chosen zebra" {
  player = first_herd()
  (tab, start) = (player.tab, player.puzzle.start[0])
  tab.type("Tilt", "12")
  expect player.shows(0, start.tilted_to(12))
  tab.press("q")
  tab.press("shift+e")
  expect tab.value("Tilt") == "16" and tab.texts(css("#degrees")) == ["16°"]

  player.drag(knob_place(start.tilted_to(16)), knob_place(start.tilted_to(-25)))
  expect player.shows(0, start.tilted_to(-25))

  player.hold(start.center(), start.center())
  tab.scroll_by(css("#plain"), 0.0, 100.0)
  expect tab.value("Tilt") == "-23"
}

test "the button, the key and a double click all flip a zebra" {
  player = first_herd()
  (tab, start) = (player.tab, player.puzzle.start)
  tab.click("Flip")
  expect player.shows(0, start[0].flipped())
  tab.press("f")
  expect player.shows(0, start[0])
  player.point_at(start[1].center())
  tab.double_click(css("#plain"))
  expect player.shows(1, start[1].flipped()) and player.shows(0, start[0])
}

test "the arrows slide the chosen zebra, unless they're working the slider" {
  player = first_herd()
  (tab, start) = (player.tab, player.puzzle.start[1])
  for key in ["n", "shift+up", "shift+up", "down", "shift+right", "left", "left"] { tab.press(key) }
  moved = Pose { ..start, x: start.x + 8, y: start.y - 19 }
  expect player.shows(1, moved)
  tab.press_in("Tilt", "right")
  expect tab.value("Tilt") == "1"
}

test "Escape puts back a drag, and letting go afterward does nothing" {
  player = first_herd()
  start = player.puzzle.start[0]
  player.hold(start.center(), start.center() - point(0.0, 70.0))
  player.tab.press("escape")
  player.point_at(start.center() - point(0.0, 90.0))
  player.tab.pointer_up()
  expect player.shows(0, start) and player.tab.is_disabled("Undo")
}

test "starting over can be undone" {
  player = first_herd()
  (tab, start) = (player.tab, player.puzzle.start[0])
  expect tab.is_disabled("Start over") and tab.is_disabled("Redo")
  tab.click("Flip")
  tab.click("Start over")
  expect player.shows(0, start)
  tab.click("Undo")
  expect player.shows(0, start.flipped())
  tab.click("Redo")
  expect player.shows(0, start)
}

test "a nudge and a nudge back leave nothing to undo" {
  player = first_herd()
  tab = player.tab
  for key in ["left", "right"] { tab.press(key) }
  expect tab.is_disabled("Undo")
  for key in ["f", "left", "right"] { tab.press(key) }
  tab.click("Undo")
  expect player.shows(0, player.puzzle.start[0]) and tab.is_disabled("Undo")
}

test "the lion's face and words follow his count" {
  player = first_herd()
  expect player.tab.name_of(css(".lion svg")) == "The lion looks hungry"
  expect player.tab.texts(css("#remark")) == ["“Two zebras. One for lunch, and one for later.”"]
  player.arrange(player.puzzle.solution)
  expect player.tab.name_of(css(".lion svg")) == "The lion looks alarmed"
}

test "a zebra that's dropped near a match shuffles into it, and one undo takes back both" {
  player = first_herd()
  (start, [still, home]) = (player.puzzle.start[1], player.puzzle.solution) else panic("not a pair")
  ready = Pose { ..home, x: start.x, y: start.y }
  player.arrange([still, ready])
  player.hold(ready.center(), home.center() + point(8.0, 5.0))
  expect player.count() == "2"
  player.tab.pointer_up()
  expect player.count() == "1"
  player.tab.click("Undo")
  expect player.count() == "2" and player.shows(1, ready)
}

test "a hint shows an outline, and a second press walks the zebra there" {
  player = first_herd()
  hint = find(player.puzzle, player.puzzle.start) else panic("no hint")
  head = hint.pose.frame().to_plain(player.puzzle.bodies[hint.zebra].skeleton.muzzle())
  expect player.color_at(head).b < player.color_at(head).r
  player.tab.click("Hint")
  expect player.color_at(head).b > player.color_at(head).r and player.count() == "2"
  player.tab.click("Walk there")
  expect player.count() == "1" and player.tab.is_disabled("Hint")
}

test "a zebra that's dropped on its outline turns to fit it" {
  player = first_herd()
  hint = find(player.puzzle, player.puzzle.start) else panic("no hint")
  player.tab.click("Hint")
  player.tab.click("Flip")
  player.drag(player.puzzle.start[hint.zebra].center(), hint.pose.center() + point(-15.0, 20.0))
  expect player.count() == "1" and player.tab.value("Tilt") == "{hint.pose.tilt}"
}

test "a hint goes away once another zebra has moved" {
  player = first_herd()
  for key in ["h", "up"] { player.tab.press(key) }
  expect player.tab.is_visible("Walk there")
  for key in ["n", "up"] { player.tab.press(key) }
  expect not player.tab.is_visible("Walk there")
}

test "with Move groups on, merged zebras move together" {
  player = first_herd()
  solution = player.puzzle.solution
  player.arrange(solution)
  player.tab.click("Move groups")
  front = back_to_front(solution)[1]
  player.drag(solution[front].center(), solution[front].center() + point(30.0, -20.0))
  moved = Pose { ..solution[front], x: solution[front].x + 30, y: solution[front].y - 20 }
  expect player.count() == "1" and player.shows(front, moved)

  for key in ["g", "shift+left"] { player.tab.press(key) }
  expect player.count() == "2"
}

test "the largest herd can be dragged about and solved by hints" {
  set_time_limit(120s)
  player = play(:chapter(:dazzle))
  player.follow_hints_to("2")
  player.point_at(point(540.0, 380.0))
  player.tab.pointer_down()
  for step in 1..=10 { player.point_at(point(540.0 + 3.0 * F64(step), 380.0)) }
  expect player.count() != "1"
  player.tab.pointer_up()
  player.follow_hints_to("1")
}

test "the page fits a phone, and a laptop shows the plain with all its controls" {
  tab = play(:chapter(:dazzle)).tab
  tab.resize(360, 740)
  expect not tab.overflows_horizontally(css("html"))
  tab.resize(1366, 650)
  herd = tab.bounding_box(css(".herd"))
  expect herd.y + herd.height <= 650.0
}

fn is_on_screen(player: Player, part: Str, width: F64, height: F64) -> Bool {
  box = player.tab.bounding_box(css(part))
  box.x >= 0.0 and box.y >= 0.0 and box.x + box.width <= width and box.y + box.height <= height
}

test "a phone and a laptop show the count, both pictures and the controls, all through a game" {
  set_time_limit(120s)
  player = play(:chapter(:dazzle))
  width = each(390, 1280)
  player.tab.resize(width, 800)
  plain = player.tab.bounding_box(css("#plain"))
  while player.tab.is_enabled(css(".hint")) {
    for _ in 0..2 { player.tab.press("h") }
    for part in ["#count", "#plain", "#sight", ".toolbar"] {
      expect is_on_screen(player, part, F64(width), 800.0)
    }

    expect player.tab.bounding_box(css("#plain")) == plain
  }

  expect player.count() == "1"
}

test "so does a phone with a touch screen, whose buttons are larger" {
  set_time_limit(120s)
  player = play_on_phone(:chapter(:dazzle), 390, 800)
  tab = player.tab
  while tab.is_enabled(css(".hint")) {
    tab.press("h")
    for part in ["#count", "#plain", "#sight", ".toolbar", ".history"] {
      expect is_on_screen(player, part, 390.0, 800.0)
    }
  }

  expect player.count() == "1" and tab.count(css(".history button")) == 4
}

// A zebra can stand anywhere in a picture, so a caption has to keep off all of it.
test "no caption is over a picture, in a window of any size" {
  set_time_limit(120s)
  tab = play(:chapter(:dazzle)).tab
  for (width, height) in [(1280, 800), (390, 800), (320, 640), (640, 360), (820, 1180)] {
    tab.resize(width, height)
    captions = tab.bounding_boxes(css(".caption"))
    expect captions.size == 2
    for picture in tab.bounding_boxes(css("canvas")) {
      expect not captions.any(caption => caption.overlaps(picture))
    }
  }
}

test "random clicks and keys break nothing" {
  set_time_limit(120s)
  first_herd().tab.run_random_steps(60)
}

test "a group slides without the zebras that it hasn't merged with" {
  player = play(:chapter(:crowd))
  huddle = player.puzzle.solution
  loner = Pose { x: 140, y: 420 }
  player.arrange([huddle[0], huddle[1], loner])
  for key in ["n", "g", "shift+right", "shift+right"] { player.tab.press(key) }
  expect player.count() == "2" and player.shows(0, shifted(huddle[0], 20, 0))
  expect player.shows(2, loner)
}

test "a group that's dropped near a match shuffles into it as one" {
  player = play(:chapter(:crowd))
  huddle = player.puzzle.solution
  player.arrange([shifted(huddle[0], -200, 0), shifted(huddle[1], -200, 0), huddle[2]])
  player.tab.click("Move groups")
  player.hold(shifted(huddle[0], -200, 0).center(), shifted(huddle[0], 8, 4).center())
  expect player.count() == "2"
  player.tab.pointer_up()
  expect player.count() == "1"
  player.tab.click("Zeke")
  expect player.tab.texts(css(".seams li")).has("Zara 100% merged")
}

test "a zebra that's only clicked doesn't shuffle" {
  player = first_herd()
  [still, home] = player.puzzle.solution else panic("not a pair")
  player.arrange([still, shifted(home, 8, 5)])
  grip = shifted(home, 8, 5).frame().to_plain(point(60.0, -38.0))
  player.drag(grip, grip)
  expect player.count() == "2" and player.tab.is_disabled("Undo")
}

test "there's no hint in the middle of a drag" {
  player = first_herd()
  start = player.puzzle.start[0].center()
  player.hold(start, start - point(0.0, 30.0))
  player.tab.press("h")
  expect player.tab.is_visible("Hint") and not player.tab.is_visible("Walk there")
}

// These two herds have the same zebras in the same places, so the hint would fit, and cost no star.
test "a hint doesn't follow the player to another herd" {
  tab = play(:wild(2, 19)).tab
  for control in ["Herd 1", "Hint"] { tab.click(control) }
  expect tab.is_visible("Walk there")
  tab.back()
  expect tab.texts(css("#title")) == ["A Wild Herd of 2"] and not tab.is_visible("Walk there")
}

// A test turns the wheel over the middle of the canvas, so this puts a part of a zebra there.
fn under_wheel(part: Point) -> Pose {
  Pose { x: i32(330 - part.x.to_int_clamped()), y: i32(220 - part.y.to_int_clamped()) }
}

fn turn_wheel(player: Player, notches: Int) {
  for _ in 0..notches.abs() {
    player.tab.scroll_by(css("#plain"), 0.0, if notches < 0 { -100.0 } else { 100.0 })
  }
}

fn tilts(player: Player) -> List<Text> {
  List.filled_by(2, zebra => {
    player.choose(zebra)
    player.tab.value("Tilt")
  })
}

test "the wheel goes on tilting a zebra whose nose has swung out from under the pointer" {
  player = first_herd()
  player.arrange([under_wheel(player.puzzle.bodies[0].skeleton.muzzle()), Pose { x: 330, y: 215 }])
  turn_wheel(player, 15)
  expect tilts(player) == ["30", "0"]
}

test "a spin of the wheel all goes to the zebra that it began on, wherever that was" {
  set_time_limit(120s)
  player = first_herd()
  skeleton = player.puzzle.bodies[0].skeleton
  knees = skeleton.other_legs.map(leg => leg[2].place)
  first = under_wheel(each(skeleton.muzzle(), skeleton.tuft().0, knees[0], knees[2]))
  for (second, notches) in [(shifted(first, 20, -10), 18), (Pose { x: 520, y: 140 }, -18)] {
    player.arrange([first, second])
    turn_wheel(player, notches)
    expect tilts(player) == ["{2 * notches}", "0"]
  }
}

test "the wheel lets go of a zebra that has been slid away, or once the pointer has moved" {
  player = first_herd()
  player.arrange([Pose { x: 330, y: 230 }, Pose { x: 520, y: 140 }])
  turn_wheel(player, 1)
  for _ in 0..16 { player.tab.press("shift+left") }
  turn_wheel(player, 1)
  expect tilts(player) == ["2", "0"]

  // In a narrower window, the canvas's middle is at another pixel.
  player.arrange([under_wheel(player.puzzle.bodies[0].skeleton.muzzle()), Pose { x: 520, y: 140 }])
  turn_wheel(player, -15)
  player.tab.resize(900, 800)
  turn_wheel(player, -1)
  expect tilts(player) == ["-30", "0"]
}
