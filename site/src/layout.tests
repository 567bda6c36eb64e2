// The page fits the screen, and nothing runs off its side.
import test_tabs { BrowserTab, css }
import ./helpers { Player, play, play_on_phone }
import ./play/herds { Herd }
import ./rules/pose { Pose }

with test_tabs

test "the page fits a phone, and a laptop shows the plain with all its controls" {
  tab = play(:chapter(:dazzle)).tab
  tab.resize(360, 740)
  expect not tab.overflows_horizontally(css("html"))
  tab.resize(1366, 650)
  herd = tab.bounding_box(css(".herd"))
  expect herd.y + herd.height <= 650.0
}

fn is_on_screen(player: Player, part: Str, width: F64, height: F64) -> Bool {
  box = player.tab.bounding_box(css(part))
  box.x >= 0.0 and box.y >= 0.0 and box.x + box.width <= width and box.y + box.height <= height
}

test "a phone and a laptop show the count, both pictures and the controls, all through a game" {
  set_time_limit(120s)
  player = play(:chapter(:dazzle))
  width = each(390, 1280)
  player.tab.resize(width, 800)
  plain = player.tab.bounding_box(css("#plain"))
  while player.tab.is_enabled(css(".hint")) {
    for _ in 0..2 { player.tab.press("h") }
    for part in ["#count", "#plain", "#sight", ".toolbar"] {
      expect is_on_screen(player, part, F64(width), 800.0)
    }

    expect player.tab.bounding_box(css("#plain")) == plain
  }

  expect player.count() == "1"
}

test "so does a phone with a touch screen, whose buttons are larger" {
  set_time_limit(120s)
  player = play_on_phone(:chapter(:dazzle), 390, 800)
  tab = player.tab
  while tab.is_enabled(css(".hint")) {
    tab.press("h")
    for part in ["#count", "#plain", "#sight", ".toolbar", ".history"] {
      expect is_on_screen(player, part, 390.0, 800.0)
    }
  }

  expect player.count() == "1" and tab.count(css(".history button")) == 4
}

// A zebra can stand anywhere in a picture, so a caption has to keep off all of it.
test "no caption is over a picture, in a window of any size" {
  set_time_limit(120s)
  tab = play(:chapter(:dazzle)).tab
  for (width, height) in [(1280, 800), (390, 800), (320, 640), (640, 360), (820, 1180)] {
    tab.resize(width, height)
    captions = tab.bounding_boxes(css(".caption"))
    expect captions.size == 2
    for picture in tab.bounding_boxes(css("canvas")) {
      expect not captions.any(caption => caption.overlaps(picture))
    }
  }
}

fn expect_lion_on_screen(tab: BrowserTab) {
  for (width, height) in [(640, 360), (667, 375), (740, 360)] {
    tab.resize(width, height)
    for box in tab.bounding_boxes(css("#count, #remark, #sight, .seams, .seams li > *")) {
      expect box.x >= 0.0 and box.x + box.width <= F64(width)
    }
  }
}

test "a phone on its side shows the lion's count, his view and the seams" {
  player = play_on_phone(:chapter(:pair), 640, 360)
  (tilt, count) = each((13, "2"), (-7, "1"))
  player.arrange([Pose { x: 330, y: 240 }, Pose { x: 372, y: 180, tilt }])
  expect player.count() == count
  expect_lion_on_screen(player.tab)
}

test "so it does when a large herd has been won by its hints" {
  set_time_limit(120s)
  player = play_on_phone(:chapter(:seven), 640, 360)
  player.follow_hints_to("1")
  expect_lion_on_screen(player.tab)
}

// The layout is tightest on either side of a width at which it changes.
const widths = [360, 375, 480, 560, 561, 600, 601, 640, 700, 768, 800, 860, 861, 900, 1280, 2560]

// The page fits the screen, and so does each of these parts, with all that's in it.
fn expect_to_fit(tab: BrowserTab, parts: Str) {
  for width in widths {
    for height in [320, 1100] {
      tab.resize(width, height)
      expect not tab.overflows_horizontally(css("html, {parts}"))
      expect tab.bounding_boxes(css(parts)).all(it => it.x >= 0.0 and it.x + it.width <= F64(width))
    }
  }
}

const page_parts = ".game > header, .stage, .toolbar, .herd, .panel, .seams li, #remark"

fn with_or_without_touch(herd: Herd, has_touch: Bool) -> Player {
  if has_touch { play_on_phone(herd, 640, 360) } else { play(herd) }
}

test "every kind of seam and a flag fit any width from 360 pixels up" {
  set_time_limit(120s)
  tab = with_or_without_touch(:chapter(:dazzle), each(true, false)).tab
  for _ in 0..4 { tab.press("h") }
  expect tab.texts(css(".seams li small")) == ["too short", "merged", "stripes break"]
  expect tab.count(css(".flag")) == 1
  expect_to_fit(tab, page_parts)
}

test "a win's buttons, a notice and the dialogs fit any width from 360 pixels up" {
  set_time_limit(120s)
  player = with_or_without_touch(:chapter(:seven), each(true, false))
  tab = player.tab
  player.arrange(player.puzzle.solution)
  expect_to_fit(tab, page_parts)
  for key in ["g"] + List.filled(10, "shift+e") { tab.press(key) }
  expect player.notices().size == 1
  expect_to_fit(tab, page_parts)
  for opener in ["See the beast", "How to play"] {
    tab.click(opener)
    expect_to_fit(tab, "dialog")
    tab.press("escape")
  }
}
