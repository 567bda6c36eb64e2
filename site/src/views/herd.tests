import test_tabs { BrowserTab, css }
import ../helpers { first_herd, play }
import ../picture/marks { break_color, flag_color, match_color }
import ../point { point }
import ../puzzle/samples { stacked }
import ../rules/pose { Pose }
import ../rules/survey

with test_tabs

fn dots_match(tab: BrowserTab) -> Bool {
  first = tab.attribute(css(".herd button:first-child .dot"), "style")
  first == tab.attribute(css(".herd button:last-child .dot"), "style")
}

test "a seam's row and its stitches go from broken to merged as the stripes line up" {
  player = first_herd()
  (tab, solution) = (player.tab, player.puzzle.solution)
  expect tab.count(css(".seams li")) == 0 and tab.texts(css("#needed")) == ["55% fools this lion"]

  off = Pose { ..solution[1], x: solution[1].x + 12 }
  player.arrange([solution[0], off])
  seam = survey.look(player.puzzle.bodies, [solution[0], off]).seams[0]
  percent = 100 * seam.stitches.count(it => it.is_match()) / seam.stitches.size
  expect tab.texts(css(".seams li")) == ["Zara {percent}% stripes break"] and player.count() == "2"
  expect player.most_show(player.stitches([solution[0], off], is_match: false), break_color)

  expect not dots_match(tab)

  player.steer(1, off, solution[1])
  expect dots_match(tab)
  expect tab.texts(css(".seams li")) == ["Zara 100% merged"] and player.count() == "1"
  expect player.most_show(player.stitches(solution), match_color)
}

test "a zebra that's behind another is flagged, until it comes out" {
  player = first_herd()
  (tab, start) = (player.tab, player.puzzle.start)
  over = Pose { ..start[0], y: start[0].y + 4 }
  player.steer(1, start[1], over)
  cover = survey.look(player.puzzle.bodies, [start[0], over]).covers[0]
  expect cover.percent() > 70
  expect tab.texts(css(".herd button")) == ["Zara {cover.percent()}% hidden", "Zeke"]
  line_end = start[0].center() + point(0.0, -10.0)
  expect player.most_show([line_end], flag_color)

  tab.click("Start over")
  expect not player.most_show([line_end], flag_color)
  expect tab.texts(css(".herd button")) == ["Zara", "Zeke"]
}

test "a seam's bar is filled to its percentage, with a mark at the lion's" {
  player = first_herd()
  tab = player.tab
  player.arrange(stacked)
  expect tab.texts(css(".seams li")) == ["Zara 56% merged"]
  bar = tab.bounding_box(css(".bar"))
  expect (100.0 * tab.bounding_box(css(".filled")).width / bar.width - 56.0).abs() < 0.3
  expect (100.0 * (tab.bounding_box(css(".goal")).x - bar.x) / bar.width - 55.0).abs() < 0.3
}

// This wild herd has the first herd's seed, and so its zebras.
test "a seam that fools the first lion doesn't fool a wild herd's" {
  player = play(:wild(2, 19))
  player.arrange(stacked)
  expect player.tab.texts(css("#needed")) == ["60% fools this lion"]
  expect player.tab.texts(css(".seams li")) == ["Zara 56% stripes break"] and player.count() == "2"
}

test "the list has the chosen zebra's seams, and nobody else's" {
  player = play(:chapter(:crowd))
  player.arrange(player.puzzle.solution)
  expect player.tab.texts(css(".seams li")) == ["Zara 97% merged", "Zeke 97% merged"]
  player.tab.click("Zara")
  expect player.tab.texts(css(".seams li")) == ["Ziggy 97% merged", "Zeke 100% merged"]
}

test "a seam that's too short shows how many of the stitches it has, and no percentage" {
  tab = play(:chapter(:dazzle)).tab
  for _ in 0..4 { tab.press("h") }
  expect tab.texts(css(".seams li"))
    == ["Zinnia 6 of 20 stitches too short", "Zara 100% merged", "Zed 8% stripes break"]
  (bar, filled) = (tab.bounding_boxes(css(".bar"))[0], tab.bounding_boxes(css(".filled"))[0])
  expect (100.0 * filled.width / bar.width - 30.0).abs() < 0.3
  expect tab.count(css("li:first-child .goal")) == 0 and tab.count(css(".goal")) == 2
}

test "a short seam's row counts only the stitches that match" {
  player = first_herd()
  poses = [Pose { x: 330, y: 240 }, Pose { x: 196, y: 180 }]
  player.arrange(poses)
  expect player.stitches(poses).size == 17 and player.stitches(poses, is_match: false).size == 11
  expect player.tab.texts(css(".seams li")) == ["Zara 17 of 20 stitches too short"]
  share = player.tab.bounding_box(css(".filled")).width / player.tab.bounding_box(css(".bar")).width
  expect (100.0 * share - 85.0).abs() < 0.3
}
