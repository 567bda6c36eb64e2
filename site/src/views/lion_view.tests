import test_tabs { css }
import ../helpers { Player, first_herd, play }
import ../picture/lion_picture { Gaze }
import ../picture/marks { break_color, group_colors }
import ../play/herds { Herd }
import ../point { Point, point }
import ../puzzle/samples { stacked }
import ../rules/pose { Pose }

with test_tabs

// Whether the lion's view has this color at these places, when the herd is in these poses.
fn sees(player: Player, poses: [Pose], places: [Point], color: Str) -> Bool {
  gaze = Gaze.on(poses, player.puzzle.plain)
  player.most_show(places.map(place => (place - gaze.corner) * gaze.zoom), color, canvas: "#sight")
}

// Whether one of a pair has a rim of this color, along the top of it where it meets the grass.
fn has_rim(player: Player, poses: [Pose], zebra: Size, color: Str) -> Bool {
  (body, other) = (player.puzzle.bodies[zebra], player.puzzle.bodies[1 - zebra])
  rim = body.outline[0]
    .map(place => place - point(0.0, 1.8))
    .filter(place => body.depth.at(place) < -1.4)
    .map(place => poses[zebra].frame().to_plain(place))
    .filter(place => other.depth.at(poses[1 - zebra].frame().to_body(place)) < -6.0)
  sees(player, poses, rim, color)
}

test "the lion sees where stripes break off, until the seam merges and the two are one color" {
  set_time_limit(120s)
  player = first_herd()
  player.tab.resize(1500, 900, pixel_ratio: 2.0)
  solution = player.puzzle.solution
  apart = [solution[0], Pose { ..solution[1], x: solution[1].x + 12 }]
  player.arrange(apart)
  expect sees(player, apart, player.stitches(apart, is_match: false), break_color)
  expect not sees(player, apart, player.stitches(apart, is_match: true), break_color)
  expect has_rim(player, apart, 1, group_colors[1])
  expect player.tab.name_of(css("#sight")) == "The lion sees 2 animals"

  near = [solution[0], Pose { ..solution[1], x: solution[1].x + 2 }]
  player.steer(1, apart[1], near[1])
  expect not sees(player, near, player.stitches(near, is_match: false), break_color)
  expect has_rim(player, near, 1, group_colors[0])
  expect player.tab.name_of(css("#sight")) == "The lion sees 1 animal"
}

// The wild herd has the first herd's zebras, and this seam of 56% is between their lions' figures.
test "a seam melts only for a lion that it fools" {
  set_time_limit(120s)
  (herd, is_fooled) = each((Herd.chapter(:pair), true), (Herd.wild(2, 19), false))
  player = play(herd)
  player.tab.resize(1500, 900, pixel_ratio: 2.0)
  player.arrange(stacked)
  expect sees(player, stacked, player.stitches(stacked, is_match: false), break_color) != is_fooled
}

test "zebras that have merged share one tag, on the nearest of them" {
  player = play(:chapter(:crowd))
  poses = [player.puzzle.solution[0], player.puzzle.solution[1], Pose { x: 140, y: 420 }]
  player.arrange(poses)
  tags = poses.map(pose => pose.frame().to_plain(point(-14.0, 0.0)) + point(11.0, 0.0))
  expect sees(player, poses, [tags[0]], group_colors[0])
  expect sees(player, poses, [tags[2]], group_colors[2])
  expect group_colors[..3].all(color => not sees(player, poses, [tags[1]], color[..]))
}

test "each animal that he counts has a tag in its own color" {
  player = play(:chapter(:square))
  start = player.puzzle.start
  for zebra, pose in start {
    beside_digit = pose.frame().to_plain(point(-14.0, 0.0)) + point(13.0, 0.0)
    expect sees(player, start, [beside_digit], group_colors[zebra])
  }
}

// Whether the red of the beast's mouth shows on a line down the middle of a pair.
fn sees_mouth(player: Player, poses: [Pose]) -> Bool {
  gaze = Gaze.on(poses, player.puzzle.plain)
  middle = poses[0].center().mix(poses[1].center(), 0.5)
  List.filled_by(24, i => middle + point(0.0, 3.0 * F64(i))).any(place => {
    color = player.color_at((place - gaze.corner) * gaze.zoom, canvas: "#sight")
    (color.r, color.g, color.b) == (0x7a, 0x10, 0x24)
  })
}

test "he imagines a face on a winning herd, but not on one where a zebra is hiding" {
  player = first_herd()
  player.arrange(player.puzzle.solution)
  expect sees_mouth(player, player.puzzle.solution)

  player.arrange(stacked)
  expect player.count() == "1" and not sees_mouth(player, stacked)
}
