import test_tabs { css }
import ../helpers { Player, first_herd }
import ../picture/lion_picture { Gaze }
import ../picture/marks { break_color, group_colors }
import ../point { point }
import ../rules/pose { Pose }
import ../rules/seam { Stitch, Stripe }
import ../rules/survey

with test_tabs

// Whether the lion's view has this color along these stitches, when the herd is in these poses.
fn sees(player: Player, poses: [Pose], stitches: [Stitch], color: Str) -> Bool {
  gaze = Gaze.on(poses, player.puzzle.plain)
  shown = stitches.map(it => Stitch {
    ..it,
    start: (it.start - gaze.corner) * gaze.zoom,
    end: (it.end - gaze.corner) * gaze.zoom,
  })

  player.most_show(shown, color, canvas: "#sight")
}

fn stitches_of(player: Player, poses: [Pose]) -> List<Stitch> {
  survey.look(player.puzzle.bodies, poses).seams[0].stitches
}

// Whether a zebra has a rim of this color, just above its back.
fn has_rim(player: Player, poses: [Pose], zebra: Size, color: Str) -> Bool {
  back =
    player.puzzle.bodies[zebra].outline[0].filter(place => -40.0 < place.x < 10.0 and place.y < 0.0)
  rim = back.map(place => poses[zebra].frame().to_plain(place - point(0.0, 1.8)))
  any_stripe = Stripe { is_dark: true, heading: 0 }
  sees(
    player,
    poses,
    rim.map(place => Stitch { start: place, end: place, front: any_stripe, behind: any_stripe }),
    color,
  )
}

test "the lion sees where stripes break off, until the seam merges and the two are one color" {
  player = first_herd()
  player.tab.resize(1500, 900, pixel_ratio: 2.0)
  solution = player.puzzle.solution
  apart = [solution[0], Pose { ..solution[1], x: solution[1].x + 12 }]
  player.arrange(apart)
  stitches = stitches_of(player, apart)
  expect sees(player, apart, stitches.filter(it => not it.is_match()), break_color)
  expect not sees(player, apart, stitches.filter(it => it.is_match()), break_color)
  expect has_rim(player, apart, 1, group_colors[1])
  expect player.tab.name_of(css("#sight")) == "The lion sees 2 animals"

  near = [solution[0], Pose { ..solution[1], x: solution[1].x + 2 }]
  player.steer(1, apart[1], near[1])
  expect not sees(
    player,
    near,
    stitches_of(player, near).filter(it => not it.is_match()),
    break_color,
  )
  expect has_rim(player, near, 1, group_colors[0])
  expect player.tab.name_of(css("#sight")) == "The lion sees 1 animal"
}
