// The herd as the lion sees it, in the dusk and from far off. He sees no eyes or hoofs, only
// stripes and the places where they break off.
import browser
import ../point { Point, point }
import ../rules/pose { Plain, Pose, back_to_front }
import ./beast_face
import ./hide { Hide }
import ./marks { break_color, draw_stitches, group_colors }
import ./pen { Pen, posed, stroke_path }
import ./scene { Scene }
import ./scenery
import ./tags { Painted, Tag, draw_tags }

const pale = "#d5deee"
const dark = "#161b30"

// The part of the plain that he's looking at, by its top left corner and its magnification.
pub data Gaze { corner: Point, zoom: F64 }

// He looks closer as the herd draws together, but never past the edges of the plain.
pub fn Gaze.on(poses: [Pose], plain: Plain) -> Gaze {
  (whole, margin) = (point(F64(plain.width), F64(plain.height)), point(160.0, 145.0))
  var low = whole, high = point(0.0, 0.0)
  for pose in poses {
    low = low.min(pose.center() - margin)
    high = high.max(pose.center() + margin)
  }

  fit = whole.over(high - low)
  zoom = max(min(fit.x, fit.y), 1.0)
  corner = (low + high - whole / zoom) / 2.0
  Gaze { corner: corner.max(point(0.0, 0.0)).min(whole - whole / zoom), zoom }
}

pub fn draw(pen: Pen, scene: Scene, hides: [Hide]) -> List<Painted> {
  gaze = Gaze.on(scene.poses, scene.plain)
  pen.scale(gaze.zoom, gaze.zoom)
  pen.translate(-gaze.corner.x, -gaze.corner.y)
  scenery.draw(pen, scene.plain, scenery.dusk)
  draw_herd(pen, scene, hides)

  // A merged seam melts away altogether. Of any other, only the stitches that match do.
  for seam in scene.seams {
    if seam.is_merged(scene.strictness) { continue }
    draw_stitches(pen, seam.stitches.filter(stitch => not stitch.is_match()), 4.5, break_color)
  }

  for zebra, pose in scene.poses {
    if scene.verdict.flagged[zebra] { marks.draw_dashed(pen, hides[zebra], pose, marks.flag_color) }
  }

  if not scene.verdict.is_win { return draw_numbers(pen, scene) }
  beast_face.draw(pen, scene.poses)
  []
}

// All the rims go under all the coats, so a rim shows only where a zebra meets the grass.
fn draw_herd(pen: Pen, scene: Scene, hides: [Hide]) {
  order = back_to_front(scene.poses)
  for zebra in order {
    color = group_colors[scene.verdict.leaders[zebra]]
    posed(pen, scene.poses[zebra], () => stroke_path(pen, hides[zebra].shape, 7.0, color))
  }

  for zebra in order {
    posed(pen, scene.poses[zebra], () => hides[zebra].draw_coat(pen, pale, dark))
  }
}

// Numbers the animals that he counts from left to right, each on the flank of its nearest zebra.
fn draw_numbers(pen: Pen, scene: Scene) -> List<Painted> {
  var nearest = Map<Size, Pose>()
  for zebra in back_to_front(scene.poses) {
    nearest[scene.verdict.leaders[zebra]] = scene.poses[zebra]
  }

  var numbers = List<Tag>()
  for i, leader in nearest.keys().sorted_by(leader => nearest[leader].x) {
    place = nearest[leader].frame().to_plain(point(-14.0, 0.0))
    numbers.push(Tag { text: "{i + 1}", place, background: group_colors[leader] })
  }

  draw_tags(pen, numbers)
}
