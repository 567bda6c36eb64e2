// The herd as the player sees it.
import browser
import ../play/words
import ../point { point }
import ../rules/pose { Pose, back_to_front }
import ../rules/seam { Seam, Strictness, fewest_matches }
import ./hide { Hide }
import ./marks { break_color, draw_stitches, flag_color, hint_color, match_color, tag_color }
import ./pen { Pen, fill_circle, fill_oval, mark_scale, pixel_of, posed, stroke_line, stroke_path }
import ./rect { Rect, strips_over }
import ./scene { Scene, knob_height, knob_place }
import ./scenery
import ./tags { Painted, Tag, draw_tags, whole }

// In pixels.
const knob_width = 26

// In the plain's units. Tags keep off a zebra by keeping off upright strips of it, and a margin for
// its ink.
const strip_width = 15.0
const ink_margin = 4.0

pub fn draw(pen: Pen, scene: Scene, hides: [Hide]) -> List<Painted> {
  scenery.draw(pen, scene.plain, scenery.afternoon)
  for pose in scene.poses { draw_shadow(pen, pose) }
  if scene.movers.count(it => it) > 1 { draw_rim(pen, scene, hides) }
  for zebra in back_to_front(scene.poses) {
    posed(pen, scene.poses[zebra], () => {
      if scene.movers[zebra] { stroke_path(pen, hides[zebra].shape, 7.0, "#ffffff99") }
      hides[zebra].draw(pen)
    })
  }

  if scene.hint is some(hint) { marks.draw_ghost(pen, hides[hint.zebra], hint.pose) }
  seams = scene.seams.filter(seam => seam.involves(scene.chosen))
  for seam in seams { draw_seam(pen, seam) }
  for zebra, pose in scene.poses {
    if scene.verdict.flagged[zebra] { marks.draw_dashed(pen, hides[zebra], pose, flag_color) }
  }

  (chosen, size) = (scene.poses[scene.chosen], mark_scale(pen))
  scores = seams.filter_map(seam => score(seam, scene.strictness))
  knob = Rect.around(pixel_of(pen, knob_place(chosen)), knob_width, knob_width)
  draw_stalk(pen, chosen, size)
  painted =
    draw_tags(pen, labels(scene) + scores, handles: [knob], zebras: footprints(scene, hides, size))
  draw_knob(pen, chosen, size)
  painted
}

// A group's rim is bold enough to see on a phone, so it goes under the herd, where it hides no
// seam.
fn draw_rim(pen: Pen, scene: Scene, hides: [Hide]) {
  width = 2.0 + 5.0 * mark_scale(pen)
  for zebra, pose in scene.poses {
    if scene.movers[zebra] {
      posed(pen, pose, () => stroke_path(pen, hides[zebra].shape, width, "white"))
    }
  }
}

// The pixels that the zebras cover.
fn footprints(scene: Scene, hides: [Hide], size: F64) -> List<Rect> {
  outlines = List.filled_by(scene.poses.size, zebra => {
    frame = scene.poses[zebra].frame()
    hides[zebra].outline.map(place => frame.to_plain(place) / size)
  })

  margin = whole((ink_margin / size).ceil())
  strips_over(outlines, whole((strip_width / size).ceil())).map(strip => strip.grown(margin))
}

// The chosen zebra's name goes over its knob, where it hides no stripes. A flag has a name already,
// but doesn't give the size of a group.
fn labels(scene: Scene) -> List<Tag> {
  var found = List<Tag>()
  others = scene.movers.count(it => it) - 1
  if others > 0 or not scene.verdict.flagged[scene.chosen] {
    (text, place) = (words.name_with(scene.chosen, others), knob_place(scene.poses[scene.chosen]))
    found.push(Tag { text, place, drop: -F64(knob_width), background: "white" })
  }

  if scene.hint is some(hint) {
    found.push(Tag { text: "Here", place: hint.pose.center(), background: hint_color })
  }

  for zebra, pose in scene.poses {
    if not scene.verdict.flagged[zebra] { continue }
    place = pose.center() + point(0.0, -10.0)
    found.push(Tag { text: "⚑ {words.name(zebra)} hidden", place, background: flag_color })
  }

  found
}

fn draw_seam(pen: Pen, seam: Seam) {
  draw_stitches(pen, seam.stitches.filter(it => not it.is_match()), 3.0, break_color)
  draw_stitches(pen, seam.stitches.filter(it => it.is_match()), 3.0, match_color)
}

// The score hangs below its seam, where it hides none of it. A mere touch gets none.
fn score(seam: Seam, strictness: Strictness) -> Tag? {
  if seam.stitches.size < fewest_matches / 2 { return none }
  (place, drop) = ((try seam.stitches.max_by(stitch => stitch.start.y)).start, 18.0)
  match seam.fit(strictness) {
    :merged => Tag { text: "✓ {seam.percent()}%", place, drop, background: match_color }
    :too_short => Tag { text: "too short", place, drop, background: tag_color, color: "white" }
    :mismatched => Tag {
      text: "{seam.percent()}%",
      place,
      drop,
      background: tag_color,
      color: "white",
    }
  }
}

fn draw_stalk(pen: Pen, pose: Pose, size: F64) {
  root = pose.frame().to_plain(point(0.0, -42.0))
  stroke_line(pen, root, knob_place(pose), 2.0 * size, "#ffffffcc")
}

fn draw_knob(pen: Pen, pose: Pose, size: F64) {
  knob = knob_place(pose)
  fill_circle(pen, knob, F64(knob_width / 2) * size, "white")
  fill_circle(pen, knob, F64(knob_width / 2 - 2) * size, tag_color)
  posed(pen, pose, () => {
    pen.translate(0, -knob_height)
    pen.scale(size, size)
    stroke_path(pen, Path2D("M-6 1Q0 -4 6 1M-6.5 -3.5V1.5H-2M6.5 -3.5V1.5H2"), 1.6, "white")
  })
}

// The shadow lies flat under the lowest hoofs, however the zebra is tilted.
fn draw_shadow(pen: Pen, pose: Pose) {
  frame = pose.frame()
  lowest = max(frame.to_plain(point(-75.0, 90.0)).y, frame.to_plain(point(35.0, 90.0)).y)
  fill_oval(pen, point(frame.to_plain(point(-14.0, 50.0)).x, lowest), 88.0, 10.0, "#6b42142e")
}
