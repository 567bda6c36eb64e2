// The herd as the player sees it.
import browser
import ../point { point }
import ../rules/pose { Pose, back_to_front }
import ./hide { Hide }
import ./pen { Pen, fill_circle, fill_oval, mark_scale, posed, stroke_line, stroke_path }
import ./scene { Scene, knob_height, knob_place }
import ./scenery

pub fn draw(pen: Pen, scene: Scene, hides: [Hide]) {
  scenery.draw(pen, scene.plain, scenery.afternoon)
  for pose in scene.poses { draw_shadow(pen, pose) }
  for zebra in back_to_front(scene.poses) {
    posed(pen, scene.poses[zebra], () => {
      if zebra == scene.chosen { stroke_path(pen, hides[zebra].shape, 7.0, "#ffffff99") }
      hides[zebra].draw(pen)
    })
  }

  draw_knob(pen, scene.poses[scene.chosen], mark_scale(pen))
}

fn draw_knob(pen: Pen, pose: Pose, size: F64) {
  knob = knob_place(pose)
  stroke_line(pen, pose.frame().to_plain(point(0.0, -42.0)), knob, 2.0 * size, "#ffffffcc")
  fill_circle(pen, knob, 13.0 * size, "white")
  fill_circle(pen, knob, 11.0 * size, "#2b211b")
  posed(pen, pose, () => {
    pen.translate(0, -knob_height)
    pen.scale(size, size)
    stroke_path(pen, Path2D("M-6 1Q0 -4 6 1M-6.5 -3.5V1.5H-2M6.5 -3.5V1.5H2"), 1.6, "white")
  })
}

// The shadow lies flat under the lowest hoofs, however the zebra is tilted.
fn draw_shadow(pen: Pen, pose: Pose) {
  frame = pose.frame()
  lowest = max(frame.to_plain(point(-75.0, 90.0)).y, frame.to_plain(point(35.0, 90.0)).y)
  fill_oval(pen, point(frame.to_plain(point(-14.0, 50.0)).x, lowest), 88.0, 10.0, "#6b42142e")
}
