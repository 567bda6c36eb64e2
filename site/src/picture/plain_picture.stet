// The herd as the player sees it.
import browser
import ../point { point }
import ../rules/pose { Pose, back_to_front }
import ./hide { Hide }
import ./pen { Pen, fill_oval, posed, stroke_path }
import ./scene { Scene }
import ./scenery

pub fn draw(pen: Pen, scene: Scene, hides: [Hide]) {
  scenery.draw(pen, scene.plain, scenery.afternoon)
  for pose in scene.poses { draw_shadow(pen, pose) }
  for zebra in back_to_front(scene.poses) {
    posed(pen, scene.poses[zebra], () => {
      if zebra == scene.chosen { stroke_path(pen, hides[zebra].shape, 7.0, "#ffffff99") }
      hides[zebra].draw(pen)
    })
  }
}

// The shadow lies flat under the lowest hoofs, however the zebra is tilted.
fn draw_shadow(pen: Pen, pose: Pose) {
  frame = pose.frame()
  lowest = max(frame.to_plain(point(-75.0, 90.0)).y, frame.to_plain(point(35.0, 90.0)).y)
  fill_oval(pen, point(frame.to_plain(point(-14.0, 50.0)).x, lowest), 88.0, 10.0, "#6b42142e")
}
