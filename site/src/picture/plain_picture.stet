// The herd as the player sees it.
import browser
import ../point { point }
import ../rules/pose { Plain, Pose, back_to_front }
import ./hide { Hide }
import ./pen { Pen, fill_oval, posed }
import ./scenery

pub fn draw(pen: Pen, plain: Plain, hides: [Hide], poses: [Pose]) {
  scenery.draw(pen, plain, scenery.afternoon)
  for pose in poses { draw_shadow(pen, pose) }
  for zebra in back_to_front(poses) { posed(pen, poses[zebra], () => hides[zebra].draw(pen)) }
}

// The shadow lies flat under the lowest hoofs, however the zebra is tilted.
fn draw_shadow(pen: Pen, pose: Pose) {
  frame = pose.frame()
  lowest = max(frame.to_plain(point(-75.0, 90.0)).y, frame.to_plain(point(35.0, 90.0)).y)
  fill_oval(pen, point(frame.to_plain(point(-14.0, 50.0)).x, lowest), 88.0, 10.0, "#6b42142e")
}
