// The face that the lion imagines on one enormous animal.
import browser
import ../point { point }
import ../rules/pose { Pose }
import ./pen { Pen, fill_oval, stroke_path }

const night = "#0b0e1c"

// It goes on the flank of the zebra that's nearest the middle, and a larger herd has a larger one.
pub fn draw(pen: Pen, poses: [Pose]) {
  var middle = point(0.0, 0.0)
  for pose in poses { middle += pose.center() / F64(poses.size) }
  host = poses.min_by(pose => (pose.center() - middle).length()) else return
  place = host.frame().to_plain(point(-10.0, -4.0)).mix(middle, 0.5)
  size = 0.62 + 0.13 * F64(poses.size)

  pen.save()
  pen.translate(place.x, place.y)
  pen.scale(size, size)
  draw_mouth(pen)
  draw_eye(pen)
  pen.scale(-1, 1)
  draw_eye(pen)
  pen.restore()
}

fn draw_eye(pen: Pen) {
  eye = Path2D("M7 -6L50 -26Q54 2 30 3Q15 3 7 -6Z")
  stroke_path(pen, eye, 9.0, night)
  pen.save()
  pen.shadow_color = "#ffb300"
  pen.shadow_blur = 18
  pen.fill_style = "#ffd23f"
  pen.fill(eye, :nonzero)
  pen.restore()
  fill_oval(pen, point(31.0, -8.0), 3.2, 10.0, night)
}

fn draw_mouth(pen: Pen) {
  mouth = Path2D("M-48 14Q0 26 48 14Q34 46 0 46Q-34 46 -48 14Z")
  stroke_path(pen, mouth, 8.0, night)
  pen.fill_style = "#7a1024"
  pen.fill(mouth, :nonzero)
  pen.fill_style = "white"
  pen.fill(
    Path2D("M-42 16L-31 38L-23 19L-16 30L-8 20L0 31L8 20L16 30L23 19L31 38L42 16Q0 25 -42 16Z"),
    :nonzero,
  )
}
