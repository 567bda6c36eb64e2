// A zebra's body as paths for a canvas, and the ways to paint it.
import browser
import ../point { Point, point }
import ../zebra/body { Body }
import ../zebra/contour
import ../zebra/skeleton { Skeleton }
import ./pen { Pen, fade, fill_circle, smooth_path, stroke_line, stroke_path }

const cream = "#fdf8ec"
const ink = "#221c1a"

// Tracing the stripes is slow, so a hide is made once for each zebra.
pub data Hide { shape: Path2D, outline: List<Point>, stripes: Path2D, skeleton: Skeleton }

pub fn Hide.new(body: Body) -> Hide {
  Hide {
    shape: smooth_path(body.outline),
    outline: body.outline.flat_map(points => points),
    stripes: smooth_path(contour.trace(body.stripes)),
    skeleton: body.skeleton,
  }
}

// Paints the stripes and nothing else. It leaves the pen clipped to the body.
pub fn Hide.draw_coat(self, pen: Pen, light: Str, dark: Str) {
  pen.fill_style = light
  pen.fill(@shape, :evenodd)
  pen.clip(@shape, :evenodd)
  pen.fill_style = dark
  pen.fill(@stripes, :evenodd)
}

// Paints the zebra as it looks from close by.
pub fn Hide.draw(self, pen: Pen) {
  stroke_path(pen, @shape, 2.2, ink)
  @draw_coat(pen, cream, ink)

  pen.fill_style = fade(pen, -10.0, "#8a5a2000", 45.0, "#8a5a2030")
  pen.fill(@shape, :evenodd)

  for hoof in @skeleton.hoofs() { fill_circle(pen, hoof + point(0.0, 5.0), 8.0, ink) }
  (root, tip) = @skeleton.tuft()
  stroke_line(pen, root, tip, 13.0, ink)
  @draw_face(pen)
}

fn Hide.draw_face(self, pen: Pen) {
  muzzle = @skeleton.muzzle()
  fill_circle(pen, muzzle + point(2.0, 2.0), 12.0, "#453835")
  fill_circle(pen, muzzle + point(3.5, -1.0), 1.7, ink)

  eye = @skeleton.eye
  fill_circle(pen, eye, 5.4, ink)
  fill_circle(pen, eye, 4.3, "white")
  fill_circle(pen, eye + point(1.0, 0.4), 2.5, ink)
}
