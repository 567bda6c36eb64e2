// Small things that all the pictures do with a canvas.
import browser
import math { tau }
import ../point { Point, point }
import ../rules/pose { Plain, Pose }
import ../zebra/contour { Loop }

pub type Pen = CanvasRenderingContext2D

// Sizes a canvas for the screen, which wipes it, and returns a pen that draws in the plain's units.
// It's none for a canvas that has no room on the screen.
pub fn fresh_pen(canvas: HTMLCanvasElement, plain: Plain) -> Pen? {
  if canvas.client_width == 0 { return none }
  scale = F64(canvas.client_width) * window.device_pixel_ratio / F64(plain.width)
  canvas.width = (F64(plain.width) * scale).floor()
  canvas.height = (F64(plain.height) * scale).floor()
  pen = try canvas.get_context("2d")
  pen.scale(scale, scale)
  pen.line_join = :round
  pen.line_cap = :round
  pen
}

// How many of the pen's units make a pixel. Labels and handles are drawn at this scale, so that
// they're the same size on a phone as on a large screen.
pub fn mark_scale(pen: Pen) -> F64 { window.device_pixel_ratio / pen.get_transform().a }

// How many pixels across and down the canvas a place is, for a pen that hasn't been turned.
pub fn pixel_of(pen: Pen, place: Point) -> Point {
  matrix = pen.get_transform()
  (place * matrix.a + point(matrix.e, matrix.f)) / window.device_pixel_ratio
}

// Draws in the units of a zebra's own body.
pub fn posed(pen: Pen, pose: Pose, draw: fn()) {
  frame = pose.frame()
  pen.save()
  pen.transform(frame.forward.x, frame.forward.y, frame.down.x, frame.down.y, pose.x, pose.y)
  draw()
  pen.restore()
}

// A path that rounds off each corner of the loops.
pub fn smooth_path(loops: [Loop]) -> Path2D {
  path = Path2D()
  for points in loops {
    last = points.last() else continue
    path.move_to((last.x + points[0].x) / 2.0, (last.y + points[0].y) / 2.0)
    for i, corner in points {
      end = corner.mix(points[(i + 1) % points.size], 0.5)
      path.quadratic_curve_to(corner.x, corner.y, end.x, end.y)
    }

    path.close_path()
  }

  path
}

pub fn fill_oval(pen: Pen, center: Point, half_width: F64, half_height: F64, color: Str) {
  pen.fill_style = color
  pen.begin_path()
  pen.ellipse(center.x, center.y, half_width, half_height, 0, 0, tau)
  pen.fill()
}

pub fn fill_circle(pen: Pen, center: Point, radius: F64, color: Str) {
  fill_oval(pen, center, radius, radius, color)
}

pub fn stroke_path(pen: Pen, path: Path2D, width: F64, color: Str) {
  pen.line_width = width
  pen.stroke_style = color
  pen.stroke(path)
}

pub fn stroke_line(pen: Pen, from: Point, to: Point, width: F64, color: Str) {
  path = Path2D()
  path.move_to(from.x, from.y)
  path.line_to(to.x, to.y)
  stroke_path(pen, path, width, color)
}

// Shades from one color at the height `top` to another at `bottom`.
pub fn fade(pen: Pen, top: F64, top_color: Str, bottom: F64, bottom_color: Str) -> CanvasGradient {
  gradient = pen.create_linear_gradient(0, top, 0, bottom)
  gradient.add_color_stop(0, top_color)
  gradient.add_color_stop(1, bottom_color)
  gradient
}
