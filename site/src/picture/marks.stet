// What's drawn over the zebras: seams, tags and flags.
import browser
import ../point { Point, point }
import ../rules/pose { Pose }
import ../rules/seam { Stitch }
import ./hide { Hide }
import ./pen { Pen, mark_scale, posed, stroke_path }

pub const match_color = "#5eead4"
pub const break_color = "#ff6b4a"
pub const flag_color = "#f0abfc"
pub const tag_color = "#2b211b"

// Each group has the color of its leader, on the canvas and in the list of the herd.
pub const group_colors: List<Literal> = [
  "#ffd166", "#f78fb3", "#7dd3fc", "#b5e86b", "#c4b5fd", "#fdba74", "#6ee7b7", "#f1f5f9",
]

// Each stitch is cut off square, since a round end would paint over its neighbor.
pub fn draw_stitches(pen: Pen, stitches: [Stitch], width: F64, color: Str) {
  path = Path2D()
  for stitch in stitches {
    path.move_to(stitch.start.x, stitch.start.y)
    path.line_to(stitch.end.x, stitch.end.y)
  }

  pen.save()
  pen.line_cap = :butt
  stroke_path(pen, path, width, color)
  pen.restore()
}

pub fn draw_tag(pen: Pen, center: Point, text: Str, background: Str, color: Str) {
  pen.save()
  pen.translate(center.x, center.y)
  pen.scale(mark_scale(pen), mark_scale(pen))
  pen.font = "bold 13px system-ui, sans-serif"
  width = max(pen.measure_text(text).width + 14.0, 22.0)
  pen.fill_style = background
  pen.begin_path()
  pen.round_rect(-width / 2.0, -11, width, 22, 11)
  pen.fill()
  pen.fill_style = color
  pen.text_align = :center
  pen.text_baseline = :middle
  pen.fill_text(text, 0, 1)
  pen.restore()
}

// Shows a zebra's whole outline, even through those in front of it.
pub fn draw_dashed(pen: Pen, hide: Hide, pose: Pose, color: Str) {
  size = mark_scale(pen)
  posed(pen, pose, () => {
    stroke_path(pen, hide.shape, 4.5 * size, "#00000080")
    pen.set_line_dash([6.0 * size, 5.0 * size])
    stroke_path(pen, hide.shape, 2.5 * size, color)
  })
}

pub fn draw_flag(pen: Pen, hide: Hide, pose: Pose) {
  draw_dashed(pen, hide, pose, flag_color)
  draw_tag(pen, pose.center() + point(0.0, -10.0), "⚑ Hidden", flag_color, tag_color)
}

pub fn draw_ghost(pen: Pen, hide: Hide, pose: Pose) {
  posed(pen, pose, () => {
    pen.fill_style = "#38bdf866"
    pen.fill(hide.shape, :evenodd)
  })

  draw_dashed(pen, hide, pose, "#e0f6ff")
  draw_tag(pen, pose.center(), "Here", "#e0f6ff", tag_color)
}
