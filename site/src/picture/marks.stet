// What's drawn over the zebras: seams and outlines.
import browser
import ../rules/pose { Pose }
import ../rules/seam { Stitch }
import ./hide { Hide }
import ./pen { Pen, mark_scale, posed, stroke_path }

pub const match_color = "#5eead4"
pub const break_color = "#ff6b4a"
pub const flag_color = "#f0abfc"
pub const hint_color = "#e0f6ff"
pub const tag_color = "#2b211b"

// Each group has the color of its leader, on the canvas and in the list of the herd.
pub const group_colors: List<Literal> = [
  "#ffd166", "#f78fb3", "#7dd3fc", "#b5e86b", "#c4b5fd", "#fdba74", "#6ee7b7", "#f1f5f9",
]

// Each stitch is cut off square, since a round end would paint over its neighbor.
pub fn draw_stitches(pen: Pen, stitches: [Stitch], width: F64, color: Str) {
  path = Path2D()
  for stitch in stitches {
    path.move_to(stitch.start.x, stitch.start.y)
    path.line_to(stitch.end.x, stitch.end.y)
  }

  pen.save()
  pen.line_cap = :butt
  stroke_path(pen, path, width, color)
  pen.restore()
}

// Shows a zebra's whole outline, even through those in front of it.
pub fn draw_dashed(pen: Pen, hide: Hide, pose: Pose, color: Str) {
  size = mark_scale(pen)
  posed(pen, pose, () => {
    stroke_path(pen, hide.shape, 4.5 * size, "#00000080")
    pen.set_line_dash([6.0 * size, 5.0 * size])
    stroke_path(pen, hide.shape, 2.5 * size, color)
  })
}

pub fn draw_ghost(pen: Pen, hide: Hide, pose: Pose) {
  posed(pen, pose, () => {
    pen.fill_style = "#38bdf866"
    pen.fill(hide.shape, :evenodd)
  })

  draw_dashed(pen, hide, pose, hint_color)
}
