// The sky, the hills and the grass behind the herd.
import browser
import random
import ../point { Point, point }
import ../rules/pose { Plain }
import ./pen { Pen, fade, fill_circle, fill_oval, stroke_line, stroke_path }

const horizon = 128.0

pub data Light {
  sky_top: Text,
  sky_bottom: Text,
  sun: Text,
  hills: Text,
  trees: Text,
  far_ground: Text,
  near_ground: Text,
  grass: Text,
}

pub const afternoon = Light {
  sky_top: "#f0a868",
  sky_bottom: "#fde3b0",
  sun: "#fff6da",
  hills: "#d9a27c",
  trees: "#8a6540",
  far_ground: "#edc878",
  near_ground: "#d09f48",
  grass: "#a5772c99",
}

pub const dusk = Light {
  sky_top: "#1b2145",
  sky_bottom: "#4d5387",
  sun: "#aab2d6",
  hills: "#333a68",
  trees: "#1b2040",
  far_ground: "#39446b",
  near_ground: "#222a48",
  grass: "#56639066",
}

pub fn draw(pen: Pen, plain: Plain, light: Light) {
  (width, height) = (F64(plain.width), F64(plain.height))
  pen.fill_style = fade(pen, 0.0, light.sky_top, horizon, light.sky_bottom)
  pen.fill_rect(0, 0, width, height)
  fill_circle(pen, point(0.74 * width, horizon - 44.0), 46.0, light.sun)
  draw_hills(pen, width, light.hills)

  pen.fill_style = fade(pen, horizon, light.far_ground, height, light.near_ground)
  pen.fill_rect(0, horizon, width, height)
  for (across, size) in [(0.1, 1.0), (0.19, 0.5), (0.66, 0.4), (0.9, 0.72)] {
    draw_acacia(pen, point(across * width, horizon + 8.0 * size), size, light.trees)
  }

  stroke_path(pen, grass(width, height), 1.5, light.grass)
}

fn draw_hills(pen: Pen, width: F64, color: Str) {
  pen.save()
  pen.scale(width / 100.0, 1)
  pen.translate(0, horizon)
  pen.fill_style = color
  pen.fill(
    Path2D("M0 2V-12Q10 -26 20 -16Q30 -26 36 -62Q40 -68 45 -60Q52 -22 64 -14Q82 -34 100 -10V2Z"),
    :nonzero,
  )
  pen.restore()
}

fn draw_acacia(pen: Pen, foot: Point, size: F64, color: Str) {
  fork = foot + point(3.0, -30.0) * size
  stroke_line(pen, foot, fork, 5.0 * size, color)
  for (x, y, spread) in [(-28.0, -58.0, 28.0), (4.0, -68.0, 36.0), (32.0, -56.0, 26.0)] {
    crown = foot + point(x, y) * size
    stroke_line(pen, fork, crown, 2.6 * size, color)
    fill_oval(pen, crown, spread * size, 7.5 * size, color)
  }
}

// The tufts come from a fixed seed, so that they stay put from one frame to the next.
fn grass(width: F64, height: F64) -> Path2D {
  var rng = random.new(3)
  path = Path2D()
  for _ in 0..90 {
    nearness = rng.float()
    (x, y) = (rng.float() * width, horizon + 12.0 + nearness * (height - horizon))
    blade = 4.0 + 11.0 * nearness
    for lean in [-0.6, 0.1, 0.7] {
      path.move_to(x + 3.0 * lean, y)
      path.quadratic_curve_to(x + 4.0 * lean, y - 0.7 * blade, x + blade * lean, y - blade)
    }
  }

  path
}
