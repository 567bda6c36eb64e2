// The words and figures that are painted on the pictures.
import browser
import json { Json }
import ../point { Point, point }
import ./marks { tag_color }
import ./pen { Pen, fill_circle, pixel_of, stroke_line }
import ./rect { Rect }

const tag_height = 22
const tag_gap = 2

// `place` is what it's about, in the plain's units. Its middle belongs `drop` pixels below that.
pub data Tag {
  text: Text,
  place: Point,
  drop: F64 = 0.0,
  background: Text,
  color: Text = tag_color,
}

// Each canvas lists these in its data-tags, since a test can't read words from pixels.
pub data Painted { text: Text, rect: Rect }
pub Painted is Json

// Each tag keeps clear of those before it and of any `handles`, and then of `zebras` if it can.
pub fn draw_tags(
  pen: Pen,
  tags: [Tag],
  handles: [Rect] = [],
  zebras: [Rect] = [],
) -> List<Painted> {
  (pixels, ratio) = (tags.map(tag => pixel_of(pen, tag.place)), window.device_pixel_ratio)
  pen.save()
  pen.set_transform(ratio, 0, 0, ratio, 0, 0)
  pen.font = "bold 13px system-ui, sans-serif"
  (across, down) = (whole(F64(pen.canvas.width) / ratio), whole(F64(pen.canvas.height) / ratio))
  var rects = List<Rect>(), taken = handles.map(handle => handle.grown(tag_gap))
  for i, tag in tags {
    width = max(whole(pen.measure_text(tag.text).width) + 14, tag_height)
    wanted = Rect.around(pixels[i] + point(0.0, tag.drop), width, tag_height)
    rect = wanted.moved_off(taken, zebras, across, down)
    rects.push(rect)
    taken.push(rect.grown(tag_gap))
    draw_line(pen, tag, rect.middle(), pixels[i])
  }

  painted = List.filled_by(tags.size, i => draw_tag(pen, tags[i], rects[i]))
  pen.restore()
  painted
}

pub fn whole(pixels: F64) -> Size { pixels.to_int_clamped(0, Size.largest()) }

// This shows what a tag belongs to. Its edge keeps it from being lost among the stripes.
fn draw_line(pen: Pen, tag: Tag, from: Point, to: Point) {
  for (width, color) in [(3.0, tag.color), (1.5, tag.background)] {
    stroke_line(pen, from, to, width, color)
    fill_circle(pen, to, 1.5 + width / 2.0, color)
  }
}

fn draw_tag(pen: Pen, tag: Tag, rect: Rect) -> Painted {
  pen.fill_style = tag.background
  pen.begin_path()
  pen.round_rect(rect.x, rect.y, rect.width, rect.height, tag_height / 2)
  pen.fill()
  pen.fill_style = tag.color
  pen.text_align = :center
  pen.text_baseline = :middle
  pen.fill_text(tag.text, rect.middle().x, rect.middle().y + 1.0)
  Painted { text: tag.text, rect }
}
