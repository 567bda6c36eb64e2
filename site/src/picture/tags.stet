// The words and figures that are painted on the pictures.
import browser
import json { Json }
import ../point { Point, point }
import ./marks { tag_color }
import ./pen { Pen, pixel_of }
import ./rect { Rect }

const tag_height = 22

// `place` is where its middle belongs, in the plain's units.
pub data Tag { text: Text, place: Point, background: Text, color: Text = tag_color }

// Each canvas lists these in its data-tags, since a test can't read words from pixels.
pub data Painted { text: Text, rect: Rect }
pub Painted is Json

pub fn draw_tags(pen: Pen, tags: [Tag]) -> List<Painted> {
  pixels = tags.map(tag => pixel_of(pen, tag.place))
  pen.save()
  pen.set_transform(window.device_pixel_ratio, 0, 0, window.device_pixel_ratio, 0, 0)
  pen.font = "bold 13px system-ui, sans-serif"
  var painted = List<Painted>()
  for i, tag in tags {
    width = max(pen.measure_text(tag.text).width.to_int_clamped(0, 2000) + 14, tag_height)
    painted.push(draw_tag(pen, tag, Rect.around(pixels[i], width, tag_height)))
  }

  pen.restore()
  painted
}

fn draw_tag(pen: Pen, tag: Tag, rect: Rect) -> Painted {
  pen.fill_style = tag.background
  pen.begin_path()
  pen.round_rect(rect.x, rect.y, rect.width, rect.height, tag_height / 2)
  pen.fill()
  pen.fill_style = tag.color
  pen.text_align = :center
  pen.text_baseline = :middle
  pen.fill_text(tag.text, rect.middle().x, rect.middle().y + 1.0)
  Painted { text: tag.text, rect }
}
