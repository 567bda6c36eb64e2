// A number for every place on and around a zebra's body, kept on a square grid. A zebra's shape is
// where one field is positive, and its dark stripes are where another is.
import ../point { Point, point }
import ../rules/pose

const cell = 2.0
const half_width = F64(pose.reach + 4)
pub const side = (2.0 * half_width / cell).to_int_clamped() + 1

// What a field is at its border and beyond it, so that every contour closes.
pub const outside = -100.0

pub type Field { values: List<F64> }

pub fn node_place(column: Int, row: Int) -> Point {
  point(F64(column) * cell - half_width, F64(row) * cell - half_width)
}

pub fn Field.of(value_at: fn(Point) -> F64) -> Field {
  var values = List.filled(side * side, outside)
  for row in 1..side - 1 {
    for column in 1..side - 1 {
      values[row * side + column] = value_at(node_place(column, row))
    }
  }

  Field { values }
}

pub fn Field.node(self, column: Int, row: Int) -> F64 { @values[row * side + column] }

// Blends the four nodes around a place.
pub fn Field.at(self, place: Point) -> F64 {
  if not (place.x.abs() < half_width and place.y.abs() < half_width) { return outside }
  (x, y) = ((place.x + half_width) / cell, (place.y + half_width) / cell)
  (column, row) = (x.to_int_clamped(0, side - 2), y.to_int_clamped(0, side - 2))
  (across, down) = (x - F64(column), y - F64(row))
  upper = @node(column, row) * (1.0 - across) + @node(column + 1, row) * across
  lower = @node(column, row + 1) * (1.0 - across) + @node(column + 1, row + 1) * across
  upper * (1.0 - down) + lower * down
}

fn Field.slope(self, place: Point) -> Point {
  (across, down) = (point(1.0, 0.0), point(0.0, 1.0))
  point(@at(place + across) - @at(place - across), @at(place + down) - @at(place - down))
}

// The direction in which the field's ridges run near a place. The slope is nothing on a ridge, and
// opposite on its two sides, so this adds up the slopes nearby with their angles doubled.
pub fn Field.grain(self, place: Point) -> Point {
  var doubled = point(0.0, 0.0)
  for (x, y) in [(0.0, 0.0), (-2.5, 0.0), (2.5, 0.0), (0.0, -2.5), (0.0, 2.5)] {
    slope = @slope(place + point(x, y))
    doubled += slope.rotate(slope)
  }

  uphill = doubled.y.atan2(doubled.x) / 2.0
  point(-uphill.sin(), uphill.cos())
}
