// Rectangles on a canvas.
import json { Json }
import ../point { Point, point }

// In pixels, from the picture's top left corner.
pub data Rect { x: Int, y: Int, width: Size, height: Size }
pub Rect is Json

pub fn Rect.around(middle: Point, width: Size, height: Size) -> Rect {
  corner = middle - point(F64(width), F64(height)) / 2.0
  Rect { x: corner.x.round().to_int_clamped(), y: corner.y.round().to_int_clamped(), width, height }
}

pub fn Rect.middle(self) -> Point {
  point(F64(@x) + F64(@width) / 2.0, F64(@y) + F64(@height) / 2.0)
}
