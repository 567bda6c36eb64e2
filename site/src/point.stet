import vectors { Vec2 }

// A place or a direction, with y pointing down. A zebra is about 220 units long.
pub type Point = Vec2<F64>

pub fn point(x: F64, y: F64) -> Point { Vec2 { x, y } }

// A positive angle turns clockwise on the screen.
pub fn turned(offset: Point, degrees: F64) -> Point {
  offset.rotate(point(degrees.to_radians().cos(), degrees.to_radians().sin()))
}
